import random
import ./parser
import ./plain
import ./profile as profiles
import ./program { Program }
import ./samples
import ./shorthand { with_breaks }

// Returns the traffic of each of the program's functions.
fn traffic_in(program: Program, counts: Str) -> List<List<Traffic>> {
  counted = profiles.parse(counts, program)
  ran = coverage.of(program, counted)
  List.filled_by(counted.size, at => of(program.functions[at], counted[at], ran[at]))
}

// Returns the exits of each block of one function, or none if it never ran.
fn exits(code: Str, counts: Str) -> List<Int?> {
  text = with_breaks("fn f/{code}")
  traffic_in(parser.parse(text), with_breaks(counts))[0]
    .map(block => if block.has_run { Int(block.exits.total) } else { none })
}

test "counts are passed along jumps, whichever way those point" {
  expect exits("a:/beq r1, r2, d/b:/jmp d/c:/jmp e/d:/jmp c/e:/ret", "fn f 10/a: beq 3 7")
    == [10, 7, 10, 10, 0]
  expect exits("a:/jmp c/b:/c:/ret", "fn f 5") == [5, none, 0]
  expect exits("a:/jmp c/b:/c:/ret/fn other/a:/ret", "fn other 0") == [none, none, none]
}

test "a loop with no branch is gone round once for each arrival" {
  expect exits("a:/beq r1, r2, c/b:/c:/jmp b/d:/jmp d", "fn f 5/a: beq 2 3") == [5, 5, 5, none]
}

test "counts that don't add up are taken as they are" {
  code = "a:/ret/b:/beq r1, r2, a/c:/bne r1, r2, b/d:/ret"
  expect exits(code, "fn f 0/b: beq 0 4") == [0, 4, 0, 0]
}

test "no count passes a call that can't return, unless the profile lists it" {
  die = "c:/ret/fn die/a:/halt"
  expect exits("a:/b:/call die/{die}", "fn f 5") == [5, 0, none]
  expect exits("a:/call die/b:/beq r1, r2, a/{die}", "fn f 5") == [0, none, none]
  expect exits("a:/b:/call die/beq r1, r2, a/{die}", "fn f 5/b: beq 0 2") == [5, 2, 0]
}

test "`left` replaces a block's estimate, and those further on are estimated from it" {
  code = "a:/b:/call g/c:/jmp d/d:/ret"
  expect exits(code, "fn f 5/b: left 3") == [5, 3, 3, 0]
  expect exits(code, "fn f 5/b: left 8/c: left 1") == [5, 8, 1, 0]
  expect exits("a:/call g/b:/jmp a", "fn f 1/a: left 999") == [999, 999]
}

test "if a block was left, it and the next ran, even if it's a dead end or nothing led to it" {
  expect exits("a:/call die/b:/c:/ret/fn die/a:/halt", "fn f 5/a: left 2") == [2, 2, 0]
  expect exits("a:/ret/b:/c:/ret", "fn f 0/b: left 2") == [0, 2, 0]
}

test "nothing runs by way of a block that was left 0 times, though it may have run itself" {
  expect exits("a:/b:/c:/ret", "fn f 5/b: left 0") == [5, 0, none]
  expect exits("a:/b:/c:/ret", "fn f 0/b: left 0") == [none, none, none]
  expect exits("a:/b:/ret/c:/jmp c", "fn f 0/a: left 0/c: left 1") == [0, none, 1]
}

test "both ways of an unlisted branch ran, to any depth, and that adds to no count" {
  code = "a:/beq r1, r2, e/b:/c:/bne r1, r2, a/d:/ret/e:/ret/f:/ret"
  expect exits(code, "fn f 5") == [0, 0, 0, 0, 0, none]
  expect exits(code, "fn f 5/c: bne 0 0") == [0, 0, 0, none, 0, none]
  expect exits(code, "fn f 5/b: left 0") == [0, 0, none, none, 0, none]
  expect exits(code, "fn f 0") == [none, none, none, none, none, none]
}

test "only a block that ran, isn't listed and isn't a dead end offers every way to the chains" {
  code = "fn f/a:/beq r1, r2, d/b:/c:/call die/jmp e/d:/jmp f/e:/jmp a/f:/ret/fn die/a:/halt"
  blocks = traffic_in(parser.parse(with_breaks(code)), "fn f 1\nd: left 0")[0]
  expect blocks.map(block => block.takes_every_way) == [true, true, false, false, false, false]
}

test "the counts are those of a real run" (seed: u32) {
  sample = samples.sample(seed)
  program = parser.parse(sample.text)
  found = traffic_in(program, sample.profile)
  for position, function in program.functions {
    for id, block in found[position] {
      label = function.blocks[id].label
      visits = sample.run.visited.count(place => place.0 == function.name and place.1 == label)
      expect block.has_run == (visits > 0)
      expect block.exits.total == (sample.run.exits.get(("{function.name}", "{label}")) else 0)
    }
  }
}

// The same job, done plainly: each count is followed by itself, along the unlisted blocks that
// have no branch, until it comes to one that it has been through.
fn plain_exits(function: Function, profile: Profile) -> List<Int> {
  var arrivals: List<(Int, Int)> = [(0, profile.calls)]
  var exits = List.filled(function.blocks.size, 0)
  for id, listed in profile.exits {
    Exits { total, held } = listed else continue
    match function.exit(id) {
      :stop => panic("a block that stops can't be listed")
      :go(target) => arrivals.push((target, total))
      :fork(_, if_held, if_not) => arrivals.extend([(if_held, held), (if_not, total - held)])
    }

    exits[id] = total
  }

  for (first, count) in arrivals {
    var id = first, passed = Set<Int>()
    while not passed.has(id) {
      _ = passed.add(id)
      :go(target) = function.exit(id) else break
      if function.blocks[id].is_dead_end or profile.exits[id] is not none { break }
      exits[id] += count
      id = target
    }
  }

  exits
}

test "any counts at all give the traffic that a plain version does" (seed: u32) {
  text = samples.sample(seed).text
  program = parser.parse(text)
  var rng = random.new(seed)
  for _ in 0..8 {
    counts = samples.random_counts(edit rng, text)
    counted = profiles.parse(counts, program)
    found = traffic_in(program, counts)
    ran = plain.what_ran(text, counts)
    for position, function in program.functions {
      expect found[position].map(block => Int(block.exits.total))
        == plain_exits(function, counted[position])
      expect found[position].map(block => block.has_run)
        == function.blocks.map(block => ran.has(("{function.name}", "{block.label}")))
    }
  }
}
