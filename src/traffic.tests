import random
import ./parser
import ./profile as profiles
import ./samples

// Returns the exits of each block of one function, or none if it never ran. A `/` is a line break.
fn exits(code: Str, counts: Str) -> List<Int?> {
  text = "fn f/{code}".replace("/", "\n")
  program = parser.parse(text)
  profile = profiles.parse(counts.replace("/", "\n"), program)[0]
  of(program.functions[0], profile)
    .map(block => if block.has_run { Int(block.exits) } else { none })
}

test "counts are passed along jumps, whichever way those point" {
  expect exits("a:/beq r1, r2, d/b:/jmp d/c:/jmp e/d:/jmp c/e:/ret", "fn f 10/a: beq 3 7")
    == [10, 7, 10, 10, 0]
  expect exits("a:/jmp c/b:/c:/ret", "fn f 5") == [5, none, 0]
  expect exits("a:/jmp c/b:/c:/ret", "") == [none, none, none]
}

test "a loop with no branch is gone round once for each arrival" {
  expect exits("a:/beq r1, r2, c/b:/c:/jmp b/d:/jmp d", "fn f 5/a: beq 2 3") == [5, 5, 5, none]
}

test "counts that don't add up are taken as they are" {
  code = "a:/ret/b:/beq r1, r2, a/c:/bne r1, r2, b/d:/ret"
  expect exits(code, "fn f 0/b: beq 0 4") == [0, 4, 0, none]
}

test "no count passes a call that can't return, unless the profile lists it" {
  die = "c:/ret/fn die/a:/halt"
  expect exits("a:/b:/call die/{die}", "fn f 5") == [5, 0, none]
  expect exits("a:/call die/b:/beq r1, r2, a/{die}", "fn f 5") == [0, none, none]
  expect exits("a:/b:/call die/beq r1, r2, a/{die}", "fn f 5/b: beq 0 2") == [5, 2, 0]
}

test "the counts are those of a real run" (seed: u32) {
  sample = samples.sample(seed)
  program = parser.parse(sample.text)
  counted = profiles.parse(sample.profile, program)
  for position, function in program.functions {
    for id, block in of(function, counted[position]) {
      label = function.blocks[id].label
      visits = sample.run.visited.count(place => place.0 == function.name and place.1 == label)
      expect block.has_run == (visits > 0)
      expect block.exits == (sample.run.exits.get(("{function.name}", "{label}")) else 0)
    }
  }
}

// The same job, done plainly: each count is followed by itself, along the blocks that have no
// branch, until it comes to one that it has been through.
fn plain_traffic(function: Function, profile: Profile) -> List<(Bool, Int)> {
  var arrivals: List<(Int, Int)> = [(0, profile.calls)]
  var traffic = List.filled(function.blocks.size, (false, 0))
  for id, listed in profile.branches {
    outcomes = listed else continue
    :fork(_, if_held, if_not) = function.exit(id) else panic("only a branch can be listed")
    arrivals.extend([(if_held, outcomes.held), (if_not, outcomes.failed)])
    traffic[id] = (outcomes.held > 0 or outcomes.failed > 0, outcomes.held + outcomes.failed)
  }

  was_called = arrivals.any(arrival => arrival.1 > 0)
  for position, (first, count) in arrivals {
    var id = first, passed = Set<Int>()
    while not passed.has(id) {
      _ = passed.add(id)
      if count > 0 or (position == 0 and was_called) { traffic[id].0 = true }
      :go(target) = function.exit(id) else break
      if function.blocks[id].is_dead_end { break }
      traffic[id].1 += count
      id = target
    }
  }

  traffic
}

test "any counts at all give the traffic that a plain version does" (seed: u32) {
  text = samples.sample(seed).text
  program = parser.parse(text)
  var rng = random.new(seed)
  for _ in 0..8 {
    counted = profiles.parse(samples.random_counts(edit rng, text), program)
    for position, function in program.functions {
      expect of(function, counted[position]).map(block => (block.has_run, Int(block.exits)))
        == plain_traffic(function, counted[position])
    }
  }
}
