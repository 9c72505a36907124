// Finds the blocks that never get to their endings, because they call a function that can't return.
import ./machine { BlockId }
import ./program { Program }

// A block, and its function's position in the program.
data Site { function: Size, block: BlockId }

// A function can return if there's a way from its entry to a `ret` on which every call can. One
// that's in another file is taken to return.
pub fn mark(edit program: Program) {
  can_return = find_returning(program)
  for edit function in program.functions {
    for edit call in function.calls {
      call.is_cut_off = function.blocks[call.block].is_dead_end
      if program.names.get(call.callee) is some(callee) and not can_return[callee] {
        function.blocks[call.block].is_dead_end = true
      }
    }
  }
}

// Searches every function from its entry. The search waits at a call until it has found the
// callee's way to a `ret`, so it looks at each block and each call just once.
fn find_returning(program: Program) -> List<Bool> {
  var search = Search(program)
  var can_return = List.filled(program.functions.size, false)
  var callers = List.filled(program.functions.size, List<Site>())
  for position, function in program.functions {
    for call in function.calls {
      callee = program.names.get(call.callee) else continue
      callers[callee].push(Site { function: position, block: call.block })
      search.progress[position][call.block].awaited_calls += 1
    }

    search.reach(Site { function: position, block: 0 })
  }

  while search.ready.pop() is some(site) {
    function = program.functions[site.function]
    match function.exit(site.block) {
      :go(target) => search.reach(Site { ..site, block: target })
      :fork(_, if_held, if_not) => {
        search.reach(Site { ..site, block: if_held })
        search.reach(Site { ..site, block: if_not })
      }
      :stop => if function.blocks[site.block].has_ret and not can_return[site.function] {
        can_return[site.function] = true
        for caller in callers[site.function] { search.return_to(caller) }
      }
    }
  }

  can_return
}

data Progress { is_reached: Bool = false, awaited_calls: Size = 0 }

// A block is ready to be followed once it has been reached and all of its calls can return.
type Search { progress: List<List<Progress>>, ready: List<Site> = [] }

fn Search.new(program: Program) -> Search {
  Search {
    progress: program.functions.map(function => List.filled(function.blocks.size, Progress {})),
  }
}

fn Search.reach(edit self, site: Site) {
  edit block = @progress[site.function][site.block]
  if block.is_reached { return }
  block.is_reached = true
  if block.awaited_calls == 0 { @ready.push(site) }
}

fn Search.return_to(edit self, site: Site) {
  edit block = @progress[site.function][site.block]
  block.awaited_calls -= 1
  if block.is_reached and block.awaited_calls == 0 { @ready.push(site) }
}
