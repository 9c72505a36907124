// Runs a program, and counts where it goes.
import ./instruction { Instruction }
import ./machine { BlockId, Registers, register_count }
import ./parser
import ./profile { Exits, Profile }
import ./program { Function, Program }

pub type BlockLimit = Int where it >= 1, "has to be at least 1"

pub data Limits {
  blocks: BlockLimit,
  waiting_calls: Size = 1_000_000,
  addresses: Size = 10_000_000,
}

pub type End = halt | ret | limit
pub data Summary { end: End, blocks: Int, taken_jumps: Int }

// `at` is the instruction's offset in the program's file.
pub data Fault { at: Size, cause: Text }

// A call has the position of its function, unless the program lacks that.
data Statement { instruction: Instruction, at: Size, callee: Size? }

// A program that's ready to run. `bodies` has the statements of each block of each function.
pub type Code { program: read Program, bodies: List<List<List<Statement>>> }

pub fn Code.new(program: Program) -> Code {
  from program

  bodies = program.functions.map(function => function.blocks.map(block => {
    parser.instructions_of(block).map(((instruction, at)) => {
      callee = if instruction is :call(name) { program.names.get(name) } else { none }
      Statement { instruction, at, callee }
    })
  }))

  Code { program, bodies }
}

// Runs the function at the position `entry`, and passes each number that `out` writes to `write`.
// The run's counts are added to `profiles`, which has an item for each function.
pub fn run<E>(
  code: Code,
  entry: Size,
  input: [Int],
  limits: Limits,
  edit profiles: [Profile],
  write: fn(Int) fails E,
) -> Summary {
  claim if succeeds {
    1 <= result.blocks <= limits.blocks
      and (result.end is :limit) == (result.blocks == limits.blocks)
  }

  var state = Run { limits, unread: input, place: Place { function: entry } }
  state.start(code.program, entry, edit profiles)
  loop {
    if state.advance(code, edit profiles, write) is some(end) {
      return Summary { end, blocks: state.blocks, taken_jumps: state.taken_jumps }
    }
  }
}

// `next` is how many of the block's statements have been started.
data Place { function: Size, block: BlockId = 0, next: Size = 0 }

type Run {
  limits: Limits,
  unread: [Int],
  place: Place,
  callers: List<Place> = [],
  registers: Registers = [0; register_count],
  memory: Map<Int, Int> = Map(),
  blocks: Int = 0,
  taken_jumps: Int = 0,
}

// Goes on until control passes out of the current block. Returns how the run ended, if it has.
fn Run.advance<E>(edit self, code: Code, edit profiles: [Profile], write: fn(Int) fails E) -> End? {
  if @blocks == @limits.blocks { return :limit }
  for statement in code.bodies[@place.function][@place.block][@place.next..] {
    @place.next += 1
    match statement.instruction {
      :li(to, number) => @registers[to] = number
      :mov(to, source) => @registers[to] = @registers[source]
      :calculate(operator, to, left, right) => {
        @registers[to] = operator.apply(@registers[left], @registers[right])
          else fail Fault { at: statement.at, cause: "division by 0" }
      }
      :addi(to, source, number) => @registers[to] = @registers[source] +% number
      :load(to, address) => @registers[to] = @memory.get(@registers[address]) else 0
      :store(address, source) => @store(@registers[address], @registers[source], statement.at)
      :input(to) => @registers[to] = @read_number()
      :output(source) => write(@registers[source])
      :call(name) => {
        callee = statement.callee
          else fail Fault { at: statement.at, cause: "the program has no function called `{name}`" }
        @await_return(statement.at)
        @start(code.program, callee, edit profiles)
        return none
      }
      :ret => {
        @place = @callers.pop() else return :ret
        return none
      }
      :halt => return :halt
    }
  }

  @leave(code.program.functions[@place.function], edit profiles[@place.function])
  none
}

fn Run.store(edit self, address: Int, number: Int, at: Size) {
  if @memory.size == @limits.addresses and not @memory.has(address) {
    fail Fault {
      at,
      cause: "{@limits.addresses.with_commas()} addresses have already been stored to",
    }
  }

  @memory[address] = number
}

fn Run.read_number(edit self) -> Int {
  number = @unread.first() else return 0
  @unread = @unread[1..]
  number
}

fn Run.await_return(edit self, at: Size) {
  if @callers.size == @limits.waiting_calls {
    fail Fault {
      at,
      cause: "{@limits.waiting_calls.with_commas()} calls are already waiting to return",
    }
  }

  @callers.push(@place)
}

fn Run.start(edit self, program: Program, callee: Size, edit profiles: [Profile]) {
  profiles[callee].calls += 1
  @place.function = callee
  @enter(program.functions[callee], 0, edit profiles[callee])
}

// Follows the ending of the current block, which is in this function.
fn Run.leave(edit self, function: Function, edit profile: Profile) {
  // It goes and jumps as the machine does in the claims about layouts, and counts just that.
  spec left = (old @place).block
  spec written = function.blocks[left].ending
  claim written.step(function.next(left), @registers) == :goes_to(@place.block)
  claim @taken_jumps == old @taken_jumps + Int(written.jumps(@registers))
  claim (old profile).exits[left] is some(before)
    and profile.exits[left] is some(after)
    and after.total == before.total + 1
    and after.held
      == before.held + Int(
        function.leads(left) is some(:fork(comparison, _, _)) and comparison.holds(@registers)
      )
  claim profile.exits[@place.block] is not none or function.leads(@place.block) is some(:stop)

  ending = function.blocks[@place.block].ending
  (target, is_held) = match function.exit(@place.block) {
    :stop => panic("a `ret` or a `halt` comes first")
    :go(target) => (target, false)
    :fork(comparison, if_held, if_not) => {
      if comparison.test(@registers) { (if_held, true) } else { (if_not, false) }
    }
  }

  @taken_jumps += Int(is_held or not ending.can_fall())
  exits = profile.exits[@place.block] else panic("a block is listed when it's entered")
  profile.exits[@place.block] = Exits { total: exits.total + 1, held: exits.held + Int(is_held) }
  @enter(function, target, edit profile)
}

// The block is listed at once, since the run may end before it's left. If it weren't listed, laying
// out would take it to have been left.
fn Run.enter(edit self, function: Function, block: BlockId, edit profile: Profile) {
  if profile.exits[block] is none and function.blocks[block].ending is not :stop {
    profile.exits[block] = Exits { total: 0, held: 0 }
  }

  @place = Place { function: @place.function, block }
  @blocks += 1
}
