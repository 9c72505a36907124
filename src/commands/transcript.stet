// What a recording prints: each number that a run writes, and then a line on how the run ended.
part of main

// A run can write any amount, so that's printed a piece at a time.
type Transcript { stream: Stream, pending: List<u8> = [] }

const piece_bytes = 64 * 1024

fn Transcript.add_number(edit self, number: Int) {
  @pending.extend_number(number, 10)
  @pending.push('\n')
  if @pending.size >= piece_bytes { @flush() }
}

fn Transcript.end_run(edit self, file: cli.File, summary: interpreter.Summary) {
  @pending.extend(system.raw_name_bytes(file.text()))
  @pending.extend(
    ": {summary.end.name}, blocks {summary.blocks}, taken jumps {summary.taken_jumps}\n"
  )
  @flush()
}

fn Transcript.flush(edit self) {
  @stream.print(@pending)
  @pending.clear()
}
