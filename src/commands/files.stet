// What both commands do with files and streams, apart from saving their output.
part of main

fn read_input(file: cli.File, out: cli.File) -> Text {
  text = io.read_text(file.path()) catch e { fail Failure.unreadable(e) }

  // The input has just been read, so if this fails, it's the output that can't be reached.
  is_output = io.is_same_file(file.path(), out.path()) catch e { fail Failure.unwritable(e) }
  if is_output { fail Failure.would_overwrite(file) }

  text
}

type Stream = stdout | stderr

// Returns where a command prints. If it saves its output to standard output, it prints to standard
// error, so that whatever reads the new program or the profile gets nothing else.
fn stream_for(out: cli.File) -> Stream {
  if is_standard_output(out) { :stderr } else { :stdout }
}

// Whether saving to `out` would write to standard output. The names /dev/stdout and /dev/fd/1
// always count. Another name counts if it's for the same file or pipe, but not for a terminal or
// /dev/null, since nothing reads an output back from those.
fn is_standard_output(out: cli.File) -> Bool {
  if out.text() is "/dev/stdout" | "/dev/fd/1" { return true }
  file = io.stat(out.path()) else return false

  // Standard output may have been opened by another user, in a folder that's closed to this one.
  stdout = io.stat("/dev/stdout") catch io.Error { reason: :denied, .. } { none }
  file.kind != :char_device and stdout is some(other) and file.is_same_file(other)
}

fn Stream.print(self, text: [u8]) {
  match self {
    :stdout => io.with_stdout(add => add(text))
    :stderr => if Stderr.write(text) is :failed(_) { fail Failure.stderr_unwritable }
  }
}
