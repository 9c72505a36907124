// The ways that a command can fail, with the exit code and the message of each.
import cli
import io
import scan { ParseError }

pub type Failure =
  | mistake(file: cli.File, ParseError)
  | too_few_operands
  | rare_with_record
  | unreadable(io.Error)
  | would_overwrite(input: cli.File)
  | no_entry(program: cli.File, name: Text)
  | unwritable(io.Error)
  | stderr_unwritable
  | fault(program: cli.File, input: cli.File, ParseError)

pub fn Failure.exit_code(self) -> u8 {
  match self {
    :mistake(_, _) => 1
    :too_few_operands
      | :rare_with_record
      | :unreadable(_)
      | :would_overwrite(_)
      | :no_entry(_, _) => 2
    :unwritable(_) | :stderr_unwritable => 3
    :fault(_, _, _) => 4
  }
}

pub fn Failure.message(self) -> Text {
  match self {
    :mistake(file, error) => "{place_of(file, error)}: {error.message}"
    :too_few_operands => "too few arguments for PROGRAM PROFILE: expected 2 (see --help)"
    :rare_with_record => "--rare can't be used with `record` (see --help)"
    :unreadable(error) | :unwritable(error) => "{error}"
    :would_overwrite(input) => "the output would overwrite {input.text()}"
    :no_entry(program, name) => "{program.text()} has no function called `{name}`"
    :stderr_unwritable => "the report couldn't be written"
    :fault(program, input, error) =>
      "{place_of(program, error)}: on {input.text()}: {error.message}"
  }
}

fn place_of(file: cli.File, error: ParseError) -> Text {
  "{file.text()}:{error.line}:{error.column}"
}
