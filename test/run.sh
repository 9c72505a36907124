#!/bin/sh
# Tests the output and exit codes of the built program, $PROGRAM. It runs in an empty folder, and
# needs util-linux's `script`, for a terminal.
set -eu

examples=$(cd "$(dirname "$0")/../examples" && pwd)

# Runs one of the checks below in a folder of its own. That starts with just a copy of examples/,
# and the file `numbers`, which has the numbers 1 to 1000.
check() (
  cd "$(mktemp -d ./check.XXXXXX)"
  cp "$examples"/* .
  seq 1000 > numbers
  "$@"
)

# Runs a command, saves what it prints in the files out and err, and checks its exit code.
expect_exit() {
  expected_code=$1
  shift
  code=0
  "$@" > out 2> err || code=$?
  if [ "$code" != "$expected_code" ]; then
    echo "$*: expected exit code $expected_code, but got $code: $(cat err)"
    exit 1
  fi
}

expect_text() {
  grep -qF -- "$2" "$1" || { echo "expected '$2' in $1, but got: $(cat "$1")"; exit 1; }
}

# Takes the file that's expected, the one that was written, and the name of the case.
expect_same() {
  diff "$1" "$2" || { echo "$3: $2 isn't the same as $1"; exit 1; }
}

help_is_printed() {
  expect_exit 0 "$PROGRAM" --help
  expect_text out usage
}
check help_is_printed

# These are the commands in README.md's example, and what it says that they print.
readme_example_runs() {
  mkdir examples tmp
  mv sum.s sum.in examples
  {
    "$PROGRAM" record examples/sum.s examples/sum.in -o tmp/sum.profile
    "$PROGRAM" examples/sum.s tmp/sum.profile -o tmp/sum.s
    "$PROGRAM" record tmp/sum.s examples/sum.in -o /dev/null
  } > out
  diff - out <<'END'
5386
examples/sum.in: halt, blocks 415, taken jumps 394
function  taken jumps  after  change  hot bytes  after   change
main              394    102  -74.1%         64     56   -12.5%
complain            0      0       =         16      0  -100.0%
note                0      0       =          8      8        =
(total)           394    102  -74.1%         88     64   -27.3%
5386
examples/sum.in: halt, blocks 415, taken jumps 102
END
}
check readme_example_runs

example_is_laid_out() {
  expect_exit 0 "$PROGRAM" sum.s sum.profile -o new.s
  diff - out <<'END'
function  taken jumps  after  change  hot bytes  after   change
main             3938   1002  -74.6%         64     56   -12.5%
complain            0      0       =         16      0  -100.0%
note                0      0       =          8      8        =
(total)          3938   1002  -74.6%         88     64   -27.3%
END
  expect_text new.s 'blt r2, r0, negative'

  # A second pass has nothing left to gain.
  expect_exit 0 "$PROGRAM" new.s sum.profile -o newer.s
  diff new.s newer.s

  # Here `finish` and `twice` move, and `note` goes with them.
  expect_exit 0 "$PROGRAM" sum.s sum.profile -o rare.s --rare 62
  expect_text out '88     40'
}
check example_is_laid_out

# The example's profile has the counts that are recorded on the numbers 1 to 1000.
example_is_recorded() {
  expect_exit 0 "$PROGRAM" record sum.s numbers -o recorded
  printf '531748\nnumbers: halt, blocks 4127, taken jumps 3938\n' | diff - out

  "$PROGRAM" sum.s sum.profile -o new.s > report
  expect_exit 0 "$PROGRAM" sum.s recorded -o newer.s
  diff report out
  diff new.s newer.s
}
check example_is_recorded

# Takes a command's arguments, apart from -o. What it prints goes to standard error just if what it
# saves goes to standard output.
streams_are_kept_apart() {
  "$PROGRAM" "$@" -o saved > printed
  ln -s /dev/stdout link

  # Any name for the file that standard output is counts, and so does any for the pipe.
  for output in /dev/stdout /dev/fd/1 link out ./out; do
    expect_exit 0 "$PROGRAM" "$@" -o "$output"
    expect_same saved out "$* -o $output"
    expect_same printed err "$* -o $output"
  done

  for output in /dev/stdout /dev/fd/1 link; do
    "$PROGRAM" "$@" -o "$output" 2> err | cat > out
    expect_same saved out "$* -o $output | cat"
    expect_same printed err "$* -o $output | cat"
  done

  # These two names count whatever standard output is. With no destination, it's a terminal.
  for output in /dev/stdout /dev/fd/1; do
    for destination in '' '> file' '>> file' '| cat' '> /dev/null' '> /dev/zero'; do
      rm -f err
      command="\"\$PROGRAM\" $* -o $output 2> err $destination"
      script -qec "$command" /dev/null < /dev/null > terminal
      expect_same printed err "$command"
      if [ -z "$destination" ]; then tr -d '\r' < terminal | expect_same saved - "$command"; fi
    done
  done

  # Any other output leaves what's printed where it was, as does throwing both away.
  for output in other /dev/null /dev/stderr; do
    expect_exit 0 "$PROGRAM" "$@" -o "$output"
    expect_same printed out "$* -o $output"
  done

  "$PROGRAM" "$@" -o /dev/null > /dev/null 2> err
  expect_same /dev/null err "$* -o /dev/null > /dev/null"
}
check streams_are_kept_apart sum.s sum.profile
check streams_are_kept_apart sum.s sum.profile --rare 62
check streams_are_kept_apart record sum.s numbers

# An input can be a pipe, and its name is printed as it was given.
input_can_be_a_pipe() {
  "$PROGRAM" record sum.s numbers -o recorded > /dev/null
  name=$(printf './a "b"\t\377')
  ln -s /dev/stdin "$name"
  seq 1000 | "$PROGRAM" record sum.s "$name" -o piped > out
  diff recorded piped
  printf '531748\n%s: halt, blocks 4127, taken jumps 3938\n' "$name" | cmp - out
}
check input_can_be_a_pipe

bad_contents_are_refused() {
  echo old > kept
  "$PROGRAM" sum.s sum.profile -o new.s > /dev/null
  expect_exit 1 "$PROGRAM" new.s new.s -o kept
  expect_text err 'new.s:1:8: expected a number'

  printf '1 \377' > latin-1
  expect_exit 2 "$PROGRAM" record sum.s latin-1 -o kept

  # A recording that fails leaves nothing in a pipe, and laying out refuses that.
  "$PROGRAM" record sum.s missing -o /dev/stdout 2> /dev/null \
    | expect_exit 1 "$PROGRAM" sum.s /dev/stdin -o kept
  expect_text err '/dev/stdin:1:1: this profile lists no function'
  echo old | diff - kept
}
check bad_contents_are_refused

# Whatever is wrong with a path, the exit code says whether it was an input or the output, and the
# old output is left alone.
bad_paths_are_refused() {
  echo old > kept
  expect_exit 2 "$PROGRAM" missing sum.profile -o kept
  expect_text err 'no such file or folder'

  ln -s loop loop
  mkdir folder
  for bad in loop loop/x "$(printf '%0300d' 0)" folder missing/x sum.s/x; do
    expect_exit 2 "$PROGRAM" "$bad" sum.profile -o kept
    expect_exit 2 "$PROGRAM" sum.s "$bad" -o kept
    expect_exit 3 "$PROGRAM" sum.s sum.profile -o "$bad"
    expect_text err "$bad"

    expect_exit 2 "$PROGRAM" record "$bad" numbers -o kept
    expect_exit 2 "$PROGRAM" record sum.s numbers "$bad" -o kept
    expect_exit 3 "$PROGRAM" record sum.s numbers -o "$bad"
  done

  echo old | diff - kept
}
check bad_paths_are_refused

links_to_inputs_are_refused() {
  ln -s sum.s link.s
  expect_exit 2 "$PROGRAM" sum.s sum.profile -o link.s
  expect_text err 'would overwrite'
  diff "$examples/sum.s" sum.s

  ln numbers hard-link
  expect_exit 2 "$PROGRAM" record sum.s /dev/null numbers -o hard-link
  expect_text err 'would overwrite numbers'
}
check links_to_inputs_are_refused

# A recording whose output is lost saves nothing, whether it had little to print or a lot.
lost_output_saves_nothing() {
  echo old > kept
  printf 'fn main\na:\n  out r1\n  jmp a\n' > endless.s
  for limit in 2 1000000; do
    set -- "$PROGRAM" record endless.s numbers --limit $limit
    expect_exit 3 sh -c '"$@" -o kept > /dev/full' - "$@"
    expect_exit 3 sh -c '"$@" -o /dev/stdout 2> /dev/full' - "$@"
    diff /dev/null out
  done

  { "$PROGRAM" record endless.s numbers -o kept 2> err || echo $? > code; } | head -n 1 > out
  expect_text code 141
  diff /dev/null err
  echo old | diff - kept
}
check lost_output_saves_nothing
