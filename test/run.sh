#!/bin/sh
# Tests the output and exit codes of the built program, $PROGRAM. It runs in an empty folder.
set -eu

# Runs a command, saves what it prints in the files out and err, and checks its exit code.
expect_exit() {
  expected_code=$1
  shift
  code=0
  "$@" > out 2> err || code=$?
  if [ "$code" != "$expected_code" ]; then
    echo "$*: expected exit code $expected_code, but got $code: $(cat err)"
    exit 1
  fi
}

expect_text() {
  grep -qF -- "$2" "$1" || { echo "expected '$2' in $1, but got: $(cat "$1")"; exit 1; }
}

examples=$(dirname "$0")/../examples
cat > expected <<'END'
function  taken jumps  after  change  hot bytes  after   change
main             3938   1002  -74.6%         64     56   -12.5%
complain            0      0       =         16      0  -100.0%
note                0      0       =          8      8        =
(total)          3938   1002  -74.6%         88     64   -27.3%
END
expect_exit 0 "$PROGRAM" "$examples/sum.s" "$examples/sum.profile" -o new.s
diff expected out
expect_text new.s 'blt r2, r0, negative'

# A second pass has nothing left to gain.
expect_exit 0 "$PROGRAM" new.s "$examples/sum.profile" -o newer.s
diff new.s newer.s

# If the program goes to standard output, the report mustn't.
ln -s /dev/stdout stdout-link
for output in /dev/stdout /dev/fd/1 stdout-link out ./out; do
  expect_exit 0 "$PROGRAM" "$examples/sum.s" "$examples/sum.profile" -o "$output"
  diff new.s out
  diff expected err
done

for output in /dev/stdout /dev/fd/1 stdout-link; do
  "$PROGRAM" "$examples/sum.s" "$examples/sum.profile" -o "$output" 2> err | cat > out
  diff new.s out
  diff expected err
done

# At a terminal, which `script` provides, only the program is shown.
export examples
script -qec '"$PROGRAM" "$examples/sum.s" "$examples/sum.profile" -o /dev/stdout 2> err' /dev/null \
  < /dev/null | tr -d '\r' > out
diff expected err
diff new.s out

# The same goes with --rare. Here `finish` and `twice` move, and `note` goes with them.
expect_exit 0 "$PROGRAM" "$examples/sum.s" "$examples/sum.profile" -o rare.s --rare 62
mv out rare-report
expect_text rare-report '88     40'
expect_exit 0 "$PROGRAM" "$examples/sum.s" "$examples/sum.profile" -o /dev/stdout --rare 62
diff rare.s out
diff rare-report err

# Any other output leaves the report where it was, as does throwing both away.
for output in other.s /dev/null /dev/stderr; do
  expect_exit 0 "$PROGRAM" "$examples/sum.s" "$examples/sum.profile" -o "$output"
  diff expected out
done

"$PROGRAM" "$examples/sum.s" "$examples/sum.profile" -o /dev/null > /dev/null 2> err
diff /dev/null err

expect_exit 1 "$PROGRAM" new.s new.s -o newer.s
expect_text err 'new.s:1:8: expected a number'

ln -s new.s link.s
expect_exit 2 "$PROGRAM" new.s "$examples/sum.profile" -o link.s
expect_text err 'would overwrite'

expect_exit 2 "$PROGRAM" missing "$examples/sum.profile" -o new.s
expect_text err 'no such file or folder'

# Whatever is wrong with a path, the exit code says whether it was an input or the output.
ln -s loop loop
mkdir folder
for bad in loop loop/x "$(printf '%0300d' 0)" folder missing/x new.s/x; do
  expect_exit 2 "$PROGRAM" "$bad" "$examples/sum.profile" -o newer.s
  expect_exit 2 "$PROGRAM" new.s "$bad" -o newer.s
  expect_exit 3 "$PROGRAM" new.s "$examples/sum.profile" -o "$bad"
  expect_text err "$bad"
done

expect_exit 0 "$PROGRAM" --help
expect_text out usage

# The example's profile has the counts that are recorded on the numbers 1 to 1000.
seq 1000 > numbers
printf '531748\nnumbers: halt, blocks 4127, taken jumps 3938\n' > printed
expect_exit 0 "$PROGRAM" record "$examples/sum.s" numbers -o recorded
diff printed out
expect_exit 0 "$PROGRAM" "$examples/sum.s" recorded -o newer.s
diff expected out
diff new.s newer.s

# If the profile goes to standard output, nothing else does.
for output in /dev/stdout /dev/fd/1 stdout-link out; do
  expect_exit 0 "$PROGRAM" record "$examples/sum.s" numbers -o "$output"
  diff recorded out
  diff printed err
done

# Whatever standard output is, each command that's told to write there prints to standard error.
# Takes the file of what it should print, and its arguments as shell text.
expect_on_stderr() {
  for output in /dev/stdout /dev/fd/1; do
    for destination in '' '> file' '>> file' '| cat' '> /dev/null' '> /dev/zero'; do
      rm -f err
      script -qec "\"\$PROGRAM\" $2 -o $output 2> err $destination" /dev/null < /dev/null > out
      cmp -s "$1" err || { echo "$2 -o $output $destination: wrong standard error"; exit 1; }
    done
  done
}

expect_on_stderr printed 'record "$examples/sum.s" numbers'
expect_on_stderr expected '"$examples/sum.s" "$examples/sum.profile"'
expect_on_stderr rare-report '"$examples/sum.s" "$examples/sum.profile" --rare 62'

# A recording that fails leaves nothing in a pipe, and laying out refuses that.
"$PROGRAM" record "$examples/sum.s" missing -o /dev/stdout 2> /dev/null \
  | expect_exit 1 "$PROGRAM" "$examples/sum.s" /dev/stdin -o newer.s
expect_text err '/dev/stdin:1:1: this profile lists no function'
diff new.s newer.s

# An input can be a pipe, and its name is printed as it was given.
name=$(printf './a "b"\t\377')
ln -s /dev/stdin "$name"
seq 1000 | "$PROGRAM" record "$examples/sum.s" "$name" -o piped > out
diff recorded piped
printf '531748\n%s: halt, blocks 4127, taken jumps 3938\n' "$name" | cmp - out

ln numbers hard-link
expect_exit 2 "$PROGRAM" record new.s /dev/null numbers -o hard-link
expect_text err 'would overwrite numbers'

printf '1 \377' > latin-1
expect_exit 2 "$PROGRAM" record new.s latin-1 -o recorded
for bad in loop loop/x "$(printf '%0300d' 0)" folder missing/x new.s/x; do
  expect_exit 2 "$PROGRAM" record "$bad" numbers -o recorded
  expect_exit 2 "$PROGRAM" record new.s numbers "$bad" -o recorded
  expect_exit 3 "$PROGRAM" record new.s numbers -o "$bad"
done

# A recording whose output is lost saves nothing, whether it had little to print or a lot.
printf 'fn main\na:\n  out r1\n  jmp a\n' > endless.s
for limit in 2 1000000; do
  set -- "$PROGRAM" record endless.s numbers --limit $limit
  expect_exit 3 sh -c '"$@" -o recorded > /dev/full' - "$@"
  expect_exit 3 sh -c '"$@" -o /dev/stdout 2> /dev/full' - "$@"
  diff /dev/null out
done

{ "$PROGRAM" record endless.s numbers -o recorded 2> err || echo $? > code; } | head -n 1 > out
expect_text code 141
diff /dev/null err
diff piped recorded
