#!/bin/sh
# Lays out a million blocks in each of several ways, and checks totals that were worked out by hand.
# A step that took quadratic time would never finish. It runs in an empty folder.
set -eu

blocks=${BLOCKS:-1000000}

# Takes a name, and the taken jumps and hot bytes that the total should have, before and after.
# Any more arguments are options.
check() {
  name=$1 expected="$2 $3 $4 $5"
  shift 5
  "$PROGRAM" "$name.s" "$name.profile" -o new.s "$@" > report
  totals=$(awk '$1 == "(total)" { print $2, $3, $5, $6 }' report)
  if [ "$totals" != "$expected" ]; then
    echo "$name: expected the totals $expected, but got $totals"
    exit 1
  fi

  if [ "$(grep -c ':$' new.s)" != "$(grep -c ':$' "$name.s")" ]; then
    echo "$name: the number of blocks has changed"
    exit 1
  fi
}

# Writes units of four blocks, $2 to a function. Each skips one block that never ran, and one that
# runs a tenth of the time.
units() {
  awk -v units=$((blocks / 4)) -v each="$2" -v profile="$1.profile" 'BEGIN {
    for (i = 0; i < units; i++) {
      if (i % each == 0) { print "fn f" i; print "fn f" i, 100 > profile }
      print "check" i ":\n  load r1, r2\n  addi r2, r2, 8\n  bge r1, r0, test" i
      print "error" i ":\n  call complain\n  halt"
      print "test" i ":\n  and r3, r1, r4\n  bne r3, r0, check" i + 1
      print "rare" i ":\n  add r5, r5, r1\n  store r2, r5"
      if ((i + 1) % each == 0) print "check" i + 1 ":\n  ret"
      print "check" i ": bge 100 0\ntest" i ": bne 90 10" > profile
    }
  }' > "$1.s"
}

n=$((blocks / 4))
units small 5
check small $((190 * n)) $((20 * n)) $((36 * n + 4 * n / 5)) $((32 * n + 4 * n / 5))
units huge $n
check huge $((190 * n)) $((20 * n)) $((36 * n + 4)) $((32 * n + 4))
check small $((190 * n)) $((20 * n)) $((36 * n + 4 * n / 5)) $((20 * n + 4 * n / 5)) --rare 10
check huge $((190 * n)) $((20 * n)) $((36 * n + 4)) $((20 * n + 4)) --rare 10

# One path of jumps, written backward.
awk -v blocks="$blocks" 'BEGIN {
  print "fn f\nstart:\n  jmp b" blocks "\nb0:\n  ret"
  for (i = 1; i <= blocks; i++) print "b" i ":\n  jmp b" i - 1
}' > jumps.s
echo "fn f 7" > jumps.profile
check jumps $((7 * (blocks + 1))) 0 $((4 * (blocks + 2))) 4
check jumps $((7 * (blocks + 1))) $((7 * (blocks + 1))) $((4 * (blocks + 2))) 0 --rare 7

# Two chains of calls. Only the last function of each shows whether the others can return. It isn't
# listed, but stays hot.
n=$((blocks / 4))
awk -v n="$n" 'BEGIN {
  for (i = 0; i < n; i++) {
    print "fn ret" i "\na:\n  call ret" i + 1 "\n  jmp b\nb:\n  ret"
    print "fn halt" i "\na:\n  call halt" i + 1 "\n  jmp b\nb:\n  ret"
    print "fn ret" i, 3 "\nfn halt" i, 5 > "calls.profile"
  }
  print "fn ret" n "\na:\n  ret\nfn halt" n "\na:\n  halt"
}' > calls.s
check calls $((3 * n)) 0 $((24 * n + 8)) $((16 * n + 8))

# The same, with only the first function of each listed.
cp calls.s gaps.s
printf 'fn ret0 3\nfn halt0 5\n' > gaps.profile
check gaps 3 0 $((24 * n + 8)) $((16 * n + 8))

# The one huge function, with none of its branches listed.
cp huge.s open.s
echo "fn f0 100" > open.profile
check open 0 0 $((36 * n + 4)) $((36 * n + 4))

# The path of jumps, with every one listed.
cp jumps.s left.s
awk -v blocks="$blocks" 'BEGIN {
  print "fn f 7\nstart: left 7"
  for (i = 1; i <= blocks; i++) print "b" i ": left 2"
}' > left.profile
check left $((7 + 2 * blocks)) 0 $((4 * (blocks + 2))) 4

# Loops that each run on into a rare block, which takes two more jumps if it moves. Dropping the
# entry's jump saves just enough to move half of them.
n=$((blocks / 2))
awk -v n="$n" 'BEGIN {
  print "fn f\nstart:\n  jmp loop0"
  print "fn f", n > "loops.profile"
  for (i = 0; i < n; i++) {
    print "loop" i ":\n  blt r1, r2, loop" i "\nrare" i ":\n  out r1\n  out r2"
    print "loop" i ": blt 9 1" > "loops.profile"
  }
  print "end:\n  jmp end"
  print "end: left 9" > "loops.profile"
}' > loops.s
check loops $((10 * n + 9)) $((10 * n + 9)) $((12 * n + 8)) $((10 * n + 4)) --rare 1

# Loops whose error paths lead to their exits. No jump is spare, so just the error paths can move.
n=$((blocks / 4))
awk -v n="$n" 'BEGIN {
  print "fn f\nstart:"
  print "fn f 3" > "errors.profile"
  for (i = 0; i < n; i++) {
    print "check" i ":\n  blt r1, r0, error" i "\nlap" i ":\n  bne r1, r0, check" i
    print "exit" i ":\n  out r1\n  out r2"
    print "check" i ": blt 2 10\nlap" i ": bne 9 1" > "errors.profile"
  }
  print "end:\n  jmp end"
  print "end: left 9" > "errors.profile"
  for (i = 0; i < n; i++) print "error" i ":\n  out r1\n  jmp exit" i
}' > errors.s
check errors $((13 * n + 9)) $((13 * n + 9)) $((24 * n + 4)) $((16 * n + 4)) --rare 3
