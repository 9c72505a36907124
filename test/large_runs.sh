#!/bin/sh
# Records runs that reach each of the machine's limits, and checks counts that were worked out by
# hand. It runs in an empty folder.
set -eu

# Takes an exit code, the last line that should be printed, and the arguments for `record`.
check() {
  expected="$1 $2"
  shift 2
  code=0
  "$PROGRAM" record "$@" -o counts > out 2>&1 || code=$?
  if [ "$code $(tail -n 1 out)" != "$expected" ]; then
    echo "expected '$expected', but got '$code $(tail -n 1 out)'"
    exit 1
  fi
}

: > empty

# The default limit.
printf 'fn main\na:\n  call f\n  jmp a\nfn f\nb:\n  ret\n' > endless.s
check 0 'empty: limit, blocks 100000000, taken jumps 49999999' endless.s empty
printf 'fn main 1\n  a: left 49999999\nfn f 50000000\n' | diff - counts

# As many nested calls as the input says.
cat > calls.s <<'END'
fn main
start:
  in r1
  call down
  ret
fn down
start:
  addi r1, r1, -1
  beq r1, r0, done
deeper:
  call down
done:
  ret
END
echo 1000000 > most
echo 1000001 > more
check 0 'most: ret, blocks 3000000, taken jumps 1' calls.s most
check 4 'hotpath: calls.s:11:3: on more: 1,000,000 calls are already waiting to return' calls.s more

# As many addresses as the input says, far apart, and then the last of them again.
cat > stores.s <<'END'
fn main
start:
  in r1
next:
  addi r2, r2, -4294967296
  store r2, r0
  addi r1, r1, -1
  bne r1, r0, next
again:
  store r2, r2
  halt
END
echo 10000000 > most
echo 10000001 > more
check 0 'most: halt, blocks 10000002, taken jumps 9999999' stores.s most
check 4 'hotpath: stores.s:6:3: on more: 10,000,000 addresses have already been stored to' \
  stores.s more

# A long input comes out whole and in order.
printf 'fn main\na:\n  in r1\n  out r1\n  bne r1, r0, a\nb:\n  halt\n' > echo.s
seq -2000000 0 > long
check 0 'long: halt, blocks 2000002, taken jumps 2000000' echo.s long
sed '$d' out | cmp - long

# A million blocks, in one path of jumps that's written backward. A short run mustn't take time for
# each block of the program, or 5,000 of them would take minutes.
awk 'BEGIN {
  print "fn main\nstart:\n  in r1\n  bne r1, r0, b1000000\nb0:\n  ret"
  for (i = 1; i <= 1000000; i++) print "b" i ":\n  addi r2, r2, 1\n  jmp b" i - 1
}' > jumps.s
check 0 'most: ret, blocks 1000002, taken jumps 1000001' jumps.s $(yes empty | head -n 5000) most
"$PROGRAM" jumps.s counts -o new.s > report
grep -q '^(total) *1000001 ' report
