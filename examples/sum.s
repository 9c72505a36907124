; Adds up numbers until it reads a 0. A multiple of 16 counts twice, and a negative one is an error.
fn main
start:
  li r1, 0  ; the sum
  li r3, 16
next:
  in r2
  bne r2, r0, check
finish:
  out r1
  halt
check:
  bge r2, r0, classify
negative:
  call complain
  li r1, -1
  jmp finish
classify:
  rem r4, r2, r3
  bne r4, r0, count
twice:
  add r2, r2, r2
  call note
count:
  add r1, r1, r2
  jmp next

fn complain
start:
  li r5, -1
  out r5
  out r2
  ret

fn note
start:
  addi r6, r6, 1
  ret
