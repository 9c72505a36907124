; From a run on the numbers 1 to 1000.
fn main 1
  next: bne 1000 1
  check: bge 1000 0
  classify: bne 938 62
fn note 62
