import ./layout
import ./parser

fn reprinted(text: Str) -> Text {
  program = parser.parse(text)
  var out = ""
  print(program, program.functions.map(layout.as_written), piece => out.add(piece))
  out
}

test "a tidy program is printed as it was written" {
  text = """
    fn main
    start:
      li r15, -7
    loop:
      blt r1, r15, loop
    test:
      beq r0, r10, oops
      jmp done
    done:
      halt

    cold

    fn main
    oops:
      jmp done

    fn helper
    start:
      ret


    """
  expect reprinted(text) == text
}

test "a block's own lines keep their spacing and comments" {
  expect reprinted("; a\nfn f ; b\n x: ; c\n\tout  r1 ; d\n; e\n out r2\n ; f\n jmp  x ; g")
    == "fn f\nx: ; c\n\tout  r1 ; d\n; e\n out r2\n  jmp x\n\n"
}

test "both areas have the functions in the order in which the program first names them" {
  expect reprinted(
    "fn g\na:\nret\nfn f\na:\nret\ncold\nfn h\na:\nret\nfn f\nb:\nret\nfn g\nb:\nret"
  )
      .lines()
      .filter(line => line.starts_with("fn") or line == "cold")
    == ["fn g", "fn f", "cold", "fn g", "fn f", "fn h"]
}
