// Reads the numbers that a run is given, in the format that README.md describes.
import scan { ParseError }
import ./source { Reader }

pub fn parse(text: Str) -> List<Int> fails ParseError {
  var reader = Reader(text), numbers = List<Int>()
  while reader.skip_gap() {
    (number, at) = reader.number()
    if not reader.is_at_gap() {
      fail reader.error(at, "expected a space, a tab or the end of the line after this number")
    }

    numbers.push(number)
  }

  numbers
}
