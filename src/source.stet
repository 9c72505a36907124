// Reads the lines and words that programs, profiles and inputs are made of.
import scan

const byte_order_mark = "\u{feff}"
const blanks = ascii_set(" \t")
const blanks_and_cr = ascii_set(" \t\r")
const line_breaks = ascii_set("\r\n")
const gap_starts = ascii_set(" \t\r\n;")
const word_bytes = ascii_set_where(c => c is 'a'..='z' | 'A'..='Z' | '0'..='9' | '_' | '.' | '$')
const digits = ascii_set("0123456789")

// A word, and its offset in the file for use in a message.
pub data Word { text: Str, at: Size }

pub type Reader { scanner: scan.Scanner }

pub fn Reader.new(text: Str) -> Reader {
  var scanner = scan.new(text)
  _ = scanner.eat(byte_order_mark)
  Reader { scanner }
}

pub fn Reader.error(self, at: Size, message: Str) -> scan.ParseError {
  @scanner.error_at(at, message)
}

// Passes over blank lines and comments, and returns the next line's first word.
pub fn Reader.start_line(edit self) -> Word? {
  if @skip_gap() { @word("a word") } else { none }
}

// Passes over blanks, comments and line ends. Returns false if nothing else is left.
pub fn Reader.skip_gap(edit self) -> Bool {
  loop {
    @skip_comment()
    if @scanner.is_at_end() { return false }
    if not @scanner.eat("\n") { return true }
  }
}

// Fails if anything but a comment is left on the line. Returns the offset of the line's end.
pub fn Reader.end_line(edit self) -> ignorable Size {
  @skip_comment()
  end = @scanner.offset()
  if not @scanner.eat("\n") and not @scanner.is_at_end() {
    fail @scanner.error("expected the end of the line")
  }

  end
}

// `wanted` says what the word is for, in case there's none.
pub fn Reader.word(edit self, wanted: Str) -> Word {
  @scanner.skip_while(blanks)
  at = @scanner.offset()
  text = @scanner.eat_while(word_bytes)
  if text.is_empty() { fail @scanner.error("expected {wanted}") }
  Word { text, at }
}

// Returns a number and its offset.
pub fn Reader.number(edit self) -> (Int, Size) {
  @scanner.skip_while(blanks)
  at = @scanner.offset()
  _ = @scanner.eat("-")
  @scanner.skip_while(digits)
  number =
    @scanner.text_since(at).to_int() else fail @error(at, "expected a number that fits in 64 bits")
  (number, at)
}

pub fn Reader.is_at_blank(self) -> Bool { @scanner.peek_byte() is some(next) and blanks.has(next) }

// The end of the file counts as a gap too.
pub fn Reader.is_at_gap(self) -> Bool { gap_starts.has(@scanner.peek_byte() else return true) }

// Returns true if the word that was just read is a label, and then passes over its colon.
pub fn Reader.eat_colon(edit self) -> Bool { @scanner.eat(":") }

pub fn Reader.comma(edit self) {
  @scanner.skip_while(blanks)
  if not @scanner.eat(",") { fail @scanner.error("expected a comma") }
}

// Also passes over the CR of a CR LF. An editor may show any other CR as a line break, so what
// follows one mustn't be taken for more of the same line.
fn Reader.skip_comment(edit self) {
  @scanner.skip_while(blanks)
  if @scanner.peek_byte() == ';' { _ = @scanner.eat_until_one_of(line_breaks) }
  if @scanner.peek_byte() == '\r' {
    at = @scanner.offset()
    @scanner.skip_while(blanks_and_cr)
    if @scanner.peek_byte() is some(next) and next != '\n' {
      fail @error(at, "a CR has to be followed by an LF")
    }
  }
}
