// Reads the words, numbers and signs of a design. A line break ends a statement, unless it's inside
// brackets.
import scan { ParseError }
import unicode

const blanks = ascii_set(" \t\r")
const digits = ascii_set("0123456789")

pub type Reader { scanner: scan.Scanner, open_brackets: Int }

pub fn Reader.new(source: Str) -> Reader { Reader { scanner: scan.new(source), open_brackets: 0 } }

// Skips blanks and comments, and returns the position of what comes next.
pub fn Reader.position(edit self) -> Size {
  loop {
    @scanner.skip_while(blanks)
    if @scanner.eat("//") { _ = @scanner.eat_until('\n') }
    if @open_brackets == 0 or not @scanner.eat("\n") { return @scanner.offset() }
  }
}

// The next character, or none at the end of the design.
pub fn Reader.peek(edit self) -> Char? {
  _ = @position()
  @scanner.peek()
}

pub fn Reader.eat(edit self, sign: Str) -> Bool {
  _ = @position()
  @scanner.eat(sign)
}

pub fn Reader.need(edit self, sign: Str) {
  if not @eat(sign) { fail @expected("'{sign}'") }
}

// Reads an opening bracket, if it comes next.
pub fn Reader.open(edit self, bracket: Str) -> Bool {
  if not @eat(bracket) { return false }
  @open_brackets += 1
  true
}

pub fn Reader.close(edit self, bracket: Str) {
  @need(bracket)
  @open_brackets -= 1
}

pub fn Reader.skip_blank_lines(edit self) {
  while @eat("\n") {}
}

pub fn Reader.end_line(edit self) {
  if @peek() is not none and not @eat("\n") { fail @expected("the end of the line") }
}

// Reads a name, if one comes next. Keyboards differ in how they type a letter with a dot and a tone
// mark, as in ẹ̀tù, so the name is normalized.
pub fn Reader.name(edit self) -> Text? {
  if not unicode.is_letter(try @peek()) { return none }
  unicode.nfc(@scanner.eat_chars_while(continues_name))
}

fn continues_name(char: Char) -> Bool {
  unicode.is_letter(char)
    or char is '0'..='9' | '_'
    or unicode.category(char) is :nonspacing_mark | :spacing_mark
}

// Reads a whole number. `what` says what it's for, as in "a frame".
pub fn Reader.number(edit self, what: Str, low: Int, high: Int) -> Int {
  claim if succeeds { low <= result <= high }

  start = @position()
  _ = @scanner.eat("-")
  if @scanner.eat_while(digits).is_empty() { fail @expected(what) }
  if @scanner.text_since(start).to_int() is some(number) and low <= number <= high { return number }
  fail @error_at(start, "{what} has to be from {low.with_commas()} to {high.with_commas()}")
}

// Reads a color such as #1d2b5c, and returns it as 0xRRGGBB.
pub fn Reader.hex_color(edit self) -> Int {
  start = @position()
  code = if @scanner.eat("#") { @scanner.eat_chars_while(continues_name) } else { "" }
  if code.size == 6 and code.parse_digits(16) is some(rgb) { return rgb }
  fail @error_at(start, "expected a color of six hex digits, such as #1d2b5c")
}

pub fn Reader.expected(edit self, what: Str) -> ParseError {
  found = match @peek() {
    none => "the end of the file"
    some('\n') => "the end of the line"
    some(char) => "'{char}'"
  }

  @scanner.error("expected {what}, but found {found}")
}

pub fn Reader.error_at(self, position: Size, message: Str) -> ParseError {
  @scanner.error_at(position, message)
}
