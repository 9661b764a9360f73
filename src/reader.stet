// Reads the words, numbers and signs of a design. A line break ends a statement, unless it's inside
// brackets.
import scan { ParseError }
import unicode

const blanks = ascii_set(" \t")
const digits = ascii_set("0123456789")

// CR LF comes first, so that it's one break and not two.
const other_breaks: [Str] = ["\r\n", "\r", "\u{b}", "\u{c}", "\u{85}", "\u{2028}", "\u{2029}"]

// Writes each line break as LF, which is the only one that a Reader knows.
pub fn with_lf_breaks(source: Str) -> Text {
  var text = copy source
  for other in other_breaks { text = text.replace(other, "\n") }
  text
}

pub type Reader { scanner: scan.Scanner, open_brackets: Int }

pub fn Reader.new(source: Str) -> Reader { Reader { scanner: scan.new(source), open_brackets: 0 } }

// What's left of `text` after blanks and comments, and inside brackets, line breaks too.
pub spec fn after_blanks(text: [u8], is_in_brackets: Bool) -> [u8] {
  claim result.size <= text.size
  decreases text.size

  if text.size == 0 { return text }
  if blanks.has(text[0]) or (is_in_brackets and text[0] == '\n') {
    return after_blanks(text[1..], is_in_brackets)
  }

  if text.starts_with("//") {
    return after_blanks(text[2..][text[2..].find_or_end('\n')..], is_in_brackets)
  }

  text
}

// The number that `text` begins with: any minus sign, and then all the digits.
pub spec fn numeral(text: [u8]) -> [u8] {
  claim result.size <= text.size

  text[..text.skip(Int(text.starts_with("-")), digits)]
}

pub spec fn Reader.is_in_brackets(self) -> Bool { @open_brackets != 0 }

// The text that hasn't been read, from its first word, number or sign.
pub spec fn Reader.ahead(self) -> [u8] { after_blanks(@scanner.rest, @is_in_brackets()) }

// Whether this is `before`, moved on by the `size` bytes that were ahead of it.
pub spec fn Reader.has_read(self, before: Reader, size: Int) -> Bool {
  0 <= size <= before.ahead().size
    and @is_in_brackets() == before.is_in_brackets()
    and @ahead() == after_blanks(before.ahead()[size..], @is_in_brackets())
}

// Skips blanks and comments, and returns the position of what comes next.
pub fn Reader.position(edit self) -> Size {
  claim @scanner.rest == (old self).ahead() and @ahead() == (old self).ahead()
  claim @open_brackets == old @open_brackets

  loop {
    invariant @ahead() == (old self).ahead() and @open_brackets == old @open_brackets

    spec before = @scanner.rest
    @scanner.skip_while(blanks)
    proof skips_blanks(before, @is_in_brackets(), before.size - @scanner.rest.size)
    if @scanner.eat("//") { _ = @scanner.eat_until('\n') }
    if @open_brackets == 0 or not @scanner.eat("\n") { return @scanner.offset() }
  }
}

proof fn skips_blanks(text: [u8], is_in_brackets: Bool, count: Int) {
  require 0 <= count <= text.size, every at in 0..count { blanks.has(text[at]) }
  claim after_blanks(text[count..], is_in_brackets) == after_blanks(text, is_in_brackets)
  decreases count

  if count > 0 { skips_blanks(text[1..], is_in_brackets, count - 1) }
}

// The next character, or none at the end of the design.
pub fn Reader.peek(edit self) -> Char? {
  _ = @position()
  @scanner.peek()
}

pub fn Reader.eat(edit self, sign: Str) -> Bool {
  claim result == (old self).ahead().starts_with(sign)
  claim @is_in_brackets() == (old self).is_in_brackets()
  claim if result { @has_read(old self, sign.size) } else { @ahead() == (old self).ahead() }

  _ = @position()
  proof utf8_match(@scanner.rest, sign, 0)
  @scanner.eat(sign)
}

pub fn Reader.need(edit self, sign: Str) {
  if not @eat(sign) { fail @expected("'{sign}'") }
}

// Reads an opening bracket, if it comes next.
pub fn Reader.open(edit self, bracket: Str) -> Bool {
  if not @eat(bracket) { return false }
  @open_brackets += 1
  true
}

pub fn Reader.close(edit self, bracket: Str) {
  @need(bracket)
  @open_brackets -= 1
}

pub fn Reader.skip_blank_lines(edit self) {
  while @eat("\n") {}
}

pub fn Reader.end_line(edit self) {
  if @peek() is not none and not @eat("\n") { fail @expected("the end of the line") }
}

// Reads a name, if one comes next. Keyboards differ in how they type a letter with a dot and a tone
// mark, as in ẹ̀tù, so the name is normalized.
pub fn Reader.name(edit self) -> Text? {
  if not unicode.is_letter(try @peek()) { return none }
  unicode.nfc(@scanner.eat_chars_while(continues_name))
}

fn continues_name(char: Char) -> Bool {
  unicode.is_letter(char)
    or char is '0'..='9' | '_'
    or unicode.category(char) is :nonspacing_mark | :spacing_mark
}

// Reads a whole number. `what` says what it's for, as in "a frame".
pub fn Reader.number(edit self, what: Str, low: Int, high: Int) -> Int {
  claim if succeeds { low <= result <= high }

  // It's the number that's written, with its sign and every digit.
  spec written = numeral((old self).ahead())
  claim if succeeds {
    parsed_int(written) == result and @has_read(old self, written.size)
  }

  start = @position()
  text = @scanner.rest
  _ = @scanner.eat("-")
  if @scanner.eat_while(digits).is_empty() { fail @expected(what) }
  if text[..text.size - @scanner.remaining()].to_int() is some(number) and low <= number <= high {
    return number
  }

  fail @error_at(start, "{what} has to be from {low.with_commas()} to {high.with_commas()}")
}

// Reads a color such as #1d2b5c, and returns it as 0xRRGGBB.
pub fn Reader.hex_color(edit self) -> Int {
  start = @position()
  code = if @scanner.eat("#") { @scanner.eat_chars_while(continues_name) } else { "" }
  if code.size == 6 and code.parse_digits(16) is some(rgb) { return rgb }
  fail @error_at(start, "expected a color of six hex digits, such as #1d2b5c")
}

pub fn Reader.expected(edit self, what: Str) -> ParseError {
  found = match @peek() {
    none => "the end of the file"
    some('\n') => "the end of the line"
    some(char) => "'{char}'"
  }

  @scanner.error("expected {what}, but found {found}")
}

pub fn Reader.error_at(self, position: Size, message: Str) -> ParseError {
  @scanner.error_at(position, message)
}
