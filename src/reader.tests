test "a line break counts only outside brackets" {
  text = with_lf_breaks("a ( // a comment\r\n b ) \r\n c")
  var reader = Reader(text)
  expect reader.name() == "a" and reader.open("(") and reader.name() == "b"
  reader.close(")")
  expect reader.name() is none
  reader.end_line()
  expect reader.name() == "c" and reader.peek() is none
}

test "a name is the same however its accents were typed" {
  var reader = Reader("\u{1eb9}\u{300}t\u{f9} e\u{300}\u{323}tu\u{300}*2")
  first = reader.name()
  expect first is not none and reader.name() == first and reader.eat("*")
}

fn read_number(source: Str) -> Int {
  var reader = Reader(source)
  reader.number("a size", -5, 5)
}

test "a number has to be in its range" {
  expect read_number(" -5") == -5 and read_number("5..") == 5
  expect read_number(each("6", "-6", "99999999999999999999")) fails ParseError {
    message: "a size has to be from -5 to 5",
    column: 1,
    ..,
  }

  expect read_number("x") fails ParseError { message: "expected a size, but found 'x'", .. }
}

fn read_color(source: Str) -> Int {
  var reader = Reader(source)
  reader.hex_color()
}

test "a color has exactly six hex digits" {
  expect read_color("#1D2b5c") == 0x1d2b5c
  expect read_color(each("#fff", "#1d2b5c0", "#1d2b5g", "1d2b5c", "")) fails ParseError { .. }
}
