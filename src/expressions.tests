import scan { ParseError }

fn expand(source: Str) -> Sequence {
  strip = loom.Strip {
    name: "band",
    threads: [loom.Thread { yarn: 0, frame: 1 }],
    weft: [0],
    lifts: [[1]],
    longest_span: 5,
  }

  var names = Map<Text, Sequence>(), input = Reader(source)
  names["red"] = [:yarn(0)]
  names["pair"] = [:frame(1), :frame(2)]
  names["band"] = [:piece(Piece { strip: Frozen.of(strip), offset: 0 })]
  items = read(edit input, names)
  input.end_line()
  items
}

fn shown(source: Str) -> Text {
  expand(source)
    .map(item => match item {
      :yarn(yarn) => "yarn{yarn}"
      :frame(frame) => "{frame}"
      :lift(lift) => "{lift}"
      :piece(piece) => "{piece.strip.name}@{piece.offset}"
    })
    .join(" ")
}

fn problem(source: Str) -> Text {
  _ = expand(source) catch ParseError(e) { return "{e.column}: {e.message}" }
  "none"
}

test "a repeat applies to the name, range or brackets just before it" {
  expect shown("3 pair*2 red") == "3 1 2 1 2 yarn0"
  expect shown("1..2*2 4..2 5..5") == "1 2 1 2 4 3 2 5"
  expect shown("(1\n  2*2)*2") == "1 2 2 1 2 2"
}

test "each function" {
  expect shown("mirror(1..3)") == "1 2 3 3 2 1"
  expect shown("pivot(1..3)") == "1 2 3 2 1"
  expect shown("point(1..3)*2 1") == "1 2 3 2 1 2 3 2 1"
  expect shown("reverse(pair 3)") == "3 2 1"
  expect shown("interleave(3..6, pair)") == "3 1 4 2 5 1 6 2"
  expect shown("fill(1..3, 5)") == "1 2 3 1 2"
}

test "a lift is a set of frames, and mirroring doesn't look inside it" {
  expect shown("mirror([4 pair 4] [])") == "[1, 2, 4] [] [] [1, 2, 4]"
}

test "offsets add up" {
  expect shown("(band band@4)@-1*2") == "band@-1 band@3 band@-1 band@3"
  expect shown("band@4*2@-1 band @ 120") == "band@3 band@3 band@120"
  expect shown("(band@2 // two in\n @3)") == "band@5"
  expect shown("mirror(band band@1)@10") == "band@10 band@11 band@11 band@10"
}

test "mistakes are reported where they are" {
  expect problem("1 blue") == "3: blue isn't defined above this line"
  expect problem("(1 2") == "5: expected ')', but found the end of the file"
  expect problem("()") == "2: expected a name, a frame or a bracket, but found ')'"
  expect problem("red*0") == "5: a number of repeats has to be from 1 to 2,147,483,647"
  expect problem("0..3") == "1: a frame has to be from 1 to 2,147,483,647"
  expect problem("[1 red]") == "2: expected frames, but item 2 is a yarn"
  expect problem("red@2") == "1: only a strip can have an offset, not a yarn"
  expect problem("mirror 1") == "8: expected '(' after mirror, but found '1'"
  expect problem("interleave(1 2)")
    == "12: interleave needs two or more sequences, with commas between them"
  expect problem("interleave(1..3, pair)")
    == "12: these have 3, 2 items, but each has to go into the longest exactly"
}

test "what's too large is refused before it's built" {
  expect problem("pair*2000000000")
    == "1: this comes to 4000000000 items, and a picture can only show 2147483647"
  expect problem("band@2147483647@1") == "1: these offsets add up to too many passes"
  expect expand("(".repeat(1000)) fails TooDeep {}
}
