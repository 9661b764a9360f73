// Reads a line such as "##..#", where # is a lifted crossing.
fn line_of(drawing: Str) -> List<Bool> { drawing.bytes.map(mark => mark == '#') }

test "a span is overlong only once it's past the limit" {
  expect between_edges(line_of(".###.."), 3) == []
  expect between_edges(line_of(".####."), 3) == [Span { start: 1, length: 4, is_lifted: true }]
}

test "the two edges of a pass don't join up" {
  expect between_edges(line_of("###.###"), 3) == []
  expect between_edges(line_of("....#...."), 3) == [
    Span { start: 0, length: 4, is_lifted: false },
    Span { start: 5, length: 4, is_lifted: false },
  ]
}

test "two short spans make one long one across the join" {
  expect around_repeat(line_of("##.#.##"), 3) == [Span { start: 5, length: 4, is_lifted: true }]
  expect around_repeat(line_of("##.#.##"), 4) == []
  expect around_repeat(line_of("..#.."), 3) == [Span { start: 3, length: 4, is_lifted: false }]
}

test "a line that's never bound is found, however short it is" {
  expect around_repeat(line_of("#"), 5) == [Span { start: 0, length: 1, is_lifted: true }]
  expect between_edges(line_of(".."), 5) == [Span { start: 0, length: 2, is_lifted: false }]
}

type SmallLimit = Int where 1 <= it <= 4

test "where the repeat begins makes no difference" (line: List<Bool>, turn: u8, limit: SmallLimit) {
  if line.is_empty() { return }
  at = Int(turn) % line.size
  turned = line[at..] + line[..at]
  expect around_repeat(turned, limit).map(span => span.length).sorted()
    == around_repeat(line, limit).map(span => span.length).sorted()
}
