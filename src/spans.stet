// Finds long unbound spans along one line of crossings. A line says, for each crossing, whether the
// warp is lifted there. A thread is bound wherever that changes.
import ./loom { Count }

// A span that's as long as its line is never bound at all.
pub data Span { start: Size, length: Size, is_lifted: Bool }

// Whether `length` crossings from `start` are alike, with a binding or an edge on both sides.
pub spec fn is_span(line: [Bool], start: Int, length: Int) -> Bool {
  end = start + length
  0 <= start < end <= line.size
    and (every i in start..end { line[i] == line[start] })
    and (start == 0 or line[start - 1] != line[start])
    and (end == line.size or line[end] != line[start])
}

// Whether each span starts after the one before it, so that none is listed twice.
pub spec fn is_in_order(spans: [Span]) -> Bool {
  every i in 0..spans.size {
    every j in 0..i { spans[j].start < spans[i].start }
  }
}

// The spans of a line that stops at both its edges, as a pass does, which are longer than `limit`
// or never bound.
pub fn between_edges(line: [Bool], limit: Count) -> List<Span> {
  claim every span in result {
    is_span(line, span.start, span.length)
      and span.is_lifted == line[span.start]
      and (span.length > limit or span.length == line.size)
  }

  claim every start in 0..line.size {
    every length in 1..=line.size {
      if is_span(line, start, length) and (length > limit or length == line.size) {
        result.has(Span { start, length, is_lifted: line[start] })
      }
    }
  }

  claim is_in_order(result)

  var spans = List<Span>()
  for start, is_lifted in line {
    if start > 0 and line[start - 1] == is_lifted { continue }
    length = length_to_edge(line, start)
    if length > limit or length == line.size { spans.push(Span { start, length, is_lifted }) }
  }

  spans
}

fn length_to_edge(line: [Bool], start: Size) -> Size {
  require start < line.size
  claim result > 0 and start + result <= line.size
  claim every i in start..start + result { line[i] == line[start] }
  claim start + result == line.size or line[start + result] != line[start]

  var end = start + 1
  while end < line.size and line[end] == line[start] { end += 1 }
  end - start
}

// Crossing `at` of a line that repeats forever in both directions.
pub spec fn looped(line: [Bool], at: Int) -> Bool {
  line.size > 0 and line[at.floor_mod(line.size)]
}

// Like `is_span`, in a line that repeats forever. The span may run on into the next repeat.
pub spec fn is_looped_span(line: [Bool], start: Int, length: Int) -> Bool {
  length > 0
    and (every i in start..start + length { looped(line, i) == looped(line, start) })
    and looped(line, start - 1) != looped(line, start)
    and looped(line, start + length) != looped(line, start)
}

pub spec fn is_never_bound(line: [Bool]) -> Bool {
  every i in 0..line.size { line[i] == line[0] }
}

// The spans of a line that repeats, as a warp thread's does, which are longer than `limit` or never
// bound. Each is listed once, in the repeat where it starts.
pub fn around_repeat(line: [Bool], limit: Count) -> List<Span> {
  require line.size > 0
  claim if is_never_bound(line) {
    result == [Span { start: 0, length: line.size, is_lifted: line[0] }]
  } else {
    every span in result {
      span.start < line.size
        and is_looped_span(line, span.start, span.length)
        and span.is_lifted == line[span.start]
        and limit < span.length < line.size
    }
  }

  claim every start in 0..line.size {
    every length: Size {
      if is_looped_span(line, start, length) and length > limit {
        result.has(Span { start, length, is_lifted: line[start] })
      }
    }
  }

  claim is_in_order(result)

  if line.all(is_lifted => is_lifted == line[0]) {
    return [Span { start: 0, length: line.size, is_lifted: line[0] }]
  }

  var spans = List<Span>()
  for start, is_lifted in line {
    if line[(start - 1).floor_mod(line.size)] == is_lifted { continue }
    length = looped_length(line, start)
    if length > limit { spans.push(Span { start, length, is_lifted }) }
  }

  spans
}

fn looped_length(line: [Bool], start: Size) -> Size {
  require start < line.size
  proved require looped(line, start - 1) != looped(line, start)
  claim is_looped_span(line, start, result) and result < line.size

  var end = start + 1
  while line[end.floor_mod(line.size)] == line[start] {
    invariant start < end < start + line.size

    end += 1
  }

  end - start
}

// A stretch that's unbound for longer than the limit, or for the whole line, lies inside one of the
// spans that are found.
pub proof fn is_found_between_edges(line: [Bool], limit: Count, from: Int, length: Int) {
  require between_edges(line, limit) returns _
  require 0 <= from, from + length <= line.size, length > 0
  require length > limit or length == line.size
  require every i in from..from + length { line[i] == line[from] }
  claim any span in between_edges(line, limit) {
    span.is_lifted == line[from]
      and span.start <= from
      and from + length <= span.start + span.length
  }

  decreases from

  if from > 0 and line[from - 1] == line[from] {
    is_found_between_edges(line, limit, from - 1, length + 1)
  } else {
    prove is_span(line, from, length_to_edge(line, from))
  }
}

// Whether `length` crossings from `from` lie inside a span that comes round every `repeat`
// crossings.
pub spec fn covers(span: Span, repeat: Int, from: Int, length: Int) -> Bool {
  repeat > 0
    and (span.length == repeat or (from - span.start).floor_mod(repeat) + length <= span.length)
}

// The same for a line that repeats, wherever the stretch begins.
pub proof fn is_found_around_repeat(line: [Bool], limit: Count, from: Int, length: Int) {
  require line.size > 0, around_repeat(line, limit) returns _, length > limit
  require every i in from..from + length { looped(line, i) == looped(line, from) }
  claim any span in around_repeat(line, limit) {
    span.is_lifted == looped(line, from) and covers(span, line.size, from, length)
  }

  if line.find_where(is_lifted => is_lifted != looped(line, from)) is some(other) {
    first = span_start(line, from, 1 + (from - 1 - other).floor_mod(line.size))
    start = first.floor_mod(line.size)
    repeats_alike(line, first, -1)
    found = looped_length(line, start)
    repeats_alike(line, first, found)
    prove looped(line, first + found) != looped(line, from)
    prove from + length <= first + found
    span = Span { start, length: found, is_lifted: line[start] }
    prove around_repeat(line, limit).has(span)
    prove (from - start).floor_mod(line.size) == from - first
    prove covers(span, line.size, from, length)
  } else {
    prove is_never_bound(line)
    prove covers(around_repeat(line, limit)[0], line.size, from, length)
  }
}

// Walks back from `from` to where its span starts, which is less than `back` crossings away.
spec fn span_start(line: [Bool], from: Int, back: Int) -> Int {
  claim result <= from and every i in result..=from { looped(line, i) == looped(line, from) }
  claim if back > 0 and looped(line, from - back) != looped(line, from) {
    looped(line, result - 1) != looped(line, from)
  }

  decreases back

  if back <= 0 or looped(line, from - 1) != looped(line, from) { return from }
  span_start(line, from - 1, back - 1)
}

// A span that's found is there in every repeat, with a binding on each side unless it's never
// bound.
pub proof fn comes_round(line: [Bool], limit: Count, span: Span, position: Int) {
  require line.size > 0, around_repeat(line, limit) returns _, around_repeat(line, limit).has(span)

  spec at = (position - span.start).floor_mod(line.size)
  claim if at <= span.length or at == line.size - 1 {
    (looped(line, position) == span.is_lifted) == (at < span.length)
  }

  repeats_alike(line, position - span.start, span.start)
  prove looped(line, span.start + line.size - 1) == looped(line, span.start - 1)
}

proof fn repeats_alike(line: [Bool], from: Int, ahead: Int) {
  require line.size > 0
  claim looped(line, from + ahead) == looped(line, from.floor_mod(line.size) + ahead)
}
