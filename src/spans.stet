// Finds long unbound spans along one line of crossings. A line says, for each crossing, whether the
// warp is lifted there. A thread is bound wherever that changes.
import ./loom { Count }

// A span that's as long as its line is never bound at all.
pub data Span { start: Size, length: Size, is_lifted: Bool }

// Whether `length` crossings from `start` are alike, with a binding or an edge on both sides.
pub spec fn is_span(line: [Bool], start: Int, length: Int) -> Bool {
  end = start + length
  0 <= start < end <= line.size
    and (every i in start..end { line[i] == line[start] })
    and (start == 0 or line[start - 1] != line[start])
    and (end == line.size or line[end] != line[start])
}

// The spans of a line that stops at both its edges, as a pass does, which are longer than `limit`
// or never bound.
pub fn between_edges(line: [Bool], limit: Count) -> List<Span> {
  claim every span in result {
    is_span(line, span.start, span.length)
      and span.is_lifted == line[span.start]
      and (span.length > limit or span.length == line.size)
  }

  claim every start in 0..line.size {
    every length in 1..=line.size {
      if is_span(line, start, length) and (length > limit or length == line.size) {
        result.has(Span { start, length, is_lifted: line[start] })
      }
    }
  }

  var spans = List<Span>()
  for start, is_lifted in line {
    if start > 0 and line[start - 1] == is_lifted { continue }
    length = length_to_edge(line, start)
    if length > limit or length == line.size { spans.push(Span { start, length, is_lifted }) }
  }

  spans
}

fn length_to_edge(line: [Bool], start: Size) -> Size {
  require start < line.size
  claim result > 0 and start + result <= line.size
  claim every i in start..start + result { line[i] == line[start] }
  claim start + result == line.size or line[start + result] != line[start]

  var end = start + 1
  while end < line.size and line[end] == line[start] { end += 1 }
  end - start
}

// Crossing `at` of a line that repeats forever in both directions.
pub spec fn looped(line: [Bool], at: Int) -> Bool {
  line.size > 0 and line[at.floor_mod(line.size)]
}

// Like `is_span`, in a line that repeats forever. The span may run on into the next repeat.
pub spec fn is_looped_span(line: [Bool], start: Int, length: Int) -> Bool {
  length > 0
    and (every i in start..start + length { looped(line, i) == looped(line, start) })
    and looped(line, start - 1) != looped(line, start)
    and looped(line, start + length) != looped(line, start)
}

pub spec fn is_never_bound(line: [Bool]) -> Bool {
  every i in 0..line.size { line[i] == line[0] }
}

// The spans of a line that repeats, as a warp thread's does, which are longer than `limit` or never
// bound. Each is listed once, in the repeat where it starts.
pub fn around_repeat(line: [Bool], limit: Count) -> List<Span> {
  require line.size > 0
  claim if is_never_bound(line) {
    result == [Span { start: 0, length: line.size, is_lifted: line[0] }]
  } else {
    every span in result {
      span.start < line.size
        and is_looped_span(line, span.start, span.length)
        and span.is_lifted == line[span.start]
        and limit < span.length < line.size
    }
  }

  claim every start in 0..line.size {
    every length: Size {
      if is_looped_span(line, start, length) and length > limit {
        result.has(Span { start, length, is_lifted: line[start] })
      }
    }
  }

  if line.all(is_lifted => is_lifted == line[0]) {
    return [Span { start: 0, length: line.size, is_lifted: line[0] }]
  }

  var spans = List<Span>()
  for start, is_lifted in line {
    if line[(start - 1).floor_mod(line.size)] == is_lifted { continue }
    length = looped_length(line, start)
    if length > limit { spans.push(Span { start, length, is_lifted }) }
  }

  spans
}

fn looped_length(line: [Bool], start: Size) -> Size {
  require start < line.size
  proved require looped(line, start - 1) != looped(line, start)
  claim is_looped_span(line, start, result) and result < line.size

  var end = start + 1
  while line[end.floor_mod(line.size)] == line[start] {
    invariant start < end < start + line.size

    end += 1
  }

  end - start
}

// If nothing is found, then no stretch that's longer than the limit goes unbound.
pub proof fn is_bound_between_edges(line: [Bool], limit: Count, from: Int) {
  require between_edges(line, limit) returns _, between_edges(line, limit).is_empty()
  require 0 <= from, from + limit < line.size
  claim any i in from..from + limit { line[i] != line[i + 1] }

  if from > 0 and line[from - 1] == line[from] {
    is_bound_between_edges(line, limit, from - 1)
  } else {
    prove is_span(line, from, length_to_edge(line, from))
  }
}

// The same for a line that repeats, wherever the stretch begins.
pub proof fn is_bound_around_repeat(line: [Bool], limit: Count, from: Int) {
  require line.size > 0
  require around_repeat(line, limit) returns _, around_repeat(line, limit).is_empty()
  claim any i in from..from + limit { looped(line, i) != looped(line, i + 1) }

  if line.find_where(is_lifted => is_lifted != looped(line, from)) is some(other) {
    is_bound_after(line, limit, from, 1 + (from - 1 - other).floor_mod(line.size))
  }
}

// Walks back from `from` to where its span starts, which is at most `back` crossings away.
proof fn is_bound_after(line: [Bool], limit: Count, from: Int, back: Int) {
  require line.size > 0, back > 0, looped(line, from - back) != looped(line, from)
  require around_repeat(line, limit) returns _, around_repeat(line, limit).is_empty()
  claim any i in from..from + limit { looped(line, i) != looped(line, i + 1) }
  decreases back

  if looped(line, from - 1) == looped(line, from) {
    is_bound_after(line, limit, from - 1, back - 1)
  } else {
    start = from.floor_mod(line.size)
    repeats_alike(line, from, -1)
    length = looped_length(line, start)
    prove length <= limit
    repeats_alike(line, from, length - 1)
    repeats_alike(line, from, length)
    prove looped(line, from + length - 1) != looped(line, from + length)
  }
}

proof fn repeats_alike(line: [Bool], from: Int, ahead: Int) {
  require line.size > 0
  claim looped(line, from + ahead) == looped(line, from.floor_mod(line.size) + ahead)
}
