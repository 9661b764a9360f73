// Finds long unbound spans along one line of crossings. A line says, for each crossing, whether the
// warp is lifted there. A thread is bound wherever that changes.
import ./loom { Count }

// A span that's as long as its line is never bound at all.
pub data Span { start: Size, length: Size, is_lifted: Bool }

// Whether `length` crossings from `start` are alike, with a binding or an edge on both sides.
pub spec fn is_span(line: [Bool], start: Int, length: Int) -> Bool {
  end = start + length
  0 <= start < end <= line.size
    and (every i in start..end { line[i] == line[start] })
    and (start == 0 or line[start - 1] != line[start])
    and (end == line.size or line[end] != line[start])
}

// The spans of a line that stops at both its edges, as a pass does, which are longer than `limit`
// or never bound.
pub fn between_edges(line: [Bool], limit: Count) -> List<Span> {
  claim every span in result {
    is_span(line, span.start, span.length)
      and span.is_lifted == line[span.start]
      and (span.length > limit or span.length == line.size)
  }

  claim every start in 0..line.size {
    every length in 1..=line.size {
      if is_span(line, start, length) and (length > limit or length == line.size) {
        result.has(Span { start, length, is_lifted: line[start] })
      }
    }
  }

  var spans = List<Span>()
  for start, is_lifted in line {
    if start > 0 and line[start - 1] == is_lifted { continue }
    length = length_to_edge(line, start)
    if length > limit or length == line.size { spans.push(Span { start, length, is_lifted }) }
  }

  spans
}

fn length_to_edge(line: [Bool], start: Size) -> Size {
  require start < line.size
  claim result > 0 and start + result <= line.size
  claim every i in start..start + result { line[i] == line[start] }
  claim start + result == line.size or line[start + result] != line[start]

  var end = start + 1
  while end < line.size and line[end] == line[start] { end += 1 }
  end - start
}

// Crossing `at` of a line that repeats forever in both directions.
pub spec fn looped(line: [Bool], at: Int) -> Bool {
  line.size > 0 and line[at.floor_mod(line.size)]
}

// Like `is_span`, in a line that repeats forever. The span may run on into the next repeat.
pub spec fn is_looped_span(line: [Bool], start: Int, length: Int) -> Bool {
  length > 0
    and (every i in start..start + length { looped(line, i) == looped(line, start) })
    and looped(line, start - 1) != looped(line, start)
    and looped(line, start + length) != looped(line, start)
}

pub spec fn is_never_bound(line: [Bool]) -> Bool {
  every i in 0..line.size { line[i] == line[0] }
}

// The spans of a line that repeats, as a warp thread's does, which are longer than `limit` or never
// bound. Each is listed once, in the repeat where it starts.
pub fn around_repeat(line: [Bool], limit: Count) -> List<Span> {
  require line.size > 0
  claim if is_never_bound(line) {
    result == [Span { start: 0, length: line.size, is_lifted: line[0] }]
  } else {
    every span in result {
      span.start < line.size
        and is_looped_span(line, span.start, span.length)
        and span.is_lifted == line[span.start]
        and limit < span.length < line.size
    }
  }

  claim every start in 0..line.size {
    every length: Size {
      if is_looped_span(line, start, length) and length > limit {
        result.has(Span { start, length, is_lifted: line[start] })
      }
    }
  }

  if line.all(is_lifted => is_lifted == line[0]) {
    return [Span { start: 0, length: line.size, is_lifted: line[0] }]
  }

  var spans = List<Span>()
  for start, is_lifted in line {
    if line[(start - 1).floor_mod(line.size)] == is_lifted { continue }
    length = looped_length(line, start)
    if length > limit { spans.push(Span { start, length, is_lifted }) }
  }

  spans
}

fn looped_length(line: [Bool], start: Size) -> Size {
  require start < line.size
  proved require looped(line, start - 1) != looped(line, start)
  claim is_looped_span(line, start, result) and result < line.size

  var end = start + 1
  while line[end.floor_mod(line.size)] == line[start] {
    invariant start < end < start + line.size
    invariant every i in start..end { looped(line, i) == line[start] }

    end += 1
  }

  end - start
}
