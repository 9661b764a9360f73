// Finds the loose spans of a strip. All the threads of a frame rise together, and equal lifts make
// equal passes, so there's at most one warning for each frame and one for each lift.
import ./loom { Frame, Lift, Piece, Strip }
import ./spans { Span }

// A warp span is measured along the strip's lifts, and a weft span across its threads.
pub type Place = warp(Frame) | weft(Lift)

pub data Warning { place: Place, spans: List<Span> }

pub type Side = face | back

// The side of the cloth on which a span's loose thread lies.
pub fn Place.side(self, span: Span) -> Side {
  match self {
    :warp(_) => if span.is_lifted { :face } else { :back }
    :weft(_) => if span.is_lifted { :back } else { :face }
  }
}

// How many crossings this place's line has: one for each lift, or one for each thread.
pub fn Place.line_size(self, strip: Strip) -> Size {
  match self {
    :warp(_) => strip.lifts.size
    :weft(_) => strip.threads.size
  }
}

// Whether a span takes up its whole line, so that nothing binds its thread.
pub fn Place.is_never_bound(self, strip: Strip, span: Span) -> Bool {
  span.length == @line_size(strip)
}

pub fn loose_spans(strip: Strip, place: Place) -> List<Span> {
  match place {
    :warp(frame) => spans.around_repeat(warp_line(strip, frame), strip.longest_span)
    :weft(lift) => spans.between_edges(weft_line(strip, lift), strip.longest_span)
  }
}

fn warp_line(strip: Strip, frame: Frame) -> List<Bool> {
  claim result.size == strip.lifts.size
  claim every at, lift in strip.lifts { result[at] == lift.has(frame) }

  strip.lifts.map(lift => lift.has(frame))
}

fn weft_line(strip: Strip, lift: Lift) -> List<Bool> {
  claim result.size == strip.threads.size
  claim every column, thread in strip.threads { result[column] == lift.has(thread.frame) }

  strip.threads.map(thread => lift.has(thread.frame))
}

// Every frame and every lift that the strip uses, once each.
fn places(strip: Strip) -> List<Place> {
  claim every thread in strip.threads { result.has(:warp(thread.frame)) }
  claim every lift in strip.lifts { result.has(:weft(lift)) }
  claim every place in result {
    match place {
      :warp(frame) => strip.threads.any(thread => thread.frame == frame)
      :weft(lift) => strip.lifts.has(lift)
    }
  }

  claim result.all_distinct(place => place)

  frames = Set.of(strip.threads.map(thread => thread.frame)).keys().sorted()
  lifts = Set.of(strip.lifts).keys()
  frames.map(frame => Place.warp(frame)) + lifts.map(lift => Place.weft(lift))
}

pub fn find(strip: Strip) -> List<Warning> {
  claim every warning in result {
    places(strip).has(warning.place)
      and warning.spans == loose_spans(strip, warning.place)
      and warning.spans.size > 0
  }

  claim every place in places(strip) {
    loose_spans(strip, place).is_empty() or result.any(warning => warning.place == place)
  }

  // Nothing is listed twice.
  claim result.all_distinct(warning => warning.place)
  claim every warning in result { spans.is_in_order(warning.spans) }

  var warnings = List<Warning>()
  for done, place in places(strip) {
    invariant every warning in warnings { places(strip)[..done].has(warning.place) }

    found = loose_spans(strip, place)
    if not found.is_empty() { warnings.push(Warning { place, spans: found }) }
  }

  warnings
}

// The same warp spans, counted from the start of a piece and not from that of its strip's lifts.
pub fn in_piece(piece: Piece, listed: [Span]) -> List<Span> {
  spec repeat = piece.strip.lifts.size
  claim result.size == listed.size
  claim every span in listed { result.any(moved => is_moved(piece, span, moved)) }
  claim every moved in result { listed.any(span => is_moved(piece, span, moved)) }
  claim every moved in result { moved.start < repeat }
  claim every at in 1..result.size { result[at - 1].start <= result[at].start }

  listed
    .map(span => Span {
      ..span,
      start: (span.start - piece.offset).floor_mod(piece.strip.lifts.size),
    })
    .sorted_by(span => span.start)
}

// Whether `moved` begins on a pass of the piece that has the lift on which `span` begins.
spec fn is_moved(piece: Piece, span: Span, moved: Span) -> Bool {
  (moved.start + piece.offset - span.start).floor_mod(piece.strip.lifts.size) == 0
    and moved.length == span.length
    and moved.is_lifted == span.is_lifted
}

// If a warp thread stays on one side for more passes than the limit, at any offset and anywhere
// along a piece, then a warning for its frame has a span that covers them and names that side.
pub proof fn long_warp_span_is_warned(piece: Piece, column: Size, from: Size, length: Size) {
  require find(piece.strip) returns _, column < piece.strip.threads.size
  require length > piece.strip.longest_span, from + length - 1 <= loom.max_count

  spec side = warp_side(piece, from, column)

  require every row in from..from + length { warp_side(piece, row, column) == side }

  claim any warning in find(piece.strip) {
    warning.place == :warp(piece.strip.threads[column].frame) and any span in warning.spans {
      warning.place.side(span) == side
        and spans.covers(span, piece.strip.lifts.size, from + piece.offset, length)
    }
  }

  line = warp_line(piece.strip, piece.strip.threads[column].frame)
  start = from + piece.offset
  prove every at in start..start + length {
    spans.looped(line, at) == spans.looped(line, start)
  } by {
    prove warp_side(piece, at - piece.offset, column) == side
  }

  spans.is_found_around_repeat(line, piece.strip.longest_span, start, length)
}

// A warp thread that never changes sides is warned of, however few the lifts are.
pub proof fn unbound_warp_is_warned(strip: Strip, thread: loom.Thread, side: Side) {
  require find(strip) returns _, strip.threads.has(thread)
  require every lift in strip.lifts { lift.has(thread.frame) == (side == :face) }
  claim any warning in find(strip) {
    warning.place == :warp(thread.frame) and any span in warning.spans {
      warning.place.side(span) == side and span.length == strip.lifts.size
    }
  }

  prove spans.is_never_bound(warp_line(strip, thread.frame))
  prove loose_spans(strip, :warp(thread.frame))[0].length == strip.lifts.size
}

// The same for a pass that stays on one side for more threads than the limit, or for all of them.
pub proof fn long_weft_span_is_warned(piece: Piece, row: Size, from: Size, length: Size) {
  require find(piece.strip) returns _, from + length <= piece.strip.threads.size
  require length > piece.strip.longest_span or length == piece.strip.threads.size

  spec side = weft_side(piece, row, from)

  require every column in from..from + length { weft_side(piece, row, column) == side }

  claim any warning in find(piece.strip) {
    warning.place == :weft(piece.pass(row).lift) and any span in warning.spans {
      warning.place.side(span) == side
        and span.start <= from
        and from + length <= span.start + span.length
    }
  }

  line = weft_line(piece.strip, piece.pass(row).lift)
  spans.is_found_between_edges(line, piece.strip.longest_span, from, length)
}

// A warned warp span is in the pattern. Wherever it comes round in a piece, each thread of its
// frame lies on the side that's named, and is on the other side just before it and just after.
pub proof fn warned_warp_span_is_woven(piece: Piece, warning: Warning, span: Span, frame: Frame) {
  require find(piece.strip) returns _, find(piece.strip).has(warning), warning.spans.has(span)
  require warning.place == :warp(frame)

  spec repeat = piece.strip.lifts.size
  claim piece.strip.threads.any(thread => thread.frame == frame)
  claim span.start < repeat and 0 < span.length <= repeat
  claim span.length > piece.strip.longest_span or span.length == repeat
  claim every column, thread in piece.strip.threads {
    every row in 0..loom.max_count {
      at = (row + piece.offset - span.start).floor_mod(repeat)
      if thread.frame == frame and (at <= span.length or at == repeat - 1) {
        (warp_side(piece, row, column) == warning.place.side(span)) == (at < span.length)
      }
    }
  }

  line = warp_line(piece.strip, frame)
  prove every row in 0..loom.max_count {
    at = (row + piece.offset - span.start).floor_mod(repeat)
    if at <= span.length or at == repeat - 1 {
      (spans.looped(line, row + piece.offset) == span.is_lifted) == (at < span.length)
    }
  } by {
    spans.comes_round(line, piece.strip.longest_span, span, row + piece.offset)
  }
}

// So is a warned weft span, on every pass that has its lift.
pub proof fn warned_weft_span_is_woven(piece: Piece, warning: Warning, span: Span, lift: Lift) {
  require find(piece.strip) returns _, find(piece.strip).has(warning), warning.spans.has(span)
  require warning.place == :weft(lift)

  spec width = piece.strip.threads.size
  spec end = span.start + span.length
  claim piece.strip.lifts.has(lift)
  claim span.start < end <= width
  claim span.length > piece.strip.longest_span or span.length == width
  claim every row in 0..loom.max_count {
    every column in 0..width {
      if piece.pass(row).lift == lift and span.start - 1 <= column <= end {
        (weft_side(piece, row, column) == warning.place.side(span)) == (span.start <= column < end)
      }
    }
  }
}

// The passes that are given for a mark are just where that piece's threads are loose. They lie on
// the side that's named for all of those passes, and on the other side just before and just after.
pub proof fn span_in_piece_is_woven(
  piece: Piece,
  warning: Warning,
  frame: Frame,
  listed: [Span],
  moved: Span,
) {
  require find(piece.strip) returns _, find(piece.strip).has(warning), warning.place == :warp(frame)
  require every span in listed {
    warning.spans.has(span) and span.length < piece.strip.lifts.size
  }

  require in_piece(piece, listed) returns _, in_piece(piece, listed).has(moved)

  spec end = moved.start + moved.length
  claim every column, thread in piece.strip.threads {
    every row in 0..loom.max_count {
      if thread.frame == frame and moved.start - 1 <= row <= end {
        (warp_side(piece, row, column) == warning.place.side(moved)) == (moved.start <= row < end)
      }
    }
  }

  if listed.first_where(span => is_moved(piece, span, moved)) is some(span) {
    warned_warp_span_is_woven(piece, warning, span, frame)
  }
}

// The thread on the face is the one that the picture shows, and the other is on the back.
pub proof fn the_face_shows(piece: Piece, row: Size, column: Size) {
  require column < piece.strip.threads.size

  spec thread = piece.strip.threads[column]
  spec pass = piece.pass(row)
  claim if warp_side(piece, row, column) == :face { pass.top_yarn(thread) == thread.yarn }
  claim if weft_side(piece, row, column) == :face { pass.top_yarn(thread) == pass.yarn }
  claim warp_side(piece, row, column) != weft_side(piece, row, column)
}

spec fn is_lifted(piece: Piece, row: Size, column: Size) -> Bool {
  piece.strip.threads.get(column) is some(thread) and piece.pass(row).lift.has(thread.frame)
}

spec fn warp_side(piece: Piece, row: Size, column: Size) -> Side {
  if is_lifted(piece, row, column) { :face } else { :back }
}

spec fn weft_side(piece: Piece, row: Size, column: Size) -> Side {
  if is_lifted(piece, row, column) { :back } else { :face }
}
