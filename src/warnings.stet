// Finds the loose spans of a strip. All the threads of a frame rise together, and equal lifts make
// equal passes, so there's at most one warning for each frame and one for each lift.
import ./loom { Frame, Lift, Piece, Strip }
import ./spans { Span }

// A warp span is measured along the strip's lifts, and a weft span across its threads.
pub type Place = warp(Frame) | weft(Lift)

pub data Warning { place: Place, spans: List<Span> }

pub fn loose_spans(strip: Strip, place: Place) -> List<Span> {
  match place {
    :warp(frame) => spans.around_repeat(warp_line(strip, frame), strip.longest_span)
    :weft(lift) => spans.between_edges(weft_line(strip, lift), strip.longest_span)
  }
}

fn warp_line(strip: Strip, frame: Frame) -> List<Bool> { strip.lifts.map(lift => lift.has(frame)) }

fn weft_line(strip: Strip, lift: Lift) -> List<Bool> {
  strip.threads.map(thread => lift.has(thread.frame))
}

// Every frame and every lift that the strip uses, once each.
fn places(strip: Strip) -> List<Place> {
  claim every thread in strip.threads { result.has(:warp(thread.frame)) }
  claim every lift in strip.lifts { result.has(:weft(lift)) }
  claim every place in result {
    match place {
      :warp(frame) => strip.threads.any(thread => thread.frame == frame)
      :weft(lift) => strip.lifts.has(lift)
    }
  }

  frames = Set.of(strip.threads.map(thread => thread.frame)).keys().sorted()
  lifts = Set.of(strip.lifts).keys()
  frames.map(frame => Place.warp(frame)) + lifts.map(lift => Place.weft(lift))
}

pub fn find(strip: Strip) -> List<Warning> {
  claim every warning in result {
    places(strip).has(warning.place)
      and warning.spans == loose_spans(strip, warning.place)
      and warning.spans.size > 0
  }

  claim every place in places(strip) {
    loose_spans(strip, place).is_empty() or result.any(warning => warning.place == place)
  }

  var warnings = List<Warning>()
  for place in places(strip) {
    found = loose_spans(strip, place)
    if not found.is_empty() { warnings.push(Warning { place, spans: found }) }
  }

  warnings
}

// In a strip with no warnings, no warp thread stays up or down for more passes than the limit,
// whatever the piece's offset, and however far along it you look.
pub proof fn warp_is_bound(piece: Piece, column: Size, from: Size) {
  require column < piece.strip.threads.size, from + piece.strip.longest_span <= loom.max_count
  require find(piece.strip) returns _, find(piece.strip).is_empty()
  claim any row in from..from + piece.strip.longest_span {
    is_lifted(piece, row, column) != is_lifted(piece, row + 1, column)
  }

  line = warp_line(piece.strip, piece.strip.threads[column].frame)
  spans.is_bound_around_repeat(line, piece.strip.longest_span, from + piece.offset)
  prove every row in 0..=loom.max_count {
    is_lifted(piece, row, column) == spans.looped(line, row + piece.offset)
  }
}

// Nor does any pass go over or under more threads than the limit.
pub proof fn weft_is_bound(piece: Piece, row: Size, from: Size) {
  require from + piece.strip.longest_span < piece.strip.threads.size
  require find(piece.strip) returns _, find(piece.strip).is_empty()
  claim any column in from..from + piece.strip.longest_span {
    is_lifted(piece, row, column) != is_lifted(piece, row, column + 1)
  }

  line = weft_line(piece.strip, piece.pass(row).lift)
  spans.is_bound_between_edges(line, piece.strip.longest_span, from)
}

spec fn is_lifted(piece: Piece, row: Size, column: Size) -> Bool {
  piece.strip.threads.get(column) is some(thread) and piece.pass(row).lift.has(thread.frame)
}
