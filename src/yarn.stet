// Works out how much yarn a cloth takes. All the pieces of one strip are woven end to end on one
// warp, so its loom waste is paid once. Lengths are rounded up to whole centimeters.
import ./loom { Cloth, Count, Piece, Strip, YarnId }

// What a cloth takes of one yarn. `threads` and `passes` are counted over all its pieces.
pub data Need { threads: Int, passes: Int, warp_cm: Int, weft_cm: Int }

pub fn need(cloth: Cloth, yarn: YarnId) -> Need {
  claim result.threads == cloth.pieces.sum(piece => threads_of(piece.strip, yarn))
  claim result.passes == cloth.pieces.sum(piece => passes_of(piece, cloth.length, yarn))

  // The weaver never runs short of warp, even after the loom has taken its waste.
  claim (result.warp_cm - waste_of(cloth, yarn)) * cloth.passes_per_cm * 100
    >= result.threads * cloth.length * (100 + cloth.take_up)

  // Nor of weft, which crosses the whole width of its piece on each pass.
  spec crossings =
    cloth.pieces.sum(piece => passes_of(piece, cloth.length, yarn) * piece.strip.threads.size)
  claim result.weft_cm * cloth.threads_per_cm * 100 >= crossings * (100 + cloth.take_up)

  // Rounding adds less than a centimeter to each thread of a piece, and to the weft as a whole.
  claim (result.warp_cm - waste_of(cloth, yarn) - result.threads) * cloth.passes_per_cm * 100
    <= result.threads * cloth.length * (100 + cloth.take_up)
  claim (result.weft_cm - 1) * cloth.threads_per_cm * 100 < crossings * (100 + cloth.take_up)

  // The warp to buy is just what the weavers are told to wind.
  claim result.warp_cm
      == cloth.strips().sum(strip => threads_of(strip, yarn) * wound_cm(cloth, strip)) by {
    warps_add_up(cloth, cloth.strips(), yarn)
  }

  var threads = 0, passes = 0, crossed = 0
  for piece in cloth.pieces {
    piece_passes = count_passes(piece, cloth.length, yarn)
    threads += count_threads(piece.strip, yarn)
    passes += piece_passes
    crossed += piece_passes * piece.strip.threads.size
  }

  waste = cloth.strips().sum(strip => count_threads(strip, yarn)) * cloth.loom_waste
  Need {
    threads,
    passes,
    warp_cm: threads * piece_warp_cm(cloth) + waste,
    weft_cm: with_take_up(cloth, crossed, cloth.threads_per_cm),
  }
}

// How long each thread of a strip's warp has to be wound.
pub fn warp_to_wind(cloth: Cloth, strip: Frozen<Strip>) -> Int {
  proved require cloth.pieces.any(piece => piece.strip == strip)
  claim result == wound_cm(cloth, strip)

  // After the loom's waste, it's enough for all the strip's pieces, with under a centimeter to
  // spare for each.
  spec pieces = pieces_of(cloth, strip)
  spec needed = pieces * cloth.length * (100 + cloth.take_up)
  claim (result - cloth.loom_waste) * cloth.passes_per_cm * 100 >= needed
  claim (result - cloth.loom_waste - pieces) * cloth.passes_per_cm * 100 < needed

  pieces = cloth.pieces.count(piece => piece.strip.name == strip.name)
  pieces * piece_warp_cm(cloth) + cloth.loom_waste
}

spec fn wound_cm(cloth: Cloth, strip: Frozen<Strip>) -> Int {
  piece_cm = (cloth.length * (100 + cloth.take_up)).ceil_div(100 * cloth.passes_per_cm)
  pieces_of(cloth, strip) * piece_cm + cloth.loom_waste
}

spec fn pieces_of(cloth: Cloth, strip: Frozen<Strip>) -> Int {
  cloth.pieces.count(piece => piece.strip == strip)
}

spec fn threads_of(strip: Strip, yarn: YarnId) -> Int {
  strip.threads.count(thread => thread.yarn == yarn)
}

spec fn passes_of(piece: Piece, length: Count, yarn: YarnId) -> Int {
  range_list(0, length)
    .count(row => piece.strip.weft[(row + piece.offset).floor_mod(piece.strip.weft.size)] == yarn)
}

spec fn waste_of(cloth: Cloth, yarn: YarnId) -> Int {
  cloth.strips().sum(strip => threads_of(strip, yarn)) * cloth.loom_waste
}

fn count_threads(strip: Strip, yarn: YarnId) -> Int {
  strip.threads.count(thread => thread.yarn == yarn)
}

fn count_passes(piece: Piece, length: Count, yarn: YarnId) -> Int {
  claim result == passes_of(piece, length, yarn)

  var count = 0
  for row in 0..length {
    if piece.weft_yarn(row) == yarn { count += 1 }
  }

  count
}

// The length of warp that one piece uses up.
fn piece_warp_cm(cloth: Cloth) -> Int { with_take_up(cloth, cloth.length, cloth.passes_per_cm) }

// The length of a yarn that makes this many crossings.
fn with_take_up(cloth: Cloth, crossings: Int, per_cm: Count) -> Int {
  claim (result - 1) * per_cm * 100 < crossings * (100 + cloth.take_up) <= result * per_cm * 100

  crossings.mul_div(100 + cloth.take_up, 100 * per_cm, :ceiling)
    else panic("even twice the crossings of the largest cloth fit in an Int")
}

// Counting a yarn's threads strip by strip comes to the same as counting them piece by piece.
proof fn threads_add_up(pieces: [Piece], strips: [Frozen<Strip>], yarn: YarnId) {
  require strips.all_distinct(strip => strip), every piece in pieces { strips.has(piece.strip) }
  claim strips.sum(strip => threads_of(strip, yarn) * pieces.count(piece => piece.strip == strip))
    == pieces.sum(piece => threads_of(piece.strip, yarn))
  decreases pieces.size

  if pieces.last() is some(last) and strips.find(last.strip) is some(at) {
    earlier = pieces[..pieces.size - 1]
    threads_add_up(earlier, strips, yarn)
    sum_differs_at(
      strips,
      at,
      strip => threads_of(strip, yarn) * pieces.count(piece => piece.strip == strip),
      strip => threads_of(strip, yarn) * earlier.count(piece => piece.strip == strip),
    )
  }
}

proof fn warps_add_up(cloth: Cloth, strips: [Frozen<Strip>], yarn: YarnId) {
  require strips.all_distinct(strip => strip),
    every piece in cloth.pieces { strips.has(piece.strip) }

  spec piece_cm = (cloth.length * (100 + cloth.take_up)).ceil_div(100 * cloth.passes_per_cm)
  claim strips.sum(strip => threads_of(strip, yarn) * wound_cm(cloth, strip))
    == cloth.pieces.sum(piece => threads_of(piece.strip, yarn)) * piece_cm
      + strips.sum(strip => threads_of(strip, yarn)) * cloth.loom_waste

  threads_add_up(cloth.pieces, strips, yarn)
  sum_in_parts(
    strips,
    strip => threads_of(strip, yarn) * wound_cm(cloth, strip),
    strip => threads_of(strip, yarn) * pieces_of(cloth, strip),
    piece_cm,
    strip => threads_of(strip, yarn),
    cloth.loom_waste,
  )
}

proof fn sum_in_parts<T: Exact>(
  items: [T],
  whole: fn(T) -> Int,
  first: fn(T) -> Int,
  first_factor: Int,
  second: fn(T) -> Int,
  second_factor: Int,
) {
  require every item in items {
    whole(item) == first(item) * first_factor + second(item) * second_factor
  }

  claim items.sum(whole) == items.sum(first) * first_factor + items.sum(second) * second_factor
  decreases items.size

  if items.size > 0 {
    sum_in_parts(items[..items.size - 1], whole, first, first_factor, second, second_factor)
  }
}
