// Works out how much yarn an order takes.
import ./loom { Cloth, Count, Piece, Strip, YarnId }
import ./warps { all_warps_least, warps_of, all_warps_wound }

// What an order takes of one yarn. `threads` and `passes` are counted over all its pieces.
pub data Need { threads: i128, passes: i128, warp_cm: i128, weft_cm: i128 }

// `totals` are the same for every yarn, so they're worked out just once.
pub fn need(cloth: Cloth, yarn: YarnId, totals: [warps.Total]) -> Need {
  proved require warps.are_totals_of(cloth, totals)

  spec copies = cloth.copies()
  claim result.threads == copies * cloth.pieces.sum(piece => threads_of(piece.strip, yarn))
  claim result.passes == copies * cloth.pieces.sum(piece => passes_of(piece, cloth.length, yarn))

  // The weaver never runs short of warp, even after the loom has taken its waste.
  claim (result.warp_cm - waste_of(cloth, yarn)) * cloth.passes_per_cm * 100
    >= result.threads * cloth.length * (100 + cloth.take_up)

  // Nor of weft, which crosses the whole width of its piece on each pass.
  spec crossings = copies
    * cloth.pieces.sum(piece => passes_of(piece, cloth.length, yarn) * piece.strip.threads.size)
  claim result.weft_cm * cloth.threads_per_cm * 100 >= crossings * (100 + cloth.take_up)

  // Rounding adds less than a centimeter to each thread of a piece, and to each cloth's weft. A
  // mill adds less than a turn to each thread of a warp.
  spec to_spare = result.threads + wound_threads(cloth, yarn) * (cloth.turn_cm() - 1)
  claim (result.warp_cm - waste_of(cloth, yarn) - to_spare) * cloth.passes_per_cm * 100
    <= result.threads * cloth.length * (100 + cloth.take_up)
  claim (result.weft_cm - copies) * cloth.threads_per_cm * 100 < crossings * (100 + cloth.take_up)

  // The warp to buy is just what the weavers are told to wind.
  claim result.warp_cm
    == cloth.strips().sum(strip => threads_of(strip, yarn) * all_warps_wound(cloth, strip))

  var threads = 0, passes = 0, crossed = 0
  for piece in cloth.pieces {
    piece_passes = count_passes(piece, cloth.length, yarn)
    threads += count_threads(piece.strip, yarn)
    passes += piece_passes
    crossed += piece_passes * piece.strip.threads.size
  }

  prove threads == cloth.pieces.sum(piece => threads_of(piece.strip, yarn))
  proof warp_is_just_enough(cloth, yarn, cloth.copies() * threads)
  copies: i128 = cloth.copies()
  Need {
    threads: copies * threads,
    passes: copies * passes,
    warp_cm: warp_cm(cloth, yarn, totals),
    weft_cm: copies * cloth.with_take_up(crossed, cloth.threads_per_cm),
  }
}

spec fn threads_of(strip: Strip, yarn: YarnId) -> Int {
  strip.threads.count(thread => thread.yarn == yarn)
}

spec fn passes_of(piece: Piece, length: Count, yarn: YarnId) -> Int {
  range_list(0, length)
    .count(row => piece.strip.weft[(row + piece.offset).floor_mod(piece.strip.weft.size)] == yarn)
}

spec fn waste_of(cloth: Cloth, yarn: YarnId) -> Int {
  wound_threads(cloth, yarn) * cloth.loom_waste
}

// A yarn's threads on all the warps.
spec fn wound_threads(cloth: Cloth, yarn: YarnId) -> Int {
  cloth.strips().sum(strip => threads_of(strip, yarn) * warps_of(cloth, strip))
}

// Each of a strip's threads is wound once for each of its warps.
fn warp_cm(cloth: Cloth, yarn: YarnId, totals: [warps.Total]) -> i128 {
  proved require warps.are_totals_of(cloth, totals)
  claim result
    == cloth.strips().sum(strip => threads_of(strip, yarn) * all_warps_wound(cloth, strip))

  var cm: i128 = 0
  for total in totals { cm += count_threads(total.strip, yarn) * total.all_warps_cm }

  cm
}

fn count_threads(strip: Strip, yarn: YarnId) -> Int {
  strip.threads.count(thread => thread.yarn == yarn)
}

fn count_passes(piece: Piece, length: Count, yarn: YarnId) -> Int {
  claim result == passes_of(piece, length, yarn)

  var count = 0
  for row in 0..length {
    if piece.weft_yarn(row) == yarn { count += 1 }
  }

  count
}

// Counting a yarn's threads strip by strip comes to the same as counting them piece by piece.
proof fn threads_add_up(pieces: [Piece], strips: [Frozen<Strip>], yarn: YarnId) {
  require strips.all_distinct(strip => strip), every piece in pieces { strips.has(piece.strip) }
  claim strips.sum(strip => threads_of(strip, yarn) * pieces.count(piece => piece.strip == strip))
    == pieces.sum(piece => threads_of(piece.strip, yarn))
  decreases pieces.size

  if pieces.last() is some(last) and strips.find(last.strip) is some(at) {
    earlier = pieces[..pieces.size - 1]
    threads_add_up(earlier, strips, yarn)
    sum_differs_at(
      strips,
      at,
      strip => threads_of(strip, yarn) * pieces.count(piece => piece.strip == strip),
      strip => threads_of(strip, yarn) * earlier.count(piece => piece.strip == strip),
    )
  }
}

proof fn warp_is_just_enough(cloth: Cloth, yarn: YarnId, threads: Int) {
  require threads == cloth.copies() * cloth.pieces.sum(piece => threads_of(piece.strip, yarn))

  spec woven = cloth.strips().sum(strip => threads_of(strip, yarn) * all_warps_wound(cloth, strip))
    - waste_of(cloth, yarn)
  spec to_spare = threads + wound_threads(cloth, yarn) * (cloth.turn_cm() - 1)
  spec needed = threads * cloth.length * (100 + cloth.take_up)
  claim woven * cloth.passes_per_cm * 100 >= needed
  claim (woven - to_spare) * cloth.passes_per_cm * 100 <= needed

  warps_add_up(cloth, cloth.strips(), yarn)
  piece_cm = warps.piece_length(cloth)
  prove threads >= 0
  prove woven >= threads * piece_cm and woven - to_spare <= threads * (piece_cm - 1)

  // A piece's length was rounded up, so a centimeter less would be too short.
  prove threads * (piece_cm - 1) * cloth.passes_per_cm * 100 <= needed
}

// A yarn's warp is what its pieces and the loom waste take, and under a turn more for each thread.
proof fn warps_add_up(cloth: Cloth, strips: [Frozen<Strip>], yarn: YarnId) {
  require strips.all_distinct(strip => strip),
    every piece in cloth.pieces { strips.has(piece.strip) },
    every strip in strips { cloth.pieces.any(piece => piece.strip == strip) }

  spec piece_cm = warps.piece_length(cloth)
  spec wound = strips.sum(strip => threads_of(strip, yarn) * warps_of(cloth, strip))
  spec least = cloth.copies() * cloth.pieces.sum(piece => threads_of(piece.strip, yarn)) * piece_cm
    + wound * cloth.loom_waste
  claim least
    <= strips.sum(strip => threads_of(strip, yarn) * all_warps_wound(cloth, strip))
    <= least + wound * (cloth.turn_cm() - 1)

  threads_add_up(cloth.pieces, strips, yarn)
  warps.sum_in_parts(
    strips,
    strip => threads_of(strip, yarn) * all_warps_least(cloth, strip),
    strip => threads_of(strip, yarn) * cloth.pieces.count(piece => piece.strip == strip),
    cloth.copies() * piece_cm,
    strip => threads_of(strip, yarn) * warps_of(cloth, strip),
    cloth.loom_waste,
  )
  extras_add_up(cloth, strips, yarn)
}

proof fn extras_add_up(cloth: Cloth, strips: [Frozen<Strip>], yarn: YarnId) {
  require every strip in strips { cloth.pieces.any(piece => piece.strip == strip) }

  spec extra = strips.sum(strip => threads_of(strip, yarn) * all_warps_wound(cloth, strip))
    - strips.sum(strip => threads_of(strip, yarn) * all_warps_least(cloth, strip))
  spec wound = strips.sum(strip => threads_of(strip, yarn) * warps_of(cloth, strip))
  claim 0 <= extra <= wound * (cloth.turn_cm() - 1)

  decreases strips.size

  if strips.last() is some(last) {
    extras_add_up(cloth, strips[..strips.size - 1], yarn)
    warps.mill_adds_under_a_turn_to_each(cloth, last)
  }
}
