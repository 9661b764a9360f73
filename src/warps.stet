// Plans the warps for an order. A strip's pieces, from all the copies, are woven end to end on the
// fewest warps that fit, and each warp pays one loom waste. On a mill, each is then rounded up to
// whole turns, and it's that length which has to fit.
//
// Every length is that of one thread, in cm, and its name says whether it measures one warp or all
// of a strip's warps. For claims, `least` is what the pieces and the loom waste take, and `wound`
// is that in whole turns. The code works out the wound lengths in `one_warp_cm` and `all_warps_cm`.
import ./loom { Cloth, Offset, Strip }
import ./sharing { Batch, Lot, carried, marked, pieces_in }

// How many pieces of a strip the whole order needs.
pub spec fn pieces_of(cloth: Cloth, strip: Frozen<Strip>) -> Int {
  cloth.copies() * cloth.pieces.count(piece => piece.strip == strip)
}

// How many of those have one mark.
spec fn pieces_at(cloth: Cloth, strip: Frozen<Strip>, offset: Offset) -> Int {
  cloth.copies() * cloth.pieces.count(piece => piece.strip == strip and piece.offset == offset)
}

// The length of a warp that carries this many pieces.
pub spec fn one_warp_wound(cloth: Cloth, pieces: Int) -> Int {
  one_warp_least(cloth, pieces).ceil_div(cloth.turn_cm()) * cloth.turn_cm()
}

// The part of it that the pieces and the loom waste take.
pub spec fn one_warp_least(cloth: Cloth, pieces: Int) -> Int {
  pieces * piece_length(cloth) + cloth.loom_waste
}

pub spec fn piece_length(cloth: Cloth) -> Int {
  (cloth.length * (100 + cloth.take_up)).ceil_div(100 * cloth.passes_per_cm)
}

// The length of all of a strip's warps together. The pieces that don't share out evenly go one each
// on the longer warps.
pub spec fn all_warps_wound(cloth: Cloth, strip: Frozen<Strip>) -> Int {
  warps = max(1, warps_of(cloth, strip))
  fewest = pieces_of(cloth, strip) / warps
  longer = pieces_of(cloth, strip) % warps
  longer * one_warp_wound(cloth, fewest + 1) + (warps - longer) * one_warp_wound(cloth, fewest)
}

pub spec fn warps_of(cloth: Cloth, strip: Frozen<Strip>) -> Int {
  warps_for(cloth, pieces_of(cloth, strip))
}

spec fn warps_for(cloth: Cloth, pieces: Int) -> Int {
  longest = cloth.longest_warp() else return 1
  pieces.ceil_div(max(1, most_pieces(cloth, longest)))
}

// How many pieces there's room for in the whole turns of a warp that's at most `longest`.
spec fn most_pieces(cloth: Cloth, longest: Int) -> Int {
  (longest / cloth.turn_cm() * cloth.turn_cm() - cloth.loom_waste) / piece_length(cloth)
}

// Whether the longest warp has room for one piece and its waste.
pub fn piece_fits(cloth: Cloth) -> Bool {
  claim result
    == (cloth.longest_warp() is none
      or cloth.longest_warp() is some(longest) and one_warp_wound(cloth, 1) <= longest)

  longest = cloth.longest_warp() else return true
  one_warp_cm(cloth, 1) <= longest
}

// A batch of warps as the weavers are told of it. A strip's warps are numbered from 1, and
// `turns` is none if there's no mill.
pub data Winding { batch: Batch, first_number: Int, one_warp_cm: i128, turns: i128? }

// The warps to wind for a strip. ORDER and the instructions both list these.
pub fn windings(cloth: Cloth, strip: Frozen<Strip>) -> List<Winding> {
  require piece_fits(cloth)
  proved require cloth.pieces.any(piece => piece.strip == strip)

  spec batches = plan(cloth, strip)
  claim result.size == batches.size and every at, batch in batches {
    result[at] == wind(cloth, batch, 1 + batches[..at].sum(earlier => earlier.warps))
  }

  var all = List<Winding>(), next_number = 1
  for batch in plan(cloth, strip) {
    all.push(wind(cloth, batch, next_number))
    next_number += batch.warps
  }

  all
}

fn wind(cloth: Cloth, batch: Batch, first_number: Int) -> Winding {
  spec pieces = pieces_in(batch.lots)
  claim result.batch == batch and result.first_number == first_number
  claim result.one_warp_cm == one_warp_wound(cloth, pieces)

  // On a mill, it's the fewest whole turns that hold its pieces and the loom's waste.
  claim if cloth.mill_turn is some(turn) {
    result.one_warp_cm % turn == 0
      and result.one_warp_cm - turn < one_warp_least(cloth, pieces) <= result.one_warp_cm
  }

  claim (result.turns is none) == (cloth.mill_turn is none)
  claim if result.turns is some(count) and cloth.mill_turn is some(turn) {
    count * turn == one_warp_wound(cloth, pieces)
  }

  // After the loom's waste, it's enough for all its pieces. What's to spare is under a centimeter
  // for each, and on a mill, part of a turn.
  spec needed = pieces * cloth.length * (100 + cloth.take_up)
  spec to_spare = pieces + cloth.turn_cm() - 1
  claim (result.one_warp_cm - cloth.loom_waste) * cloth.passes_per_cm * 100 >= needed
  claim pieces == 0
      or (result.one_warp_cm - cloth.loom_waste - to_spare) * cloth.passes_per_cm * 100
        < needed by {
    prove result.one_warp_cm - cloth.loom_waste - to_spare <= pieces * (piece_length(cloth) - 1)
    prove pieces == 0 or pieces * (piece_length(cloth) - 1) * cloth.passes_per_cm * 100 < needed
  }

  cm = one_warp_cm(cloth, batch.lots.sum(lot => lot.pieces))
  Winding { batch, first_number, one_warp_cm: cm, turns: cloth.mill_turn.map(turn => cm / turn) }
}

// How a strip's pieces are shared among its warps, in the order that those are numbered.
fn plan(cloth: Cloth, strip: Frozen<Strip>) -> List<Batch> {
  require piece_fits(cloth)
  proved require cloth.pieces.any(piece => piece.strip == strip)

  // They carry exactly the pieces that the order needs, mark by mark.
  claim every offset: Offset { carried(result, offset) == pieces_at(cloth, strip, offset) }

  // None is too long.
  claim if cloth.longest_warp() is some(longest) {
    every batch in result { one_warp_wound(cloth, pieces_in(batch.lots)) <= longest }
  } by {
    prove every batch in result {
      if cloth.longest_warp() is some(longest) {
        one_warp_wound(cloth, pieces_in(batch.lots)) <= longest
      }
    } by {
      share_fits(cloth, pieces_of(cloth, strip), pieces_in(batch.lots))
    }
  }

  // With a warp fewer, there'd be none, or the fullest would be too long.
  spec fewer = result.sum(batch => batch.warps) - 1
  claim fewer == 0
      or fewer > 0
        and cloth.longest_warp() is some(longest)
        and one_warp_wound(cloth, pieces_of(cloth, strip).ceil_div(fewer)) > longest by {
    fewer_would_not_fit(cloth, pieces_of(cloth, strip), fewer)
  }

  // Together they're the length that the yarn is bought for.
  claim result.sum(batch => batch.warps * one_warp_wound(cloth, pieces_in(batch.lots)))
      == all_warps_wound(cloth, strip) by {
    two_lengths_add_up(cloth, result, pieces_of(cloth, strip) / warps_of(cloth, strip))
  }

  sharing.share_out(lots(cloth, strip), count(cloth, count_pieces(cloth, strip)))
}

// How long all of a strip's warps are together.
pub data Total { strip: Frozen<Strip>, all_warps_cm: i128 }

pub spec fn are_totals_of(cloth: Cloth, all: [Total]) -> Bool {
  all.size == cloth.strips().size and every at, strip in cloth.strips() {
    all[at].strip == strip and all[at].all_warps_cm == all_warps_wound(cloth, strip)
  }
}

pub fn totals(cloth: Cloth) -> List<Total> {
  require piece_fits(cloth)
  claim are_totals_of(cloth, result)

  cloth.strips().map(strip => Total { strip, all_warps_cm: all_warps_cm(cloth, strip) })
}

fn all_warps_cm(cloth: Cloth, strip: Frozen<Strip>) -> i128 {
  require piece_fits(cloth)
  proved require cloth.pieces.any(piece => piece.strip == strip)
  claim result == all_warps_wound(cloth, strip)

  pieces = count_pieces(cloth, strip)
  warps = count(cloth, pieces)
  longer = pieces % warps
  longer * one_warp_cm(cloth, pieces / warps + 1)
    + (warps - longer) * one_warp_cm(cloth, pieces / warps)
}

fn count_pieces(cloth: Cloth, strip: Frozen<Strip>) -> Int {
  proved require cloth.pieces.any(piece => piece.strip == strip)
  claim result == pieces_of(cloth, strip)

  cloth.copies() * cloth.pieces.count(piece => piece.strip.name == strip.name)
}

// How many warps this many pieces of a strip take.
fn count(cloth: Cloth, pieces: Int) -> Int {
  require piece_fits(cloth)
  claim result == warps_for(cloth, pieces)

  longest = cloth.longest_warp() else return 1
  in_whole_turns = longest - longest % cloth.turn_cm()
  pieces.ceil_div((in_whole_turns - cloth.loom_waste) / cloth.piece_cm())
}

// The length of a warp for this many pieces.
pub fn one_warp_cm(cloth: Cloth, pieces: Int) -> i128 {
  claim result == one_warp_wound(cloth, pieces)

  least = i128(pieces) * cloth.piece_cm() + cloth.loom_waste
  turns = least.div_round(cloth.turn_cm(), :ceiling) else never
  turns * cloth.turn_cm()
}

// How many pieces of a strip to weave at each offset, in the order that the cloth first has them.
pub fn lots(cloth: Cloth, strip: Frozen<Strip>) -> List<Lot> {
  proved require cloth.pieces.any(piece => piece.strip == strip)
  claim every offset: Offset { marked(result, offset) == pieces_at(cloth, strip, offset) }
  claim result.all_distinct(lot => lot.offset)
  claim pieces_in(result) == pieces_of(cloth, strip)

  count_by_offset(cloth, strip)
    .entry_list()
    .map(entry => Lot { offset: entry.key, pieces: entry.value * cloth.copies() })
}

// How many pieces of a strip one cloth has at each offset.
fn count_by_offset(cloth: Cloth, strip: Frozen<Strip>) -> Map<Offset, Int> {
  proved require cloth.pieces.any(piece => piece.strip == strip)
  claim every offset: Offset {
    (result.get(offset) else 0)
      == cloth.pieces.count(piece => piece.strip == strip and piece.offset == offset)
  }

  claim every _, count in result { count > 0 }
  claim result.values().sum() == cloth.pieces.count(piece => piece.strip == strip)

  var counts = Map<Offset, Int>()
  for piece in cloth.pieces {
    if piece.strip.name == strip.name { counts.increment(piece.offset) }
  }

  counts
}

proof fn fits_just_if_room(cloth: Cloth, longest: Int, pieces: Int) {
  require longest >= 0, pieces > 0
  claim (one_warp_wound(cloth, pieces) <= longest) == (pieces <= most_pieces(cloth, longest))

  turn = cloth.turn_cm()

  // Rounding a warp up to whole turns comes to the same as rounding its limit down.
  prove (one_warp_wound(cloth, pieces) <= longest)
    == (one_warp_least(cloth, pieces) <= longest / turn * turn)
}

// No warp that has an even share of the pieces is too long.
proof fn share_fits(cloth: Cloth, pieces: Int, share: Int) {
  require piece_fits(cloth),
    pieces > 0,
    0 < share <= pieces.ceil_div(max(1, warps_for(cloth, pieces)))
  claim if cloth.longest_warp() is some(longest) { one_warp_wound(cloth, share) <= longest }

  if cloth.longest_warp() is some(longest) {
    // There's room for a piece, so there are enough warps that no share is over the room.
    fits_just_if_room(cloth, longest, share)
  }
}

proof fn fewer_would_not_fit(cloth: Cloth, pieces: Int, fewer: Int) {
  require pieces > 0, fewer == warps_for(cloth, pieces) - 1
  claim fewer == 0
    or fewer > 0
      and cloth.longest_warp() is some(longest)
      and one_warp_wound(cloth, pieces.ceil_div(fewer)) > longest

  if fewer > 0 and cloth.longest_warp() is some(longest) {
    fits_just_if_room(cloth, longest, pieces.ceil_div(fewer))
  }
}

// Each warp has `fewest` pieces or one more, so the pieces that are over count the longer warps.
proof fn two_lengths_add_up(cloth: Cloth, batches: [Batch], fewest: Int) {
  require every batch in batches { fewest <= pieces_in(batch.lots) <= fewest + 1 }

  spec warps = batches.sum(batch => batch.warps)
  spec longer = batches.sum(batch => batch.warps * pieces_in(batch.lots)) - warps * fewest
  claim batches.sum(batch => batch.warps * one_warp_wound(cloth, pieces_in(batch.lots)))
    == longer * one_warp_wound(cloth, fewest + 1) + (warps - longer) * one_warp_wound(cloth, fewest)

  step = one_warp_wound(cloth, fewest + 1) - one_warp_wound(cloth, fewest)
  sum_in_parts(
    batches,
    batch => batch.warps * one_warp_wound(cloth, pieces_in(batch.lots)),
    batch => batch.warps * pieces_in(batch.lots),
    step,
    batch => batch.warps,
    one_warp_wound(cloth, fewest) - fewest * step,
  )
}

// The length that a strip's pieces and the loom waste take, on all its warps.
pub spec fn all_warps_least(cloth: Cloth, strip: Frozen<Strip>) -> Int {
  pieces_of(cloth, strip) * piece_length(cloth) + warps_of(cloth, strip) * cloth.loom_waste
}

pub proof fn mill_adds_under_a_turn_to_each(cloth: Cloth, strip: Frozen<Strip>) {
  require cloth.pieces.any(piece => piece.strip == strip)
  claim 0
    <= all_warps_wound(cloth, strip) - all_warps_least(cloth, strip)
    <= warps_of(cloth, strip) * (cloth.turn_cm() - 1)

  warps = warps_of(cloth, strip)
  prove warps >= 1
  fewest = pieces_of(cloth, strip) / warps
  longer = pieces_of(cloth, strip) % warps
  extra = one_warp_wound(cloth, fewest) - one_warp_least(cloth, fewest)
  longer_extra = one_warp_wound(cloth, fewest + 1) - one_warp_least(cloth, fewest + 1)
  prove 0 <= extra < cloth.turn_cm() and 0 <= longer_extra < cloth.turn_cm()
  prove all_warps_wound(cloth, strip) - all_warps_least(cloth, strip)
    == longer * longer_extra + (warps - longer) * extra
}

pub proof fn sum_in_parts<T: Exact>(
  items: [T],
  whole: fn(T) -> Int,
  first: fn(T) -> Int,
  first_factor: Int,
  second: fn(T) -> Int,
  second_factor: Int,
) {
  require every item in items {
    whole(item) == first(item) * first_factor + second(item) * second_factor
  }

  claim items.sum(whole) == items.sum(first) * first_factor + items.sum(second) * second_factor
  decreases items.size

  if items.size > 0 {
    sum_in_parts(items[..items.size - 1], whole, first, first_factor, second, second_factor)
  }
}
