// Shares a strip's pieces out among warps. Neighboring warps that are alike are handled as one, so
// the work depends on the number of marks, and not on the number of pieces.
import ./loom { Offset }

// Some pieces of one mark.
pub data Lot { offset: Offset, pieces: Int } where pieces > 0

// That many neighboring warps, each of which carries all of `lots`.
pub data Batch { warps: Int, lots: List<Lot> } where warps > 0

pub spec fn pieces_in(lots: [Lot]) -> Int { lots.sum(lot => lot.pieces) }

pub spec fn marked(lots: [Lot], offset: Offset) -> Int {
  lots.sum(lot => if lot.offset == offset { lot.pieces } else { 0 })
}

// How many pieces of one mark all these warps carry.
pub spec fn carried(batches: [Batch], offset: Offset) -> Int {
  batches.sum(batch => batch.warps * marked(batch.lots, offset))
}

// Fills `warps` warps with the lots, in their order. They're as even as can be, the longer first.
pub fn share_out(lots: [Lot], warps: Int) -> List<Batch> {
  require 0 < warps <= lots.sum(lot => lot.pieces)
  claim every offset: Offset { carried(result, offset) == marked(lots, offset) }
  claim result.sum(batch => batch.warps) == warps
  claim result.sum(batch => batch.warps * pieces_in(batch.lots)) == pieces_in(lots)

  // Each warp has the average number of pieces, rounded up or down.
  claim every batch in result {
    pieces_in(lots) / warps <= pieces_in(batch.lots) <= pieces_in(lots).ceil_div(warps)
  }

  total = lots.sum(lot => lot.pieces)
  shorter = total / warps
  longer_warps = total % warps

  // `done` warps are full, and the next has the `loaded` pieces in `load` so far.
  var batches = List<Batch>(), done = 0, load = List<Lot>(), loaded = 0
  for at, lot in lots {
    invariant is_even_so_far(batches, done, load, loaded, shorter, longer_warps)
    invariant done * shorter + min(done, longer_warps) + loaded == pieces_in(lots[..at])
    invariant every offset: Offset {
      carried(batches, offset) + marked(load, offset) == marked(lots[..at], offset)
    }

    prove pieces_in(lots[..at]) + lot.pieces <= total
    var left = lot.pieces
    while left > 0 {
      invariant 0 <= left and is_even_so_far(batches, done, load, loaded, shorter, longer_warps)
      invariant done * shorter + min(done, longer_warps) + loaded + left
        == pieces_in(lots[..at]) + lot.pieces
      invariant every offset: Offset {
        carried(batches, offset) + marked(load, offset)
          == marked(lots[..at], offset) + if lot.offset == offset { lot.pieces - left } else { 0 }
      }

      prove done < warps
      size = if done < longer_warps { shorter + 1 } else { shorter }
      of_this_size = if done < longer_warps { longer_warps - done } else { warps - done }
      pieces = min(left, size - loaded)
      alike = if pieces == size { min(left / size, of_this_size) } else { 1 }
      load.push(Lot { ..lot, pieces })
      loaded += pieces
      left -= alike * pieces
      if loaded == size {
        batches.push(Batch { warps: alike, lots: replace(edit load, []) })
        done += alike
        loaded = 0
      }
    }
  }

  prove done == warps and loaded == 0
  prove load.is_empty()
  batches
}

// What's true of the full warps and of the one that's being filled, at each step.
spec fn is_even_so_far(
  batches: [Batch],
  done: Int,
  load: [Lot],
  loaded: Int,
  shorter: Int,
  longer_warps: Int,
) -> Bool {
  0 <= done == batches.sum(batch => batch.warps)
    and 0 <= loaded == pieces_in(load)
    and loaded < shorter + Int(done < longer_warps)
    and (loaded == 0) == (load.size == 0)
    and batches.sum(batch => batch.warps * pieces_in(batch.lots))
      == done * shorter + min(done, longer_warps)
    and every batch in batches {
      shorter <= pieces_in(batch.lots) <= shorter + Int(longer_warps > 0)
    }
}
