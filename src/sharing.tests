// A lot of each size, at the offsets 0, 1, 2 and so on.
fn lots_of(sizes: [Int]) -> List<Lot> {
  List.filled_by(sizes.size, at => Lot { offset: at, pieces: sizes[at] })
}

// How many warps each batch has, and how many pieces of each lot are on one of them.
fn shared_out(sizes: [Int], warps: Int) -> Text {
  batches = share_out(lots_of(sizes), warps)
  batches.map(batch => "{batch.warps} of {batch.lots.map(lot => lot.pieces)}").join(", ")
}

test "the longer warps come first, and one changes marks partway" {
  expect shared_out([120, 120], 19) == "9 of [13], 1 of [3, 10], 2 of [13], 7 of [12]"
}

test "billions of pieces take only a few steps" {
  expect shared_out([2_000_000_000, 1_000_000_000], 428_571_429)
    == "285714285 of [7], 1 of [5, 2], 142857140 of [7], 3 of [6]"
}

test "every small order is shared out as it would be a piece at a time" {
  for first in 1..=7 {
    for second in 1..=7 {
      for third in 1..=7 {
        for warps in 1..=first + second + third {
          lots = lots_of([first, second, third])
          expect share_out(lots, warps) == piece_by_piece(lots, warps)
        }
      }
    }
  }
}

fn piece_by_piece(lots: [Lot], warps: Int) -> List<Batch> {
  var waiting = lots.flat_map(lot => List.filled(lot.pieces, lot.offset))

  // Dealing the pieces round like cards says how many each warp gets.
  var sizes = List.filled(warps, 0)
  for at in 0..waiting.size { sizes[at % warps] += 1 }

  var loads = List<List<Lot>>()
  for size in sizes {
    runs = waiting[..size].chunks_by(offset => offset)
    loads.push(runs.map(run => Lot { offset: run[0], pieces: run.size }))
    waiting.remove_range(0, size)
  }

  loads.chunks_by(load => load).map(alike => Batch { warps: alike.size, lots: alike[0] })
}
