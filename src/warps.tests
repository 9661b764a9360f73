import ./design

const source = """
  yarn red = #ff0000
  yarn blue = #0000ff
  yarn spare = #00ff00
  strip wide \{
    warp = red*6 blue*2
    threading = 1 2
    weft = red*3 blue
    lifts = 1 2
  }
  strip narrow \{
    warp = blue*2
    threading = 1 2
    weft = blue
    lifts = 1 2
  }
  cloth \{
    strips = wide narrow wide@3
    length = 10 passes
    threads_per_cm = 4
    passes_per_cm = 3
    take_up = 20%
    loom_waste = 30 cm
  }
  """

// The tests of yarn.stet use these cloths too. Each piece takes 10 / 3 * 1.2 = 4 cm of warp.
pub fn sample() -> Cloth { design.parse(source).cloth }

pub fn order_of(copies: loom.Count, longest_warp: loom.Centimeters?) -> Cloth {
  var cloth = sample()
  cloth.order = loom.Order { copies, longest_warp }
  cloth
}

pub fn on_mill(turn: loom.Count, take cloth: Cloth) -> Cloth {
  cloth.mill_turn = turn
  cloth
}

// How many warps each batch has, and their length, strip by strip.
fn warp_lengths(cloth: Cloth) -> List<(Int, Int)> {
  all = cloth.strips().flat_map(strip => windings(cloth, strip))
  all.map(winding => (winding.batch.warps, Int(winding.one_warp_cm)))
}

test "a warp is wound for all its pieces, with one loom waste" {
  cloth = sample()
  expect warp_lengths(cloth) == [(1, 2 * 4 + 30), (1, 4 + 30)]
}

// Five cloths take 5 wide, 5 wide@3 and 5 narrow.
test "an order goes on the fewest warps that fit" {
  expect warp_lengths(order_of(5, none)) == [(1, 70), (1, 50)]
  expect warp_lengths(order_of(5, 70)) == [(1, 70), (1, 50)]
  expect warp_lengths(order_of(5, 69)) == [(1, 50), (1, 50), (1, 50)]
  expect warp_lengths(order_of(5, 49)) == [(1, 46), (1, 42), (1, 42), (1, 42), (1, 38)]
  expect warp_lengths(order_of(5, 34)) == [(5, 34), (5, 34), (5, 34)]
  expect not piece_fits(order_of(5, 33))
}

// With no mill, these warps are 70 and 50 cm long.
test "a warp is rounded up to whole turns, unless it's whole turns already" {
  expect warp_lengths(on_mill(25, order_of(5, none))) == [(1, 75), (1, 50)]
  expect warp_lengths(on_mill(69, order_of(5, none))) == [(1, 138), (1, 69)]
  expect warp_lengths(on_mill(1, order_of(5, none))) == [(1, 70), (1, 50)]
}

test "whole turns never take a warp past the longest, so there may be more warps" {
  expect warp_lengths(on_mill(25, order_of(5, 75))) == [(1, 75), (1, 50)]
  expect warp_lengths(on_mill(25, order_of(5, 74))) == [(1, 50), (1, 50), (1, 50)]
}

test "the warps only change where whole turns would make one too long" {
  for longest_warp in 34..=90 {
    for turn in 1..=40 {
      plain = order_of(5, longest_warp)
      cloth = on_mill(turn, plain)
      rounded = warp_lengths(plain).map(((count, length)) => (count, length.round_up(turn)))
      if rounded.all(((_, length)) => length <= longest_warp) {
        expect warp_lengths(cloth) == rounded
      } else if 34.round_up(turn) <= longest_warp {
        expect warp_lengths(cloth).all(((_, length)) => length <= longest_warp)
      } else {
        expect not piece_fits(cloth)
      }
    }
  }
}

test "a strip's total is that of the warps in its plan" {
  turn = each(1, 5, 7, 17)
  for copies in 1..=12 {
    for longest_warp in 34.round_up(turn)..=70 {
      cloth = on_mill(turn, order_of(copies, longest_warp))
      expect totals(cloth).sum(total => Int(total.all_warps_cm))
        == warp_lengths(cloth).sum(((count, length)) => count * length)
    }
  }
}
