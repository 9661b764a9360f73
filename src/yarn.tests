import ./warps { on_mill, order_of, sample }

fn need_of(cloth: Cloth, yarn: YarnId) -> Need { need(cloth, yarn, warps.totals(cloth)) }

// Each piece takes 10 / 3 * 1.2 = 4 cm of warp. The offset changes how many passes are blue.
test "totals that were worked out by hand" {
  // The weft is (8 + 7) * 8 / 4 * 1.2 = 36 cm exactly.
  expect need_of(sample(), 0)
    == Need { threads: 12, passes: 15, warp_cm: 12 * 4 + 6 * 30, weft_cm: 36 }

  // The weft is ((2 + 3) * 8 + 10 * 2) / 4 * 1.2 = 18 cm.
  expect need_of(sample(), 1)
    == Need { threads: 6, passes: 15, warp_cm: 6 * 4 + 4 * 30, weft_cm: 18 }
  expect need_of(sample(), 2) == Need { threads: 0, passes: 0, warp_cm: 0, weft_cm: 0 }
}

test "an order pays the loom waste for each warp, and not for each cloth" {
  expect need_of(order_of(5, none), 0)
    == Need { threads: 60, passes: 75, warp_cm: 6 * 70, weft_cm: 5 * 36 }
  expect need_of(order_of(5, 49), 1).warp_cm == 2 * (46 + 42 + 42) + 2 * (42 + 38)
}

test "a mill's extra is paid on each warp, and only the warp's total changes" {
  cloth = order_of(5, 49)
  expect need_of(on_mill(7, cloth), 1)
    == Need { ..need_of(cloth, 1), warp_cm: 2 * (49 + 42 + 42) + 2 * (42 + 42) }
}

test "lengths are rounded up" {
  var cloth = sample()
  cloth.take_up = 21
  cloth.loom_waste = 0
  expect need_of(cloth, 0) == Need { threads: 12, passes: 15, warp_cm: 12 * 5, weft_cm: 37 }
}
