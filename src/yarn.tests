import ./design

const source = """
  yarn red = #ff0000
  yarn blue = #0000ff
  yarn spare = #00ff00
  strip wide \{
    warp = red*6 blue*2
    threading = 1 2
    weft = red*3 blue
    lifts = 1 2
  }
  strip narrow \{
    warp = blue*2
    threading = 1 2
    weft = blue
    lifts = 1 2
  }
  cloth \{
    strips = wide narrow wide@3
    length = 10 passes
    threads_per_cm = 4
    passes_per_cm = 3
    take_up = 20%
    loom_waste = 30 cm
  }
  """

fn sample() -> Cloth { design.parse(source) }

// Each piece takes 10 / 3 * 1.2 = 4 cm of warp. The offset changes how many passes are blue.
test "totals that were worked out by hand" {
  // The weft is (8 + 7) * 8 / 4 * 1.2 = 36 cm exactly.
  expect need(sample(), 0)
    == Need { threads: 12, passes: 15, warp_cm: 12 * 4 + 6 * 30, weft_cm: 36 }

  // The weft is ((2 + 3) * 8 + 10 * 2) / 4 * 1.2 = 18 cm.
  expect need(sample(), 1) == Need { threads: 6, passes: 15, warp_cm: 6 * 4 + 4 * 30, weft_cm: 18 }
  expect need(sample(), 2) == Need { threads: 0, passes: 0, warp_cm: 0, weft_cm: 0 }
}

test "a warp is wound for all its pieces, with one loom waste" {
  cloth = sample()
  expect cloth.strips().map(strip => warp_to_wind(cloth, strip)) == [2 * 4 + 30, 4 + 30]
}

test "lengths are rounded up" {
  var cloth = sample()
  cloth.take_up = 21
  cloth.loom_waste = 0
  expect need(cloth, 0) == Need { threads: 12, passes: 15, warp_cm: 12 * 5, weft_cm: 37 }
}
