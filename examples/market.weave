// A wrapper of 13 strips: blocks of gold and wine that step past one another, between stripes.
yarn indigo = #1b2559
yarn wine = #8c1d36
yarn gold = #e3aa2e
yarn cream = #f0e6cc

let plain = [1 3] [2 4]
let diamond = point([1 2] [2 3] [3 4] [1 4] [1 2] [2 3])

// Only one frame rises at a time, so the weft covers most of the warp.
let covered = 1..4
let border = cream*4 wine*8 gold*4 wine*16

strip stripes {
  warp = mirror(indigo*6 cream*2 indigo*2 wine*8 indigo*2 interleave(gold*2, indigo) indigo*4)
  threading = 1..4
  weft = indigo
  lifts = plain
}

strip blocks {
  warp = mirror(cream*2 indigo*38)
  threading = point(1..4 1 2)
  weft = mirror(indigo*28 border gold*20)
  lifts = plain*14 covered*8 diamond*4 reverse(covered)*8 plain*14
}

cloth {
  strips = interleave(stripes, (blocks blocks@80)*3) stripes
  length = 60 cm
  threads_per_cm = 16
  passes_per_cm = 16
}
