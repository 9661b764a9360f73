// Forty cloths of twelve pieces, on warps of up to 30 m, with the yarn bought by the cone.
yarn ẹ̀tù = #1b2559
yarn alaari = #8c1d36
yarn sanyan = #c9b08a
yarn lurex = #e3aa2e

let plain = [1 3] [2 4]
let inlay = interleave([1]*6 [3]*6, plain)

strip ground {
  warp = mirror(ẹ̀tù*40 sanyan*6 alaari*30 interleave(sanyan*12, ẹ̀tù) ẹ̀tù*60)
  threading = 1..4
  weft = ẹ̀tù
  lifts = plain
}

strip figured {
  warp = mirror(sanyan*8 alaari*152)
  threading = (1 2)*4 (3 4)*4
  weft = alaari*140 interleave(lurex*12, alaari)*3 alaari*140
  lifts = plain*70 inlay*3 plain*70
  longest_span = 9
}

supply ẹ̀tù {
  cone = 2500 m
  price = 4200
  stock = 800 m
}

supply alaari {
  cone = 2500 m
  price = 4500
}

supply sanyan {
  cone = 1800 m
  price = 9000
  stock = 30000 m
}

supply lurex {
  cone = 1000 m
  price = 2750
  stock = 500 m
}

cloth {
  copies = 40
  longest_warp = 30 m
  strips = (ground figured ground figured@176)*3
  length = 200 cm
  threads_per_cm = 32
  passes_per_cm = 14
}
