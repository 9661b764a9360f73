// Each repeat looks sound by itself, but where two meet, three passes and three more make six.
yarn indigo = #1b2559
yarn cream = #f0e6cc

strip rib {
  warp = indigo*24
  threading = 1..4
  weft = cream
  lifts = mirror([1 3] [1 4] [1 2] [2 4] [1 3] [2 4])
}

cloth {
  strips = rib rib@6 rib
  length = 48 passes
  threads_per_cm = 12
  passes_per_cm = 12
}
