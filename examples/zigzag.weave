yarn indigo = #1b2559
yarn gold = #e3aa2e
let twill = [1 2] [2 3] [3 4] [1 4]   // a sequence to use again

strip zigzag {
  warp = mirror(gold*2 indigo*22)     // each thread's color, from the picture's left
  threading = point(1..4)             // the frame that lifts each thread
  weft = gold*24 indigo*24            // each pass's color
  lifts = twill                       // the frames that rise on each pass
  longest_span = 3                    // warn of any loose span that's longer
}

cloth {
  strips = (zigzag zigzag@24)*4       // every other piece starts 24 passes in
  length = 30 cm
  threads_per_cm = 16
  passes_per_cm = 16
}
