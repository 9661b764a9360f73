const white = Color { red: 255, green: 255, blue: 255 }
const white_yarn: List<Yarn> = [Yarn { name: "white", color: white }]

fn strip_with(threading: [loom.Frame], lifts: List<loom.Lift>) -> Frozen<Strip> {
  threads = threading.map(frame => loom.Thread { yarn: 0, frame })
  Frozen.of(Strip { name: "sample", threads, weft: [0], lifts, longest_span: 3 })
}

// One character for each crossing: | or - on a solid mark, a dot on a dotted one, or else a space.
fn marks(strip: Frozen<Strip>, row: Size) -> Text {
  crossing_row(strip, white_yarn, loose_positions(strip), row)
    .map(crossing => {
      if pixel(crossing, 6, 0) == mark_color { return "|" }
      if pixel(crossing, 0, 6) == mark_color { return "-" }
      if pixel(crossing, 6, 6) == mark_color { "." } else { " " }
    })
    .join("")
}

test "a warp span is marked on both sides of the join" {
  strip = strip_with([1, 2], [[1], [1], [2], [1], [1]])
  expect List.filled_by(8, row => marks(strip, row))
    == ["|.", "|.", "  ", "|.", "|.", "|.", "|.", "  "]
}

test "a weft span is marked on each pass that makes it" {
  strip = strip_with([1, 2, 2, 2, 2, 1], [[1], [2]])
  expect List.filled_by(3, row => marks(strip, row)) == [" ---- ", " .... ", " ---- "]
}

test "a crossing has the color of the thread on top" {
  yarns = List.filled_by(4, id => Yarn { name: "{id}", color: Color { ..white, red: u8(id) } })
  strip = Frozen.of(Strip {
    name: "sample",
    threads: [loom.Thread { yarn: 0, frame: 1 }, loom.Thread { yarn: 1, frame: 2 }],
    weft: [2, 2, 3],
    lifts: [[1], [2]],
    longest_span: 3,
  })

  shown = List.filled_by(4, row => {
    crossing_row(strip, yarns, Map(), row).map(crossing => Int(pixel(crossing, 3, 3).red))
  })

  expect shown == [[0, 2], [2, 1], [0, 3], [2, 1]]
}

test "the close-up shows two repeats" {
  file = draw(strip_with([1, 2], List.filled(30, [1])), white_yarn)
  expect file.be32(16) == 2 * 12 and file.be32(20) == 60 * 12
}
