// A 2/2 twill with a warp of yarn 0, and a weft that changes between yarns 1 and 2.
fn twill() -> Frozen<Strip> {
  Frozen.of(Strip {
    name: "twill",
    threads: List.filled_by(4, at => Thread { yarn: 0, frame: at + 1 }),
    weft: [1, 1, 2],
    lifts: [[1, 2], [2, 3], [3, 4], [1, 4]],
    longest_span: 5,
  })
}

fn cloth_with(offsets: [Offset]) -> Cloth {
  pieces = offsets.map(offset => Piece { strip: twill(), offset })
  Cloth {
    yarns: [],
    pieces,
    length: 12,
    threads_per_cm: 1,
    passes_per_cm: 1,
    take_up: 0,
    loom_waste: 0,
  }
}

test "lifted threads show, and the weft shows over the rest" {
  cloth = cloth_with([0])
  expect cloth.row(0) == [0, 0, 1, 1]
  expect cloth.row(1) == [1, 0, 0, 1]
  expect cloth.row(2) == [2, 2, 0, 0]
  expect cloth.row(3) == [0, 1, 1, 0]
}

test "the weft and the lifts repeat at their own rates" {
  cloth = cloth_with([0])
  expect cloth.row(8) == [0, 0, 2, 2]
  expect cloth.row(12) == cloth.row(0)
}

test "an offset moves the weft and the lifts together, either way" {
  expect cloth_with([0, 2, -1]).row(0) == [0, 0, 1, 1, 2, 2, 0, 0, 0, 2, 2, 0]
}

test "a strip's marks are listed once each, in the cloth's order" {
  expect cloth_with([4, 0, 4, -1, 0]).marks(twill()).map(mark => mark.offset) == [4, 0, -1]
}

test "a run of frames has both its ends, whichever way it goes" {
  expect frame_run(9, 11) == [9, 10, 11] and frame_run(11, 9) == [11, 10, 9]
  expect frame_run(max_count, max_count) == [max_count]
}
