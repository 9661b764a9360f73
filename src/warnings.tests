fn strip_with(threading: [Frame], lifts: List<Lift>) -> Strip {
  threads = threading.map(frame => loom.Thread { yarn: 0, frame })
  Strip { name: "sample", threads, weft: [1], lifts, longest_span: 3 }
}

test "plain weave has no loose spans" {
  expect find(strip_with([1, 2, 1, 2, 1, 2], [[1], [2]])) == []
}

test "a warp span crosses the join between repeats of the lifts" {
  strip = strip_with([1, 2], [[1], [1], [2], [1], [1]])
  expect find(strip) == [
    Warning { place: :warp(1), spans: [Span { start: 3, length: 4, is_lifted: true }] },
    Warning { place: :warp(2), spans: [Span { start: 3, length: 4, is_lifted: false }] },
  ]
}

test "a weft span crosses the join between repeats of the threading" {
  strip = strip_with([1, 1, 2, 1, 1, 1, 1, 2, 1, 1], [[1], [2], [1], [2]])
  expect find(strip) == [
    Warning { place: :weft([1]), spans: [Span { start: 3, length: 4, is_lifted: true }] },
    Warning { place: :weft([2]), spans: [Span { start: 3, length: 4, is_lifted: false }] },
  ]
}

test "a frame that never rises is never bound" {
  expect find(strip_with([1, 2, 3], [[1], [2]]))
    == [Warning { place: :warp(3), spans: [Span { start: 0, length: 2, is_lifted: false }] }]
}
