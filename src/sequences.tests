test "filling and repeating" {
  expect fill([1, 2, 3], 7) == [1, 2, 3, 1, 2, 3, 1]
  expect fill([1, 2, 3], 2) == [1, 2]
  expect repeat([1, 2], 3) == [1, 2, 1, 2, 1, 2]
}

test "the three kinds of mirror differ at their turns" {
  expect mirror([1, 2, 3]) == [1, 2, 3, 3, 2, 1]
  expect pivot([1, 2, 3]) == [1, 2, 3, 2, 1]
  expect point([1, 2, 3]) == [1, 2, 3, 2]
}

test "mirroring one or two items" {
  expect mirror([1]) == [1, 1] and pivot([1]) == [1] and point([1]) == [1]
  expect point([1, 2]) == [1, 2]
}

test "a short part starts again when it's interleaved" {
  parts: List<List<Int>> = [[1, 2, 3, 4], [8, 9], [0]]
  expect interleave(parts, 4) == [1, 8, 0, 2, 9, 0, 3, 8, 0, 4, 9, 0]
}

test "sizes have a common size only if they all go into the largest" {
  expect common_size([2, 12, 4]) == 12
  expect common_size([4, 6]) is none
  expect common_size([]) is none
}

test "reversing" {
  expect reverse([1, 2, 3]) == [3, 2, 1] and reverse([1]) == [1]
}
