fn folded(letters: Str, longest: Size) -> Text {
  fold(letters.bytes, longest)
    .map(block => "{letters[block.start..block.start + block.size]}*{block.times}")
    .join(" ")
}

test "repeats are found, and what's between them is written out" {
  expect folded("abababab", 8) == "ab*4"
  expect folded("xyabcabcabcab", 8) == "xy*1 abc*3 ab*1"
  expect folded("aaaabaaaab", 8) == "aaaab*2"
  expect folded("abbbc", 8) == "abbbc*1"
}

test "no block is longer than it's allowed to be" {
  expect folded("aaaabaaaab", 4) == "a*4 b*1 a*4 b*1"
  expect folded("abcde", 2) == "ab*1 cd*1 e*1"
}

test "unfolding gives the list back" (items: List<Bool>, longest: u8) {
  if items.is_empty() { return }
  var unfolded = List<Bool>()
  for block in fold(items, Int(longest) + 1) {
    for _ in 0..block.times {
      unfolded.extend(items[block.start..block.start + block.size])
    }
  }

  expect unfolded == items
}
