import ./design

// The lines about loose spans, for a strip with this threading and these lifts.
fn span_lines(threading: Str, lifts: Str) -> List<Text> {
  cloth = design.parse("""
    yarn red = #ff0000
    strip band \{
      warp = red
      weft = red
      threading = {threading}
      lifts = {lifts}
      longest_span = 3
    }
    cloth \{
      strips = band band@2
      length = 10 cm
      threads_per_cm = 1
      passes_per_cm = 1
    }
    """).cloth
  span_section(cloth).lines()[1..].map(line => copy line.trim())
}

test "a sound strip is named once, with its limit" {
  expect span_lines("(1 2)*9", "1*3 2*3") == ["band: none longer than 3"]
}

test "warp spans, with the one across the join" {
  expect span_lines("1 2", "1*2 2 1*4 2 1*2") == [
    "warning: band: the warp on frame 1 is loose on the face for 4 passes: 4-7, 9-12, across the join after pass 10",
    "in band@2: 2-5, 7-10",
    "warning: band: the warp on frame 2 is loose on the back for 4 passes: 4-7, 9-12, across the join after pass 10",
    "in band@2: 2-5, 7-10",
  ]
}

test "a span that ends at the join doesn't cross it" {
  expect span_lines("1 2", "2 1*4")[0].ends_with("for 4 passes: 2-5")
}

test "weft spans lie behind lifted threads" {
  expect span_lines("(1*2 2 1*2)*3", "1 2") == [
    "warning: band: the weft of lift [1] is loose on the back for 4 threads: 4-7, 9-12",
    "warning: band: the weft of lift [2] is loose on the face for 4 threads: 4-7, 9-12",
  ]
}

test "threads that are never bound" {
  expect span_lines("1 2", "[] 1") == [
    "warning: band: the warp on frame 2 is never bound, and lies on the back",
    "warning: band: the weft of lift [] is never bound, and lies on the face",
  ]
}
