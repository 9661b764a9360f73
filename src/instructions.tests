import ./design
import ./sequences

const source = """
  yarn red = #ff0000
  yarn blue = #0000ff
  strip band \{
    warp = (red*3 blue)*4 blue*4
    threading = point(1..3)
    weft = red*8 blue*2
    lifts = [1 3] 2
  }
  cloth \{
    strips = band band@-3 band
    length = 25 passes
    threads_per_cm = 8
    passes_per_cm = 5
  }
  """

test "the whole sheet" {
  expect write(design.parse(source).cloth, ["strip-band.png"]) == heading + """

    STRIP band
      Its close-up is strip-band.png.
      Wind 20 threads, each 0.68 m long, for 3 pieces.
      Set them at 8 to the cm, which makes the strip 2.5 cm wide.
      Beat 5 passes to the cm.

        threads  times  colors
        1-16         4  3 red, 1 blue
        17-20        4  1 blue

        threads  times  frames
        1-20         5  1 2 3 2

      Weave 2 pieces of 25 passes, marked band.
      For each, go through this table 2 times, and then again as far as pass 5.
        passes  times  weft and lifts
        1-8         4  red [1 3] [2]
        9-10        1  blue [1 3] [2]

      Weave 1 piece of 25 passes, marked band@-3.
      For each, go through this table 2 times, and then again as far as pass 5.
        passes  times  weft and lifts
        1-3         1  red [2], blue [1 3] [2]
        4-9         3  red [1 3] [2]
        10          1  red [1 3]

    SEWING
      Lay the pieces face up, their starts level and away from you. Join them from the left:
        1. band
        2. band@-3
        3. band

    """
}

test "a table covers the weft and the lifts together, but no more than the piece" {
  piece = design.parse(source.replace("blue*2", "blue")).cloth.pieces[0]
  expect one_repeat(piece, 100).size == 18
  expect one_repeat(piece, 7).size == 7
}

test "a long repeat goes on over several lines" {
  frames = sequences.repeat<Frame>([1, 2, 3, 4, 5], 3)
  expect table("threads", "frames", frames, 3, frame_line).lines()[1..]
    == ["    1-15         3  1 2 3", "                    4 5"]
}

const letter = """
  yarn light = #ffffff
  yarn dark = #000000
  strip letter \{
    warp = light
    threading = 1..3
    weft = dark
    lifts = [] [2 3] [3] [2 3]
  }
  cloth \{
    strips = letter
    length = 4 passes
    threads_per_cm = 1
    passes_per_cm = 1
  }
  """

test "a letter isn't woven as its mirror image" {
  cloth = design.parse(letter).cloth
  drawn = List.filled_by(4, row => cloth.row(row).map(yarn => [".", "#"][yarn]))
  expect drawn.map(row => row.join("")) == ["###", "#..", "##.", "#.."]

  // The cloth grows away from the weaver, so she sees its first pass at the bottom.
  counts_from_right = write(cloth, ["strip-letter.png"]).contains("from your right")
  at_loom = drawn.reversed().map(row => if counts_from_right { row.reversed() } else { row })
  turned_round = at_loom.reversed().map(row => row.reversed())
  expect turned_round == drawn
}

test "the WEAVING part ends by telling her to catch the edge thread" {
  (weaving, _) = write(design.parse(source).cloth, ["strip-band.png"]).cut_text("\n\n")
  expect weaving.lines().last()
    == "  On every pass, take the weft round the edge thread, by hand wherever the lifts would miss it."
}

// The lines of the sheet that differ from those for one cloth, once the cloth has these settings.
fn lines_for_order(settings: Str) -> List<Text> {
  plain = write(design.parse(source).cloth, ["strip-band.png"])
  sheet =
    write(design.parse(source.replace("length", "{settings}\nlength")).cloth, ["strip-band.png"])
  expect not sheet.contains("Wind") and sheet.contains("\nSEWING\n  Sew ")
  sheet.lines().filter(line => not plain.lines().has(line)).map(line => copy line)
}

test "an order has a line for each of its batches of warps, and counts all its pieces" {
  expect lines_for_order("copies = 7\nlongest_warp = 74 cm") == [
    "  For each of warps 1-3, wind 20 threads, each 0.74 m long, and weave 4 band.",
    "  For warp 4, wind 20 threads, each 0.68 m long, and weave 2 band + 1 band@-3.",
    "  For each of warps 5-6, wind 20 threads, each 0.68 m long, and weave 3 band@-3.",
    "  Weave 14 pieces of 25 passes, marked band.",
    "  Weave 7 pieces of 25 passes, marked band@-3.",
    "  Sew 7 cloths.",
  ]
}

test "either setting makes an order, even of one cloth" {
  expect lines_for_order(each("copies = 1", "longest_warp = 1 m")) == [
    "  For warp 1, wind 20 threads, each 0.68 m long, and weave 2 band + 1 band@-3.",
    "  Sew 1 cloth.",
  ]
}
