import ./design

const source = """
  yarn red = #ff0000
  yarn blue = #0000ff
  strip band \{
    warp = red*2
    threading = 1 2
    weft = blue
    lifts = 1 2
  }
  cloth \{
    strips = band band@1
    length = 5 passes
    threads_per_cm = 3
    passes_per_cm = 2
  }
  """

fn size_of(file: [u8]) -> (u32?, u32?) { (file.be32(16), file.be32(20)) }

test "the picture has the cloth's proportions" {
  cloth = design.parse(source).cloth
  expect size_of(draw(cloth, 2)) == (8, 15)
  expect size_of(draw(cloth, 1)) == (4, 8)
}

test "a small sample is enlarged" {
  expect size_of(draw(design.parse(source).cloth, none)) == (572, 1073)
}

test "a large cloth has two pixels to a crossing's shorter side" {
  expect size_of(draw(design.parse(source.replace("5 passes", "2000 passes")).cloth, none))
    == (8, 6000)
}

test "a row of pixels shows the yarns on top" {
  cloth = design.parse(source).cloth
  (red, blue) = (cloth.yarns[0].color, cloth.yarns[1].color)
  expect pixel_row(cloth, 0, [0, 0, 1, 2, 3]) == [red, red, blue, blue, red]
}

test "a picture that PNG can't hold is refused" {
  expect not fits(design.parse(source).cloth, max_count)
}

type Small = Int where 1 <= it <= 40

test "every thread gets a pixel, in order" (count: Small, per_cm: Small, finer_by: u8) {
  axis = Axis { count, per_cm, pixels_per_cm: per_cm + finer_by }
  pixels = axis.pixels() else panic("a small axis fits")
  var shown = List.filled_by(pixels, pixel => Int(axis.index_at(pixel)))
  shown.dedup()
  expect shown == List.filled_by(count, index => index)
}
