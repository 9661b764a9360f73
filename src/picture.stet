// Draws the whole cloth in its true proportions, with each crossing in the flat color of its yarn.
import ./loom { Cloth, Color, Count, max_count }
import ./png

// Unless a zoom is given, a small sample is enlarged until its longer side has this many pixels.
const comfortable_size = 1000

// How one side of the picture shows `count` threads or passes.
data Axis { count: Count, per_cm: Count, pixels_per_cm: Int } where per_cm <= pixels_per_cm

// Returns none if that's too many for a PNG.
fn Axis.pixels(self) -> Count? {
  claim if result is some(pixels) {
    (pixels - 1) * @per_cm < @count * @pixels_per_cm <= pixels * @per_cm
  }

  Count.of(try @count.mul_div(@pixels_per_cm, @per_cm, :ceiling))
}

// The thread or the pass that a pixel shows.
fn Axis.index_at(self, pixel: Size) -> Size {
  require pixel < max_count
  claim result * @pixels_per_cm <= pixel * @per_cm < (result + 1) * @pixels_per_cm

  pixel * @per_cm / @pixels_per_cm
}

// Across the cloth and along it. A crossing's shorter side is `zoom` pixels.
fn axes(cloth: Cloth, zoom: Count?) -> (Axis, Axis) {
  pixels_per_cm = (zoom else default_zoom(cloth)) * max(cloth.threads_per_cm, cloth.passes_per_cm)
  across = Axis { count: cloth.width(), per_cm: cloth.threads_per_cm, pixels_per_cm }
  along = Axis { count: cloth.length, per_cm: cloth.passes_per_cm, pixels_per_cm }
  (across, along)
}

// Whether a PNG can hold the picture.
pub fn fits(cloth: Cloth, zoom: Count?) -> Bool {
  (across, along) = axes(cloth, zoom)
  across.pixels() is not none and along.pixels() is not none
}

pub fn draw(cloth: Cloth, zoom: Count?) -> List<u8> {
  proved require fits(cloth, zoom)

  (across, along) = axes(cloth, zoom)
  (some(width), some(height)) = (across.pixels(), along.pixels()) else panic("the picture fits")
  columns = List.filled_by(width, x => across.index_at(x))
  png.encode(width, height, y => pixel_row(cloth, along.index_at(y), columns))
}

// At 2, the usual ratio of three threads to two passes comes out in whole pixels.
fn default_zoom(cloth: Cloth) -> Count {
  finest = max(cloth.threads_per_cm, cloth.passes_per_cm)
  width = cloth.width() * finest / cloth.threads_per_cm
  height = cloth.length * finest / cloth.passes_per_cm
  max(2, comfortable_size.ceil_div(max(width, height)))
}

// `columns` says which thread each pixel shows.
fn pixel_row(cloth: Cloth, row: Size, columns: [Size]) -> List<Color> {
  claim result.size == columns.size
  claim every x, column in columns { result[x] == cloth.yarns[cloth.row(row)[column]].color }

  yarns = cloth.row(row)
  columns.map(column => cloth.yarns[yarns[column]].color)
}
