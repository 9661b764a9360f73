// Draws one strip thread by thread, with its loose spans marked. A mark is solid if the span is on
// the face, and dotted if it's on the back.
import ./loom { Color, Piece, Strip, Yarn, max_count }
import ./png
import ./warnings { Place }

const cell_size = 12
const fewest_rows = 48
const mark_color = Color { red: 0xff, green: 0x1f, blue: 0xb4 }

// How bright a thread is across its width, in percent, which makes it look round.
const roundness: [Int] = [55, 80, 94, 100, 100, 100, 100, 100, 96, 88, 74, 50]

data Crossing { color: Color, is_lifted: Bool, is_warp_loose: Bool, is_weft_loose: Bool }

// Shows the weft and the lifts at least twice over, so that the join between repeats is in view.
fn rows(strip: Strip) -> Int { max(2 * max(strip.weft.size, strip.lifts.size), fewest_rows) }

// Whether a PNG can hold the close-up.
pub fn fits(strip: Strip) -> Bool {
  max(strip.threads.size, rows(strip)) * cell_size <= max_count
}

pub fn draw(strip: Frozen<Strip>, yarns: [Yarn]) -> List<u8> {
  proved require fits(strip)

  width = strip.threads.size * cell_size
  height = rows(strip) * cell_size
  loose = loose_positions(strip)
  var crossings = List<Crossing>()
  png.encode(width, height, y => {
    if y % cell_size == 0 { crossings = crossing_row(strip, yarns, loose, y / cell_size) }
    List.filled_by(width, x => pixel(crossings[x / cell_size], x % cell_size, y % cell_size))
  })
}

// For each place with a warning, which positions along its line are in a loose span.
fn loose_positions(strip: Strip) -> Map<Place, List<Bool>> {
  var loose = Map<Place, List<Bool>>()
  for warning in warnings.find(strip) {
    size = warning.place.line_size(strip)
    var line = List.filled(size, false)
    for span in warning.spans {
      for at in span.start..span.start + span.length { line[at % size] = true }
    }

    loose[warning.place] = line
  }

  loose
}

fn crossing_row(
  strip: Frozen<Strip>,
  yarns: [Yarn],
  loose: Map<Place, List<Bool>>,
  row: Size,
) -> List<Crossing> {
  claim result.size == strip.threads.size

  // Each crossing shows the warp thread if its frame is lifted, and otherwise the weft.
  claim every column, thread in strip.threads {
    is_lifted = strip.lifts[row % strip.lifts.size].has(thread.frame)
    on_top = if is_lifted { thread.yarn } else { strip.weft[row % strip.weft.size] }
    result[column].is_lifted == is_lifted and result[column].color == yarns[on_top].color
  }

  pass = Piece { strip, offset: 0 }.pass(row)
  loose_weft = loose.get(:weft(pass.lift))
  List.filled_by(strip.threads.size, column => {
    thread = strip.threads[column]
    Crossing {
      color: yarns[pass.top_yarn(thread)].color,
      is_lifted: pass.lift.has(thread.frame),
      is_warp_loose: loose.get(:warp(thread.frame)) is some(line) and line[row % line.size],
      is_weft_loose: loose_weft is some(line) and line[column],
    }
  })
}

fn pixel(crossing: Crossing, x: Size, y: Size) -> Color {
  on_warp_mark = crossing.is_warp_loose and is_middle(x) and (crossing.is_lifted or is_middle(y))
  on_weft_mark =
    crossing.is_weft_loose and is_middle(y) and (not crossing.is_lifted or is_middle(x))
  if on_warp_mark or on_weft_mark { return mark_color }
  shaded(crossing.color, roundness[if crossing.is_lifted { x } else { y }])
}

fn is_middle(at: Size) -> Bool { cell_size / 3 <= at < 2 * cell_size / 3 }

fn shaded(color: Color, percent: Int) -> Color {
  Color {
    red: u8(color.red * percent / 100),
    green: u8(color.green * percent / 100),
    blue: u8(color.blue * percent / 100),
  }
}
