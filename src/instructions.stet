// The weavers' instructions. Each strip gets its warp and its threading, and then a table of passes
// for each offset, so that nobody has to count into a pattern at the loom.
import unicode
import ./folding
import ./loom { Cloth, Count, Frame, Pass, Piece, Strip, YarnId }
import ./warps { Winding }
import ./wording

// These keep the rows of a table, and their lines, short enough to follow.
const items_per_row = 32
const threads_per_line = 16
const passes_per_line = 8

// The cloth grows away from the weaver, so counting from her left would mirror the pictures.
const heading = """
  WEAVING
    Weave with the face up. Count threads from your right at the loom, and passes from the start of
    a piece. The pictures show it turned round, with thread 1 on the left and pass 1 at the top.
    Numbers in brackets are the frames to lift for one pass. Keep to a weft until another is named.
    If a row of a table goes on over several lines, do all of them each time.
    On every pass, take the weft round the edge thread, by hand wherever the lifts would miss it.

  """

// `close_ups` has the name of a file for each of the cloth's strips, in their order.
pub fn write(cloth: Cloth, close_ups: [Text]) -> Text {
  require close_ups.size == cloth.strips().size

  strips = cloth.strips()
  sections = List.filled_by(strips.size, at => strip_section(cloth, strips[at], close_ups[at]))
  "{heading}\n{sections.join("\n")}\n{sewing_section(cloth)}"
}

fn strip_section(cloth: Cloth, strip: Frozen<Strip>, close_up: Str) -> Text {
  proved require cloth.pieces.any(piece => piece.strip == strip)

  width = wording.centimeters(strip.threads.size, cloth.threads_per_cm)
  colors = strip.threads.map(thread => thread.yarn)
  frames = strip.threads.map(thread => thread.frame)
  winding_lines = warps.windings(cloth, strip).map(winding => winding_line(cloth, strip, winding))
  var section = """
    STRIP {strip.name}
      Its close-up is {close_up}.
    {winding_lines.join("\n")}
      Set them at {cloth.threads_per_cm} to the cm, which makes the strip {width} wide.
      Beat {wording.passes(cloth.passes_per_cm)} to the cm.

    {table("threads", "colors", colors, threads_per_line, line => color_line(cloth, line))}
    {table("threads", "frames", frames, threads_per_line, frame_line)}
    """
  for lot in warps.lots(cloth, strip) {
    section.add("\n" + piece_section(cloth, Piece { strip, offset: lot.offset }, lot.pieces))
  }

  section
}

// Without an order, a strip has just one warp, which needs no number.
fn winding_line(cloth: Cloth, strip: Strip, winding: Winding) -> Text {
  lots = winding.batch.lots
  length = "{wording.meters(winding.one_warp_cm)} long{wording.turns(winding.turns)}"
  threads = "{wording.threads(strip.threads.size)}, each {length}"
  if cloth.order is none {
    return "  Wind {threads}, for {wording.pieces(lots.sum(lot => lot.pieces))}."
  }

  numbers = wording.warps(winding.first_number, winding.batch.warps)
  which = if winding.batch.warps > 1 { "each of {numbers}" } else { numbers }
  "  For {which}, wind {threads}, and weave {wording.load(strip, lots)}."
}

fn piece_section(cloth: Cloth, piece: Piece, count: Int) -> Text {
  passes = one_repeat(piece, cloth.length)
  times = (cloth.length / passes.size).with_noun("time", "times")
  left_over = cloth.length % passes.size
  ending = if left_over == 0 { "" } else { ", and then again as far as pass {left_over}" }
  """
      Weave {wording.pieces(count)} of {wording.passes(cloth.length)}, marked {mark(piece)}.
      For each, go through this table {times}{ending}.
    {table("passes", "weft and lifts", passes, passes_per_line, line => pass_line(cloth, line))}
    """
}

// The passes that a piece begins with, which then repeat to its end.
fn one_repeat(piece: Piece, length: Count) -> List<Pass> {
  claim 0 < result.size <= length
  claim every row in 0..length { piece.pass(row) == result[row % result.size] }

  wefts = piece.strip.weft.size
  lifts = piece.strip.lifts.size
  period = wefts / wefts.gcd(lifts) * lifts
  List.filled_by(min(period, length), row => piece.pass(row))
}

fn table<T: Equal>(
  counted: Str,
  title: Str,
  items: [T],
  per_line: Size,
  write_line: fn([T]) -> Text,
) -> Text {
  var rows: List<List<Text>> = [["    {counted}", "times", title]]
  for block in folding.fold(items, items_per_row) {
    lines = items[block.start..block.start + block.size].chunks(per_line).map(write_line)
    rows.push(["    {wording.range(block.start, block.length())}", "{block.times}", lines[0]])
    for line in lines[1..] { rows.push(["", "", line]) }
  }

  unicode.format_table(rows, [:left, :right])
}

fn color_line(cloth: Cloth, yarns: [YarnId]) -> Text {
  yarns.chunks_by(id => id).map(run => "{run.size} {cloth.yarns[run[0]].name}").join(", ")
}

fn frame_line(frames: [Frame]) -> Text { frames.map(frame => "{frame}").join(" ") }

fn pass_line(cloth: Cloth, passes: [Pass]) -> Text {
  runs = passes.chunks_by(pass => pass.yarn).map(run => {
    lifts = run.map(pass => wording.lift(pass.lift)).join(" ")
    "{cloth.yarns[run[0].yarn].name} {lifts}"
  })

  runs.join(", ")
}

fn sewing_section(cloth: Cloth) -> Text {
  var section = "SEWING\n"
  if cloth.order is some(order) { section.add("  Sew {wording.cloths(order.copies)}.\n") }
  section.add(
    "  Lay the pieces face up, their starts level and away from you. Join them from the left:\n"
  )
  for at, piece in cloth.pieces { section.add("    {at + 1}. {mark(piece)}\n") }
  section
}

fn mark(piece: Piece) -> Text { wording.mark(piece.strip, piece.offset) }
