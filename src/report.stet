// The summary for whoever commissions the cloth.
import unicode
import ./loom { Cloth, Strip }
import ./spans { Span }
import ./warnings { Warning }
import ./warps
import ./wording
import ./yarn

pub fn summary(cloth: Cloth) -> Text {
  order = if cloth.order is none { "" } else { order_section(cloth) + "\n" }
  "{size_section(cloth)}\n{order}{yarn_section(cloth)}\n{span_section(cloth)}"
}

fn size_section(cloth: Cloth) -> Text {
  width = cloth.width()
  """
    CLOTH
      {wording.pieces(cloth.pieces.size)}, sewn side by side
      {wording.centimeters(width, cloth.threads_per_cm)} wide, {wording.threads(width)}
      {wording.centimeters(cloth.length, cloth.passes_per_cm)} long, {wording.passes(cloth.length)}

    """
}

fn order_section(cloth: Cloth) -> Text {
  pieces = wording.pieces(cloth.copies() * cloth.pieces.size)
  var section = "ORDER\n  {wording.cloths(cloth.copies())}, {pieces}\n"
  for strip in cloth.strips() {
    var earlier = 0
    for batch in warps.plan(cloth, strip) {
      numbers = wording.warps(earlier, batch.warps)
      length = wording.meters(warps.length_cm(cloth, batch))
      section.add("  {strip.name} {numbers}: {length}, for {wording.load(strip, batch.lots)}\n")
      earlier += batch.warps
    }
  }

  section
}

fn yarn_section(cloth: Cloth) -> Text {
  var rows: List<List<Text>> = [["  yarn", "threads", "passes", "warp", "weft", "in all"]]
  var total = yarn.Need { threads: 0, passes: 0, warp_cm: 0, weft_cm: 0 }
  for id, defined in cloth.yarns {
    need = yarn.need(cloth, id)
    if need.threads == 0 and need.passes == 0 { continue }
    rows.push(yarn_row(defined.name, need))
    total.threads += need.threads
    total.passes += need.passes
    total.warp_cm += need.warp_cm
    total.weft_cm += need.weft_cm
  }

  rows.push(yarn_row("all yarns", total))
  allowances = "{cloth.take_up}% take-up, and {cloth.loom_waste} cm of loom waste on each warp"
  "YARN, with {allowances}\n"
    + unicode.format_table(rows, [:left, :right, :right, :right, :right, :right])
}

fn yarn_row(name: Str, need: yarn.Need) -> List<Text> {
  [
    "  {name}",
    wording.figure(need.threads),
    wording.figure(need.passes),
    wording.meters(need.warp_cm),
    wording.meters(need.weft_cm),
    wording.meters(need.warp_cm + need.weft_cm),
  ]
}

fn span_section(cloth: Cloth) -> Text {
  var section = "LOOSE SPANS\n"
  for strip in cloth.strips() {
    found = warnings.find(strip)
    if found.is_empty() {
      section.add("  {strip.name}: none longer than {strip.longest_span}\n")
    }

    for warning in found {
      for _, alike in warning.spans.group_by(span => (span.length, span.is_lifted)) {
        section.add("  warning: {strip.name}: {describe(strip, warning.place, alike)}\n")
      }
    }
  }

  section
}

// Describes spans that have the same length and lie on the same side.
fn describe(strip: Strip, place: warnings.Place, alike: [Span]) -> Text {
  proved require every span in alike {
    span.length == alike[0].length and place.side(span) == place.side(alike[0])
  }

  length = alike[0].length
  side = place.side(alike[0]).name
  ranges = alike.map(span => wording.range(span.start, span.length)).join(", ")
  match place {
    :warp(frame) => {
      subject = "the warp on frame {frame}"
      repeat = strip.lifts.size
      if length == repeat { return "{subject} is never bound, and lies on the {side}" }
      crosses_join = alike.any(span => span.start + span.length > repeat)
      join = if crosses_join { ", across the join after pass {repeat}" } else { "" }
      "{subject} is loose on the {side} for {length} passes: {ranges}{join}"
    }
    :weft(lift) => {
      subject = "the weft of lift {wording.lift(lift)}"
      if length == strip.threads.size { return "{subject} is never bound, and lies on the {side}" }
      "{subject} is loose on the {side} for {length} threads: {ranges}"
    }
  }
}
