// The summary for whoever commissions the cloth.
import ./loom { Cloth, Strip }
import ./spans { Span }
import ./warnings { Warning }
import ./wording

pub fn summary(cloth: Cloth) -> Text { [size_section(cloth), span_section(cloth)].join("\n") }

fn size_section(cloth: Cloth) -> Text {
  width = cloth.width()
  """
    CLOTH
      {cloth.pieces.size.with_noun("piece", "pieces")}, sewn side by side
      {wording.centimeters(width, cloth.threads_per_cm)} wide, {wording.threads(width)}
      {wording.centimeters(cloth.length, cloth.passes_per_cm)} long, {wording.passes(cloth.length)}

    """
}

fn span_section(cloth: Cloth) -> Text {
  var section = "LOOSE SPANS\n"
  for strip in cloth.strips() {
    found = warnings.find(strip)
    if found.is_empty() {
      section.add("  {strip.name}: none longer than {strip.longest_span}\n")
    }

    for warning in found {
      for _, alike in warning.spans.group_by(span => (span.length, span.is_lifted)) {
        section.add("  warning: {strip.name}: {describe(strip, warning.place, alike)}\n")
      }
    }
  }

  section
}

// Describes spans that have the same length and lie on the same side.
fn describe(strip: Strip, place: warnings.Place, alike: [Span]) -> Text {
  length = alike[0].length
  ranges = alike.map(span => wording.range(span.start, span.length)).join(", ")
  match place {
    :warp(frame) => {
      subject = "the warp on frame {frame}"
      side = if alike[0].is_lifted { "face" } else { "back" }
      repeat = strip.lifts.size
      if length == repeat { return "{subject} is never bound, and lies on the {side}" }
      crosses_join = alike.any(span => span.start + span.length > repeat)
      join = if crosses_join { ", across the join after pass {repeat}" } else { "" }
      "{subject} is loose on the {side} for {length} passes: {ranges}{join}"
    }
    :weft(lift) => {
      subject = "the weft of lift {wording.lift(lift)}"
      side = if alike[0].is_lifted { "back" } else { "face" }
      if length == strip.threads.size { return "{subject} is never bound, and lies on the {side}" }
      "{subject} is loose on the {side} for {length} threads: {ranges}"
    }
  }
}
