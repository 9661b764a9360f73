// The summary for whoever commissions the cloth.
import unicode
import ./buying { Purchase, Supplies }
import ./loom { Cloth, Piece, Strip, YarnId }
import ./spans { Span }
import ./warnings { Place }
import ./warps
import ./wording
import ./yarn

// The sections that the weavers see too. TO BUY goes between `opening` and `spans`.
pub type Summary { opening: Text, spans: Text, rows: List<YarnRow> }

// A yarn that the cloth uses.
data YarnRow { id: YarnId, name: Text, need: yarn.Need }

// The yarns that lack a supply, in YARN's order.
pub data NoSupply { yarns: List<Text> }

pub fn summary(cloth: Cloth) -> Summary {
  totals = warps.totals(cloth)
  var rows = List<YarnRow>()
  for id, defined in cloth.yarns {
    need = yarn.need(cloth, id, totals)
    if need.threads > 0 or need.passes > 0 { rows.push(YarnRow { id, name: defined.name, need }) }
  }

  order = if cloth.order is none { "" } else { order_section(cloth) + "\n" }
  opening = "{size_section(cloth)}\n{order}{yarn_section(cloth, rows)}"
  Summary { opening, spans: span_section(cloth), rows }
}

pub fn Summary.for_weavers(self) -> Text { "{@opening}\n{@spans}" }

pub fn Summary.for_buyer(self, supplies: Supplies) -> Text {
  if supplies.is_empty() { return @for_weavers() }
  "{@opening}\n{buying_section(@rows, supplies)}\n{@spans}"
}

fn size_section(cloth: Cloth) -> Text {
  width = cloth.width()
  """
    CLOTH
      {wording.pieces(cloth.pieces.size)}, sewn side by side
      {wording.centimeters(width, cloth.threads_per_cm)} wide, {wording.threads(width)}
      {wording.centimeters(cloth.length, cloth.passes_per_cm)} long, {wording.passes(cloth.length)}

    """
}

fn order_section(cloth: Cloth) -> Text {
  pieces = wording.pieces(cloth.copies() * cloth.pieces.size)
  var section = "ORDER\n  {wording.cloths(cloth.copies())}, {pieces}\n"
  for strip in cloth.strips() {
    for winding in warps.windings(cloth, strip) {
      numbers = wording.warps(winding.first_number, winding.batch.warps)
      length = wording.meters(winding.one_warp_cm) + wording.turns(winding.turns)
      load = wording.load(strip, winding.batch.lots)
      section.add("  {strip.name} {numbers}: {length}, for {load}\n")
    }
  }

  section
}

fn yarn_section(cloth: Cloth, used: [YarnRow]) -> Text {
  var rows: List<List<Text>> = [["  yarn", "threads", "passes", "warp", "weft", "in all"]]
  var total = yarn.Need { threads: 0, passes: 0, warp_cm: 0, weft_cm: 0 }
  for row in used {
    need = row.need
    rows.push(yarn_row(row.name, need))
    total.threads += need.threads
    total.passes += need.passes
    total.warp_cm += need.warp_cm
    total.weft_cm += need.weft_cm
  }

  rows.push(yarn_row("all yarns", total))
  allowances = "{cloth.take_up}% take-up, and {cloth.loom_waste} cm of loom waste on each warp"
  "YARN, with {allowances}\n{yarn_table(rows)}"
}

fn yarn_table(rows: [List<Text>]) -> Text {
  unicode.format_table(rows, [:left, :right, :right, :right, :right, :right])
}

fn yarn_row(name: Str, need: yarn.Need) -> List<Text> {
  [
    "  {name}",
    wording.figure(need.threads),
    wording.figure(need.passes),
    wording.meters(need.warp_cm),
    wording.meters(need.weft_cm),
    wording.meters(need.warp_cm + need.weft_cm),
  ]
}

fn buying_section(used: [YarnRow], supplies: Supplies) -> Text {
  lacking = used.filter(row => not supplies.has(row.id))
  if not lacking.is_empty() { fail NoSupply { yarns: lacking.map(row => row.name) } }

  purchases = used.map(row => buying.purchase(row.need, supplies[row.id]))
  total = Purchase {
    needed_cm: purchases.sum(bought => bought.needed_cm),
    stock_cm: purchases.sum(bought => bought.stock_cm),
    cones: purchases.sum(bought => bought.cones),
    left_over_cm: purchases.sum(bought => bought.left_over_cm),
    cost: purchases.sum(bought => bought.cost),
  }

  var rows: List<List<Text>> = [["  yarn", "needed", "in stock", "cones", "left over", "cost"]]
  for at, row in used { rows.push(buying_row(row.name, purchases[at])) }
  rows.push(buying_row("all yarns", total))
  "TO BUY\n{yarn_table(rows)}"
}

fn buying_row(name: Str, bought: Purchase) -> List<Text> {
  [
    "  {name}",
    wording.meters(bought.needed_cm),
    wording.meters(bought.stock_cm),
    wording.figure(bought.cones),
    wording.meters(bought.left_over_cm),
    wording.figure(bought.cost),
  ]
}

// A line for each strip whose weft and lifts may have been miscounted.
pub fn drift_notes(cloth: Cloth) -> List<Text> {
  cloth.strips().filter(strip => strip.drifts()).map(strip => {
    weft = wording.passes(strip.weft.size)
    lifts = strip.lifts.size.with_commas()
    "{strip.name} has {weft} of weft and {lifts} of lifts, so they drift apart"
  })
}

// With many marks this can run to megabytes, so each line is added to it in place.
fn span_section(cloth: Cloth) -> Text {
  var section = "LOOSE SPANS\n"
  for strip in cloth.strips() { add_strip_spans(edit section, cloth, strip) }
  section
}

fn add_strip_spans(edit section: Text, cloth: Cloth, strip: Frozen<Strip>) {
  found = warnings.find(strip)
  if found.is_empty() {
    section.add("  {strip.name}: none longer than {strip.longest_span}\n")
    return
  }

  offset_marks = cloth.marks(strip).filter(mark => mark.offset != 0)
  for warning in found {
    for _, alike in warning.spans.group_by(span => (span.length, span.is_lifted)) {
      add_warning(edit section, strip, offset_marks, warning.place, alike)
    }
  }
}

// Warns of spans that have the same length and lie on the same side. If it lists a warp's passes,
// each of `offset_marks` gets a line under it.
fn add_warning(
  edit section: Text,
  strip: Strip,
  offset_marks: [Piece],
  place: Place,
  alike: [Span],
) {
  proved require every span in alike {
    span.length == alike[0].length and place.side(span) == place.side(alike[0])
  }

  subject = "  warning: {strip.name}: {thread_at(place)}"
  length = alike[0].length
  side = place.side(alike[0]).name
  if place.is_never_bound(strip, alike[0]) {
    section.add("{subject} is never bound, and lies on the {side}\n")
    return
  }

  match place {
    :warp(_) => {
      repeat = strip.lifts.size
      crosses_join = alike.any(span => span.start + span.length > repeat)
      join = if crosses_join { ", across the join after pass {repeat}" } else { "" }
      section.add("{subject} is loose on the {side} for {length} passes: {ranges(alike)}{join}\n")
      for mark in offset_marks { section.add(mark_line(mark, alike)) }
    }
    :weft(_) =>
      section.add("{subject} is loose on the {side} for {length} threads: {ranges(alike)}\n")
  }
}

fn thread_at(place: Place) -> Text {
  match place {
    :warp(frame) => "the warp on frame {frame}"
    :weft(lift) => "the weft of lift {wording.lift(lift)}"
  }
}

fn mark_line(mark: Piece, listed: [Span]) -> Text {
  "    in {wording.mark(mark.strip, mark.offset)}: {ranges(warnings.in_piece(mark, listed))}\n"
}

fn ranges(listed: [Span]) -> Text {
  listed.map(span => wording.range(span.start, span.length)).join(", ")
}
