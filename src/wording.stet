// How sizes, positions and lifts are written for people.
import ./loom { Count, Lift, Offset, Strip }
import ./sharing { Lot }

type Meters = Decimal(2)

const max_figure = 1_000_000_000_000_000_000

pub data TooMuch {}

// Each count, cost and length that grows with an order comes through here to be printed.
fn printable(number: i128) -> Int {
  claim if number > 1_000_000_000 * 1_000_000_000 { fails } else { succeeds and result == number }

  if number > max_figure { fail TooMuch {} }
  Int(number)
}

pub fn figure(number: i128) -> Text { printable(number).with_commas() }

// A position or a range of them, counted from 1, such as 7 or 7-12.
pub fn range(start: Size, length: Size) -> Text {
  if length == 1 { "{start + 1}" } else { "{start + 1}-{start + length}" }
}

pub fn lift(frames: Lift) -> Text { "[{frames.map(frame => "{frame}").join(" ")}]" }

// A piece's label, as the design would write it.
pub fn mark(strip: Strip, offset: Offset) -> Text {
  if offset == 0 { strip.name } else { "{strip.name}@{offset}" }
}

// What one warp carries, such as 3 band + 10 band@4.
pub fn load(strip: Strip, lots: [Lot]) -> Text {
  lots.map(lot => "{figure(lot.pieces)} {mark(strip, lot.offset)}").join(" + ")
}

// The numbers of `count` warps from the `first`, such as warp 7 or warps 7-12.
pub fn warps(first: Int, count: Int) -> Text {
  last = printable(first + count - 1)
  if count == 1 { "warp {last}" } else { "warps {first}-{last}" }
}

// What follows a warp's length, which is nothing if there's no mill.
pub fn turns(on_mill: i128?) -> Text {
  count = on_mill else return ""
  " ({printable(count).with_noun("turn", "turns")})"
}

pub fn cloths(count: Count) -> Text { count.with_noun("cloth", "cloths") }

pub fn pieces(count: Int) -> Text { printable(count).with_noun("piece", "pieces") }

pub fn threads(count: Int) -> Text { count.with_noun("thread", "threads") }

pub fn passes(count: Int) -> Text { count.with_noun("pass", "passes") }

// The size of `count` threads or passes, to the nearest millimeter.
pub fn centimeters(count: Count, per_cm: Count) -> Text {
  millimeters = (count * 10 + per_cm / 2) / per_cm
  "{(millimeters / 10).with_commas()}.{millimeters % 10} cm"
}

pub fn meters(cm: i128) -> Text { "{Meters.units(printable(cm)).text().with_commas()} m" }

expect meters(123_405) == "1,234.05 m"
expect meters(max_figure) == "10,000,000,000,000,000.00 m"
expect figure(max_figure) == "1,000,000,000,000,000,000"
expect meters(max_figure + 1) fails TooMuch {}
expect figure(max_figure + 1) fails TooMuch {}
expect range(6, 1) == "7" and range(6, 6) == "7-12"
expect centimeters(100, 24) == "4.2 cm" and centimeters(1, 3) == "0.3 cm"
