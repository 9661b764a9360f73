// Reads a design: its yarns, supplies, sequences and strips, and last the cloth that they make.
import ./buying { Supplies, Supply }
import ./expressions { Function, Names, Sequence }
import ./loom {
  Centimeters, Cloth, Color, Count, Frame, Lift, Order, Piece, Strip, Yarn, YarnId, max_count,
}
import ./reader { Reader }
import ./warps

const default_longest_span = 5
const default_take_up = 10
const default_loom_waste = 50

pub data Design { cloth: Cloth, supplies: Supplies }

type SupplyKey = cone | price | stock
type StripKey = warp | threading | weft | lifts | longest_span

type ClothKey =
  | strips
  | length
  | threads_per_cm
  | passes_per_cm
  | take_up
  | loom_waste
  | copies
  | longest_warp
  | mill_turn

type Length = cm(Count) | passes(Count)

pub fn parse(source: Str) -> Design {
  text = reader.with_lf_breaks(source.trim_prefix("\u{feff}"))
  var input = Reader(text)
  read_design(edit input) catch TooDeep(_) {
    position = input.position()
    fail input.error_at(position, "these brackets are nested too deeply")
  }
}

fn read_design(edit input: Reader) -> Design {
  var names = Map<Text, Sequence>(), yarns = List<Yarn>(), supplies = Map<YarnId, Supply>()
  loop {
    invariant expressions.is_consistent(names)

    input.skip_blank_lines()
    start = input.position()
    if input.peek() is none {
      fail input.error_at(start, "the design has to end with a cloth")
    }

    match input.name() else "" {
      "yarn" => {
        name = read_new_name(edit input, names)
        names[name] = [:yarn(yarns.size)]
        yarns.push(Yarn { name, color: read_color(edit input) })
      }
      "supply" => {
        yarn = read_supplied_yarn(edit input, names, yarns)
        if supplies.has(yarn) {
          fail input.error_at(start, "{yarns[yarn].name} has a supply already")
        }

        supplies[yarn] = read_supply(edit input, start)
      }
      "let" => {
        name = read_new_name(edit input, names)
        input.need("=")
        items = expressions.read(edit input, names)
        names[name] = items
      }
      "strip" => {
        name = read_new_name(edit input, names)
        strip = read_strip(edit input, names, name, start)
        names[name] = [:piece(Piece { strip: Frozen.of(strip), offset: 0 })]
      }
      "cloth" => {
        cloth = read_cloth(edit input, names, yarns, start)
        input.skip_blank_lines()
        if input.peek() is not none { fail input.expected("nothing after the cloth") }
        return Design { cloth, supplies }
      }
      else => fail input.error_at(start, "expected yarn, supply, let, strip or cloth")
    }

    input.end_line()
  }
}

fn read_new_name(edit input: Reader, names: Names) -> Text {
  claim if succeeds { not names.has(result) }

  start = input.position()
  name = input.name() else fail input.expected("a name")
  if names.has(name) or Function.from_name(name) is not none {
    fail input.error_at(start, "the name {name} is taken")
  }

  name
}

fn read_color(edit input: Reader) -> Color {
  input.need("=")
  rgb = input.hex_color()
  Color { red: u8.wrap(rgb >> 16), green: u8.wrap(rgb >> 8), blue: u8.wrap(rgb) }
}

// Reads the `key =` that begins the next line of a block, or returns none at its closing brace.
fn read_key<K: Copy>(
  edit input: Reader,
  edit seen: Set<Text>,
  keys: [K],
  name_of: fn(K) -> Text,
) -> K? {
  input.skip_blank_lines()
  if input.eat("}") { return none }
  start = input.position()
  name = input.name() else ""
  key = keys.first_where(each => name_of(each) == name)
    else fail input.error_at(start, "expected {keys.map(name_of).join(", ")} or '}'")
  if not seen.add(name) { fail input.error_at(start, "{name} is set twice") }
  input.need("=")
  key
}

// A name from `let` won't do, even if it stands for just one yarn.
fn read_supplied_yarn(edit input: Reader, names: Names, yarns: [Yarn]) -> YarnId {
  start = input.position()
  name = input.name() else fail input.expected("a yarn's name")
  items = names.get(name) else fail input.error_at(start, "{name} isn't defined above this line")
  if items[0] is :yarn(yarn) and yarns[yarn].name == name { return yarn }
  fail input.error_at(start, "{name} isn't a yarn's own name, so it can't have a supply")
}

fn read_supply(edit input: Reader, start: Size) -> Supply {
  var supply = Supply { cone_cm: 1, price: 0, stock_cm: 0 }, seen = Set<Text>()
  input.need("\{")
  while read_key(edit input, edit seen, SupplyKey.all, key => key.name) is some(key) {
    match key {
      :cone => supply.cone_cm = read_centimeters(edit input, 1)
      :price => supply.price = input.number("a price", 0, max_count)
      :stock => supply.stock_cm = read_centimeters(edit input, 0)
    }

    input.end_line()
  }

  for key in ["cone", "price"] {
    if not seen.has(key) { fail input.error_at(start, "this supply has no {key}") }
  }

  supply
}

fn read_strip(edit input: Reader, names: Names, name: Str, start: Size) -> Strip {
  claim if succeeds { result.name == name }

  var warp = List<YarnId>(), threading = List<Frame>(), weft = List<YarnId>(), lifts = List<Lift>()
  var longest_span = default_longest_span, seen = Set<Text>()
  input.need("\{")
  while read_key(edit input, edit seen, StripKey.all, key => key.name) is some(key) {
    match key {
      :warp => warp = read_yarns(edit input, names)
      :threading => threading = expressions.read_frames(edit input, names)
      :weft => weft = read_yarns(edit input, names)
      :lifts => lifts = read_lifts(edit input, names)
      :longest_span => longest_span = input.number("a span", 1, max_count)
    }

    input.end_line()
  }

  for key in ["warp", "threading", "weft", "lifts"] {
    if not seen.has(key) { fail input.error_at(start, "{name} has no {key}") }
  }

  threads = loom.thread_warp(warp, threading) else {
    sizes = "a warp of {warp.size} and a threading of {threading.size}"
    advice = "one has to go into the other exactly, so recount them or use fill"
    fail input.error_at(start, "{name} has {sizes}: {advice}")
  }

  threaded = Set.of(threading)
  for lift in lifts {
    if lift.first_where(frame => not threaded.has(frame)) is some(frame) {
      fail input.error_at(start, "{name} lifts frame {frame}, but has no thread on it")
    }
  }

  Strip { name, threads, weft, lifts, longest_span }
}

fn read_yarns(edit input: Reader, names: Names) -> List<YarnId> {
  expressions.read_as(edit input, names, "yarns", item => if item is :yarn(yarn) {
    yarn
  } else {
    none
  })
}

// A frame by itself is short for a lift of just that frame.
fn read_lifts(edit input: Reader, names: Names) -> List<Lift> {
  expressions.read_as<Lift>(edit input, names, "lifts", item => match item {
    :lift(lift) => lift
    :frame(frame) => some([frame])
    :yarn(_) | :piece(_) => none
  })
}

fn read_cloth(edit input: Reader, names: Names, yarns: [Yarn], start: Size) -> Cloth {
  proved require expressions.is_consistent(names)

  var pieces = List<Piece>(), length = Length.passes(1), threads_per_cm = 1, passes_per_cm = 1
  var take_up = default_take_up, loom_waste = default_loom_waste, seen = Set<Text>()
  var order = Order { copies: 1, longest_warp: none }, mill_turn: Count? = none
  input.need("\{")
  while read_key(edit input, edit seen, ClothKey.all, key => key.name) is some(key) {
    match key {
      :strips => pieces = read_pieces(edit input, names)
      :length => length = read_length(edit input)
      :threads_per_cm => threads_per_cm = input.number("a number of threads", 1, max_count)
      :passes_per_cm => passes_per_cm = input.number("a number of passes", 1, max_count)
      :take_up => {
        take_up = input.number("a percentage", 0, 100)
        input.need("%")
      }
      :loom_waste => loom_waste = read_centimeters(edit input, 0)
      :copies => order.copies = input.number("a number of copies", 1, max_count)
      :longest_warp => order.longest_warp = read_centimeters(edit input, 0)
      :mill_turn => mill_turn = read_centimeters(edit input, 1)
    }

    input.end_line()
  }

  for key in ["strips", "length", "threads_per_cm", "passes_per_cm"] {
    if not seen.has(key) { fail input.error_at(start, "the cloth has no {key}") }
  }

  passes = match length {
    :cm(cm) => expressions.checked_size(input, start, cm * passes_per_cm, "passes")
    :passes(count) => count
  }

  var cloth = Cloth(yarns, pieces, passes, threads_per_cm, passes_per_cm, take_up, loom_waste)
  _ = expressions.checked_size(input, start, cloth.width(), "threads")
  if seen.has("copies") or seen.has("longest_warp") { cloth.order = order }
  cloth.mill_turn = mill_turn
  if not warps.piece_fits(cloth) {
    needed = Int(warps.cm_for(cloth, 1)).with_commas()
    how = if mill_turn is none { "" } else { " in whole turns of the mill" }
    fail input.error_at(
      start,
      "longest_warp is too short: one piece and its loom waste take {needed} cm{how}",
    )
  }

  cloth
}

fn read_pieces(edit input: Reader, names: Names) -> List<Piece> {
  proved require expressions.is_consistent(names)
  claim if succeeds { loom.has_unique_names(result) }

  expressions.read_as(edit input, names, "strips", item => if item is :piece(piece) {
    piece
  } else {
    none
  })
}

fn read_length(edit input: Reader) -> Length {
  start = input.position()
  count = input.number("a length", 1, max_count)
  if input.eat("passes") { return :passes(count) }
  :cm(read_unit(edit input, start, count) else fail input.expected("cm, m or passes"))
}

fn read_centimeters(edit input: Reader, shortest: Centimeters) -> Centimeters {
  start = input.position()
  count = input.number("a length", shortest, max_count)
  read_unit(edit input, start, count) else fail input.expected("cm or m")
}

// Reads cm or m, if one comes next, and returns `count` of them in centimeters.
fn read_unit(edit input: Reader, start: Size, count: Centimeters) -> Centimeters? {
  if input.eat("cm") { return count }
  if not input.eat("m") { return none }
  cm = Centimeters.of(count * 100)
    else fail input.error_at(start, "a length can't be over {max_count.with_commas()} cm")
  cm
}
