// Reads a design: its yarns, supplies, sequences and strips, and last the cloth that they make.
import ./block
import ./buying { Price, Supplies, Supply }
import ./expressions { Function, Names, Sequence }
import ./loom {
  Centimeters, Cloth, Color, Count, Frame, Lift, Order, Percent, Piece, Strip, Yarn, YarnId,
  max_count,
}
import ./reader { Reader }
import ./warps

pub data Design { cloth: Cloth, supplies: Supplies }

type SupplyKey = cone | price | stock
type StripKey = warp | threading | weft | lifts | longest_span

type ClothKey =
  | strips
  | length
  | threads_per_cm
  | passes_per_cm
  | take_up
  | loom_waste
  | copies
  | longest_warp
  | mill_turn

type Length = cm(Count) | passes(Count)

// What each kind of block has set so far. A setting starts as its default, or as none if it has no
// default.
data SupplySettings { cone: Count? = none, price: Price? = none, stock: Centimeters = 0 }

data StripSettings {
  warp: List<YarnId>? = none,
  threading: List<Frame>? = none,
  weft: List<YarnId>? = none,
  lifts: List<Lift>? = none,
  longest_span: Count = 5,
}

data ClothSettings {
  strips: List<Piece>? = none,
  length: Length? = none,
  threads_per_cm: Count? = none,
  passes_per_cm: Count? = none,
  take_up: Percent = 10,
  loom_waste: Centimeters = 50,
  copies: Count? = none,
  longest_warp: Centimeters? = none,
  mill_turn: Count? = none,
}

pub fn parse(source: Str) -> Design {
  text = reader.with_lf_breaks(source.trim_prefix("\u{feff}"))
  var input = Reader(text)
  read_design(edit input) catch TooDeep(_) {
    position = input.position()
    fail input.error_at(position, "these brackets are nested too deeply")
  }
}

fn read_design(edit input: Reader) -> Design {
  var names = Map<Text, Sequence>(), yarns = List<Yarn>(), supplies = Map<YarnId, Supply>()
  loop {
    invariant expressions.is_consistent(names)

    input.skip_blank_lines()
    start = input.position()
    if input.peek() is none {
      fail input.error_at(start, "the design has to end with a cloth")
    }

    match input.name() else "" {
      "yarn" => {
        name = read_new_name(edit input, names)
        names[name] = [:yarn(yarns.size)]
        yarns.push(Yarn { name, color: read_color(edit input) })
      }
      "supply" => {
        yarn = read_supplied_yarn(edit input, names, yarns)
        if supplies.has(yarn) {
          fail input.error_at(start, "{yarns[yarn].name} has a supply already")
        }

        supplies[yarn] = read_supply(edit input, start)
      }
      "let" => {
        name = read_new_name(edit input, names)
        input.need("=")
        items = expressions.read(edit input, names)
        names[name] = items
      }
      "strip" => {
        name = read_new_name(edit input, names)
        strip = read_strip(edit input, names, name, start)
        names[name] = [:piece(Piece { strip: Frozen.of(strip), offset: 0 })]
      }
      "cloth" => {
        cloth = read_cloth(edit input, names, yarns, start)
        input.skip_blank_lines()
        if input.peek() is not none { fail input.expected("nothing after the cloth") }
        return Design { cloth, supplies }
      }
      else => fail input.error_at(start, "expected yarn, supply, let, strip or cloth")
    }

    input.end_line()
  }
}

fn read_new_name(edit input: Reader, names: Names) -> Text {
  claim if succeeds { not names.has(result) }

  start = input.position()
  name = input.name() else fail input.expected("a name")
  if names.has(name) or Function.from_name(name) is not none {
    fail input.error_at(start, "the name {name} is taken")
  }

  name
}

fn read_color(edit input: Reader) -> Color {
  input.need("=")
  rgb = input.hex_color()
  Color { red: u8.wrap(rgb >> 16), green: u8.wrap(rgb >> 8), blue: u8.wrap(rgb) }
}

// A name from `let` won't do, even if it stands for just one yarn.
fn read_supplied_yarn(edit input: Reader, names: Names, yarns: [Yarn]) -> YarnId {
  start = input.position()
  name = input.name() else fail input.expected("a yarn's name")
  items = names.get(name) else fail input.error_at(start, "{name} isn't defined above this line")
  if items[0] is :yarn(yarn) and yarns[yarn].name == name { return yarn }
  fail input.error_at(start, "{name} isn't a yarn's own name, so it can't have a supply")
}

fn read_supply(edit input: Reader, start: Size) -> Supply {
  var settings = SupplySettings {}
  var lines = block.open(edit input, "this supply", start, SupplyKey.all)
  while lines.next_key(edit input) is some(key) {
    match key {
      :cone => settings.cone = read_centimeters(edit input, 1)
      :price => settings.price = input.number("a price", 0, max_count)
      :stock => settings.stock = read_centimeters(edit input, 0)
    }

    input.end_line()
  }

  Supply {
    cone_cm: lines.required(input, :cone, settings.cone),
    price: lines.required(input, :price, settings.price),
    stock_cm: settings.stock,
  }
}

fn read_strip(edit input: Reader, names: Names, name: Str, start: Size) -> Strip {
  claim if succeeds { result.name == name }

  var settings = StripSettings {}
  var lines = block.open(edit input, name, start, StripKey.all)
  while lines.next_key(edit input) is some(key) {
    match key {
      :warp => settings.warp = read_yarns(edit input, names)
      :threading => settings.threading = expressions.read_frames(edit input, names)
      :weft => settings.weft = read_yarns(edit input, names)
      :lifts => settings.lifts = read_lifts(edit input, names)
      :longest_span => settings.longest_span = input.number("a span", 1, max_count)
    }

    input.end_line()
  }

  warp = lines.required(input, :warp, take settings.warp)
  threading = lines.required(input, :threading, take settings.threading)
  weft = lines.required(input, :weft, take settings.weft)
  lifts = lines.required(input, :lifts, take settings.lifts)
  threads = loom.thread_warp(warp, threading) else {
    sizes = "a warp of {warp.size} and a threading of {threading.size}"
    advice = "one has to go into the other exactly, so recount them or use fill"
    fail input.error_at(start, "{name} has {sizes}: {advice}")
  }

  threaded = Set.of(threading)
  for lift in lifts {
    if lift.first_where(frame => not threaded.has(frame)) is some(frame) {
      fail input.error_at(start, "{name} lifts frame {frame}, but has no thread on it")
    }
  }

  Strip { name, threads, weft, lifts, longest_span: settings.longest_span }
}

fn read_yarns(edit input: Reader, names: Names) -> List<YarnId> {
  expressions.read_as(edit input, names, "yarns", item => if item is :yarn(yarn) {
    yarn
  } else {
    none
  })
}

// A frame by itself is short for a lift of just that frame.
fn read_lifts(edit input: Reader, names: Names) -> List<Lift> {
  expressions.read_as<Lift>(edit input, names, "lifts", item => match item {
    :lift(lift) => lift
    :frame(frame) => some([frame])
    :yarn(_) | :piece(_) => none
  })
}

fn read_cloth(edit input: Reader, names: Names, yarns: [Yarn], start: Size) -> Cloth {
  proved require expressions.is_consistent(names)

  var settings = ClothSettings {}
  var lines = block.open(edit input, "the cloth", start, ClothKey.all)
  while lines.next_key(edit input) is some(key) {
    match key {
      :strips => settings.strips = read_pieces(edit input, names)
      :length => settings.length = read_length(edit input)
      :threads_per_cm => settings.threads_per_cm = input.number("a number of threads", 1, max_count)
      :passes_per_cm => settings.passes_per_cm = input.number("a number of passes", 1, max_count)
      :take_up => settings.take_up = read_percentage(edit input)
      :loom_waste => settings.loom_waste = read_centimeters(edit input, 0)
      :copies => settings.copies = input.number("a number of copies", 1, max_count)
      :longest_warp => settings.longest_warp = read_centimeters(edit input, 0)
      :mill_turn => settings.mill_turn = read_centimeters(edit input, 1)
    }

    input.end_line()
  }

  order = settings.order()
  pieces = lines.required(input, :strips, take settings.strips)
  length = lines.required(input, :length, settings.length)
  threads_per_cm = lines.required(input, :threads_per_cm, settings.threads_per_cm)
  passes_per_cm = lines.required(input, :passes_per_cm, settings.passes_per_cm)
  passes = match length {
    :cm(cm) => expressions.checked_size(input, start, cm * passes_per_cm, "passes")
    :passes(count) => count
  }

  cloth = Cloth(
    yarns: yarns,
    pieces: pieces,
    length: passes,
    threads_per_cm: threads_per_cm,
    passes_per_cm: passes_per_cm,
    take_up: settings.take_up,
    loom_waste: settings.loom_waste,
    order: order,
    mill_turn: settings.mill_turn,
  )
  _ = expressions.checked_size(input, start, cloth.width(), "threads")
  if not warps.piece_fits(cloth) { fail input.error_at(start, too_short_message(cloth)) }
  cloth
}

// Either of its two settings makes an order.
fn ClothSettings.order(self) -> Order? {
  if @copies is none and @longest_warp is none { return none }
  Order { copies: @copies else 1, longest_warp: @longest_warp }
}

fn too_short_message(cloth: Cloth) -> Text {
  needed = Int(warps.one_warp_cm(cloth, 1)).with_commas()
  how = if cloth.mill_turn is none { "" } else { " in whole turns of the mill" }
  "longest_warp is too short: one piece and its loom waste take {needed} cm{how}"
}

fn read_pieces(edit input: Reader, names: Names) -> List<Piece> {
  proved require expressions.is_consistent(names)
  claim if succeeds { loom.has_unique_names(result) }

  expressions.read_as(edit input, names, "strips", item => if item is :piece(piece) {
    piece
  } else {
    none
  })
}

fn read_percentage(edit input: Reader) -> Percent {
  percent = input.number("a percentage", 0, 100)
  input.need("%")
  percent
}

fn read_length(edit input: Reader) -> Length {
  start = input.position()
  count = input.number("a length", 1, max_count)
  if input.eat("passes") { return :passes(count) }
  :cm(read_unit(edit input, start, count) else fail input.expected("cm, m or passes"))
}

fn read_centimeters(edit input: Reader, shortest: Centimeters) -> Centimeters {
  start = input.position()
  count = input.number("a length", shortest, max_count)
  read_unit(edit input, start, count) else fail input.expected("cm or m")
}

// Reads cm or m, if one comes next, and returns `count` of them in centimeters.
fn read_unit(edit input: Reader, start: Size, count: Centimeters) -> Centimeters? {
  if input.eat("cm") { return count }
  if not input.eat("m") { return none }
  cm = Centimeters.of(count * 100)
    else fail input.error_at(start, "a length can't be over {max_count.with_commas()} cm")
  cm
}
