// The designs that the tests of several subjects share, and the one way to put a design together.

// A design with the yarns indigo, gold and wine. `layout` is what the cloth's `strips` is set to,
// and `settings` are its further lines.
pub data Draft {
  strips: List<Strip>,
  supplies: List<Supply> = [],
  layout: Text,
  length: Text = "1 cm",
  per_cm: Int = 1,
  settings: List<Text> = [],
}

pub data Strip {
  name: Text,
  warp: Text = "indigo",
  threading: Text = "1",
  weft: Text = "indigo",
  lifts: Text = "1",
  longest_span: Int? = none,
}

pub data Supply { yarn: Text, cone: Text, price: Int, stock: Text = "0 m" }

pub fn Draft.source(self) -> Text {
  densities: List<Text> = ["threads_per_cm = {@per_cm}", "passes_per_cm = {@per_cm}"]
  "yarn indigo = #1b2559\nyarn gold = #e3aa2e\nyarn wine = #8c1d36\n"
    + @strips.map(strip => strip.source()).join("")
    + @supplies.map(supply => supply.source()).join("")
    + block("cloth", ["strips = {@layout}", "length = {@length}"] + densities + @settings)
}

fn Strip.source(self) -> Text {
  var lines: List<Text> = [
    "warp = {@warp}",
    "threading = {@threading}",
    "weft = {@weft}",
    "lifts = {@lifts}",
  ]
  if @longest_span is some(limit) { lines.push("longest_span = {limit}") }
  block("strip {@name}", lines)
}

fn Supply.source(self) -> Text {
  block("supply {@yarn}", ["cone = {@cone}", "price = {@price}", "stock = {@stock}"])
}

fn block(heading: Str, lines: [Text]) -> Text { "{heading} \{\n{lines.join("\n")}\n}\n" }

// A cloth with a strip of each name. No two are equally wide, so their close-ups all differ.
pub fn strips_named(names: [Str]) -> Text {
  strips = List.filled_by(names.size, at => Strip { name: names[at], warp: "indigo*{at + 1}" })
  Draft { strips, layout: names.join(" ") }.source()
}

// A cloth that's 1 m long, from the strips ground and band. Without supplies, it begins on line 16.
pub fn meter_of(layout: Str, settings: [Str], supplies: [Supply] = []) -> Text {
  ground = Strip { name: "ground", warp: "indigo*20", threading: "1 2", lifts: "1 2" }
  band = Strip { ..ground, name: "band", warp: "gold*2 indigo*6 gold*2", weft: "gold*10 indigo*10" }
  Draft {
    strips: [ground, band],
    supplies,
    layout,
    length: "1 m",
    per_cm: 10,
    settings: settings.map(line => copy line),
  }.source()
}

// A small, sound design that gets no warning or note.
pub const check = """
  yarn indigo = #1d2b5c
  yarn cream = #efe6cf
  strip check \{
    warp = mirror(indigo*4 cream*2)
    threading = 1 2
    weft = indigo*4 cream*4
    lifts = 1 2
  }
  cloth \{
    strips = check check@4 check
    length = 10 cm
    threads_per_cm = 4
    passes_per_cm = 2
  }
  """
