import scan { ParseError }

const sample = """
  yarn indigo = #1d2b5c
  yarn cream = #efe6cf  // undyed
  let plain = 1 2

  strip band \{
    warp = indigo*3 cream
    threading = plain
    weft = cream
    lifts = plain [1 2]
  }

  cloth \{
    strips = band band@-3
    length = 2 cm
    threads_per_cm = 4
    passes_per_cm = 5
  }
  """

test "a design becomes a cloth" {
  cloth = parse(sample).cloth
  strip = Frozen.of(Strip {
    name: "band",
    threads: [(0, 1), (0, 2), (0, 1), (1, 2)].map(((yarn, frame)) => loom.Thread { yarn, frame }),
    weft: [1],
    lifts: [[1], [2], [1, 2]],
    longest_span: 5,
  })

  expect cloth.yarns[0]
    == Yarn { name: "indigo", color: Color { red: 0x1d, green: 0x2b, blue: 0x5c } }
  expect cloth.pieces == [Piece { strip, offset: 0 }, Piece { strip, offset: -3 }]
  expect cloth.length == 10 and cloth.threads_per_cm == 4 and cloth.passes_per_cm == 5
}

test "the allowances have defaults" {
  expect parse(sample).cloth is Cloth { take_up: 10, loom_waste: 50, .. }
  expect parse(sample.replace("  length", "take_up = 7%\nloom_waste = 0 cm\nlength")).cloth
    is Cloth { take_up: 7, loom_waste: 0, .. }
}

test "the other ways to write a design" {
  expect parse(sample.replace("2 cm", "7 passes")).cloth.length == 7
  expect parse(sample.replace("= plain\n", "= plain*6\n")).cloth.width() == 24
  expect parse(
    sample.replace("  weft", "longest_span = 9\nweft")
  ).cloth.pieces[0].strip.longest_span == 9
  expect parse("\u{feff}" + sample.replace("\n", "\r\n")) == parse(sample)
}

// The mistake that's reported once `before` is replaced by `after` in the sample.
fn problem(before: Str, after: Str) -> Text {
  _ = parse(sample.replace(before, after)) catch e { return "{e.line}: {e.message}" }
  "none"
}

test "mistakes in names and statements" {
  expect problem("yarn cream", "yarn indigo") == "2: the name indigo is taken"
  expect problem("cloth \{", "strip band \{") == "12: the name band is taken"
  expect problem("let plain", "let mirror") == "3: the name mirror is taken"
  expect problem("= 1 2", "= 1 plain") == "3: plain isn't defined above this line"
  expect problem("= 1 2", "= 1, 2") == "3: expected the end of the line, but found ','"
  expect problem("let plain", "plain") == "3: expected yarn, supply, let, strip or cloth"
  expect problem("= 1 2", "= " + "[".repeat(999)) == "3: these brackets are nested too deeply"
  expect problem(sample, "") == "1: the design has to end with a cloth"
  expect problem("= 5\n}", "= 5\n}\nlet") == "18: expected nothing after the cloth, but found 'l'"
}

test "mistakes in a strip" {
  key = each("warp", "threading", "weft", "lifts")
  expect problem("{key} =", "//") == "5: band has no {key}"
  expect problem("plain [1 2]", "1 cream") == "9: expected lifts, but item 2 is a yarn"
  expect problem("weft = cream", "weft = [1]") == "8: expected yarns, but item 1 is a lift"
  expect problem("weft =", "warp =") == "8: warp is set twice"
  expect problem("weft =", "woof =")
    == "8: expected warp, threading, weft, lifts, longest_span or '}'"
  expect problem("weft = cream", "weft = cream 2") == "8: expected yarns, but item 2 is a frame"
  expect problem("[1 2]", "[1 3]") == "5: band lifts frame 3, but has no thread on it"
  expect problem("indigo*3", "indigo*4")
    .starts_with("5: band has a warp of 5 and a threading of 2: one has to go into the other")
}

test "mistakes in the cloth" {
  key = each("strips", "length", "threads_per_cm", "passes_per_cm")
  expect problem("{key} =", "//") == "12: the cloth has no {key}"
  expect problem("  length", "take_up = 100%\nlength") == "none"
  expect problem("  length", "take_up = 101%\nlength") == "14: a percentage has to be from 0 to 100"
  expect problem("2 cm", "2.5 cm") == "14: expected cm, m or passes, but found '.'"
  expect problem("2 cm", "2000000000 cm")
    == "12: this comes to 10000000000 passes, and a picture can only show 2147483647"
  expect problem("band@-3", "cream") == "13: expected strips, but item 2 is a yarn"
}

test "a length may be in meters, up to the same number of centimeters" {
  expect parse(sample.replace("2 cm", "3 m")) == parse(sample.replace("2 cm", "300 cm"))
  expect parse(sample.replace("  length", "loom_waste = 21474836m\nlength")).cloth.loom_waste
    == 2_147_483_600
  expect problem("  length", "loom_waste = 21474837 m\nlength")
    == "14: a length can't be over 2,147,483,647 cm"
  expect problem("2 cm", "21474837 m") == "14: a length can't be over 2,147,483,647 cm"
  expect problem("  length", "loom_waste = 5 passes\nlength")
    == "14: expected cm or m, but found 'p'"
  expect problem("2 cm", "20 mm") == "14: expected the end of the line, but found 'm'"
}

test "mistakes in an order" {
  expect problem("  length", "copies = 0\nlength")
    == "14: a number of copies has to be from 1 to 2,147,483,647"
  expect problem("  length", "longest_warp = 53 cm\nlength") == "none"
  expect problem("  length", "longest_warp = {each(0, 50, 52)} cm\nlength")
    == "12: longest_warp is too short: one piece and its loom waste take 53 cm"
}

test "a mill's turn is a length of at least 1 cm, and doesn't make an order" {
  (written, cm) = each(("1 cm", 1), ("2 m", 200), ("2147483647 cm", max_count))
  cloth = parse(sample.replace("  length", "mill_turn = {written}\nlength")).cloth
  expect cloth.mill_turn == cm and cloth.order is none
  expect parse(sample).cloth.mill_turn is none
}

test "mistakes in a mill's turn" {
  (written, message) = each(
    ("0 m", "14: a length has to be from 1 to 2,147,483,647"),
    ("-2 m", "14: a length has to be from 1 to 2,147,483,647"),
    ("21474837 m", "14: a length can't be over 2,147,483,647 cm"),
    ("1.5 m", "14: expected cm or m, but found '.'"),
    ("2", "14: expected cm or m, but found the end of the line"),
    ("2 mm", "14: expected the end of the line, but found 'm'"),
    ("2 m\nmill_turn = 2 m", "15: mill_turn is set twice"),
  )
  expect problem("  length", "mill_turn = {written}\nlength") == message
}

test "one piece has to fit the longest warp once it's wound in whole turns" {
  expect problem("  length", "longest_warp = 60 cm\nmill_turn = 20 cm\nlength") == "none"
  expect problem("  length", "longest_warp = 59 cm\nmill_turn = {each(20, 60)} cm\nlength")
    == "12: longest_warp is too short: one piece and its loom waste take 60 cm in whole turns of the mill"
}

const supply = "supply cream \{\ncone = 25 m\nprice = 42\nstock = 80 cm\n}\n"

test "a supply is kept under its yarn, and leaves the cloth as it was" {
  supplied = parse(sample.replace("let", supply + "let"))
  expect supplied.supplies == Map.of_pairs([(1, Supply { cone_cm: 2500, price: 42, stock_cm: 80 })])
  expect supplied.cloth == parse(sample).cloth
  expect parse(sample.replace("let", supply.replace("stock", "//") + "let")).supplies[1].stock_cm
    == 0
}

// The mistake in the supply once `before` is replaced by `after`. It begins on line 13.
fn supply_problem(before: Str, after: Str) -> Text {
  problem("cloth \{", "let undyed = cream\n{supply.replace(before, after)}cloth \{")
}

test "a supply is for a yarn's own name, once" {
  name = each("undyed", "plain", "band")
  expect supply_problem("cream", name)
    == "13: {name} isn't a yarn's own name, so it can't have a supply"
  expect supply_problem("cream", "") == "13: expected a yarn's name, but found '\{'"
  expect supply_problem(supply, supply + supply) == "18: cream has a supply already"
  expect problem("yarn cream", supply + "yarn cream") == "2: cream isn't defined above this line"
}

test "mistakes in a supply" {
  key = each("cone", "price")
  expect supply_problem(key, "//") == "13: this supply has no {key}"
  expect supply_problem("25 m", "1 cm") == "none" and supply_problem("42", "0") == "none"
  expect supply_problem("25 m", "0 m") == "14: a length has to be from 1 to 2,147,483,647"
  expect supply_problem("42", "-1") == "15: a price has to be from 0 to 2,147,483,647"
  expect supply_problem("42", "4.20") == "15: expected the end of the line, but found '.'"
  expect supply_problem("stock", "color") == "16: expected cone, price, stock or '}'"
}

test "a cloth that's too wide for a picture is refused" {
  expect parse(
    sample.replace("= plain\n", "= plain*32768\n").replace("band@-3", "band*32767")
  ) fails ParseError {
    message: "this comes to 2147483648 threads, and a picture can only show 2147483647",
    ..,
  }
}

test "a damaged design is read or refused, and never crashes" (position: u16, new_char: Char?) {
  at = Int(position) % sample.size
  damaged = if new_char is some(char) {
    "{sample[..at]}{char}{sample[at + 1..]}"
  } else {
    copy sample[..at]
  }

  _ = parse(damaged) catch ParseError(e) {
    expect e.offset <= damaged.size
    return
  }
}

table LineBreak       | written: Str {
  lf                  | "\n"
  cr                  | "\r"
  cr_lf               | "\r\n"
  vertical_tab        | "\u{b}"
  form_feed           | "\u{c}"
  next_line           | "\u{85}"
  line_separator      | "\u{2028}"
  paragraph_separator | "\u{2029}"
}

data LineEnd { has_comment: Bool, line_break: LineBreak }

type LineEnds = List<LineEnd> where it.size > 0
type Meaning = sound(Design) | mistake(Text)

fn meaning(source: Str) -> Meaning {
  :sound(parse(source) catch e { return :mistake("{e.line}:{e.column}: {e.message}") })
}

// One more break, at `split`, usually makes a mistake, whose line and column have to agree too.
test "a design means the same, whichever line breaks it has" (ends: LineEnds, split: u16?) {
  var source = sample.replace("[1 2]", "[1\n\n2]").replace("  length", "copies = 40\nlength")
  if split is some(position) { source.insert(Int(position) % source.size, "\n") }

  var with_lf = "", mixed = ""
  for at, line in source.lines() {
    end = ends[at % ends.size]
    var text = if end.has_comment { "{line} // a comment" } else { copy line }

    // With nothing between them, a CR and an LF would be one break.
    if text.is_empty() and mixed.ends_with("\r") and end.line_break is :lf { text = " " }
    with_lf.add("{text}\n")
    mixed.add("{text}{end.line_break.written}")
  }

  expect split is not none or meaning(with_lf) is :sound(_)
  expect meaning(mixed) == meaning(with_lf)
}
