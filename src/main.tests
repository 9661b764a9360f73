// The command line and the exit codes. Each other subject has its own file in end_to_end/.
import server/scenarios { CommandResult, read_file, read_file_bytes, run_command, write_file }
import ./end_to_end/designs { Draft, Strip, Supply, check, meter_of }
import ./end_to_end/machine {
  expect_mistakes, expect_printed, files_in_out, on_machine, told, weave_into_out,
}

const check_summary = """
  CLOTH
    3 pieces, sewn side by side
    9.0 cm wide, 36 threads
    10.0 cm long, 20 passes

  YARN, with 10% take-up, and 50 cm of loom waste on each warp
    yarn       threads  passes    warp    weft   in all
    indigo          24      32  6.64 m  1.06 m   7.70 m
    cream           12      28  3.32 m  0.93 m   4.25 m
    all yarns       36      60  9.96 m  1.99 m  11.95 m

  LOOSE SPANS
    check: none longer than 5

  """

test "a design is woven" with scenarios {
  on_machine(() => {
    write_file("check.weave", check)
    expect run_command("check.weave out") == CommandResult { stdout: check_summary }
    expect read_file_bytes("out/strip-check.png") is some(file) and file[1..4] == "PNG".bytes
    expect read_file("out/instructions.txt") is some(sheet)
      and sheet.starts_with(check_summary + "\nWEAVING\n")
  })
}

test "the zoom sets the picture's size" with scenarios {
  on_machine(() => {
    write_file("check.weave", check)
    expect run_command("check.weave out --zoom 3").exit_code == 0
    expect read_file_bytes("out/cloth.png") is some(file)
      and file.be32(16) == 108
      and file.be32(20) == 120
    expect run_command("check.weave out --zoom 0").exit_code == 2
    expect run_command("check.weave out --zoom 2000000000") == CommandResult {
      exit_code: 1,
      stderr: "weave: the picture would be too large for a PNG file\n",
    }
  })
}

test "a mistake in the design exits with 1, and other trouble with 2" with scenarios {
  on_machine(() => {
    write_file("check.weave", check)
    write_file("typo.weave", check.replace("cream*2", "crem*2"))
    expect run_command("typo.weave out") == CommandResult {
      exit_code: 1,
      stderr: "weave: typo.weave:4:26: crem isn't defined above this line\n",
    }

    expect run_command("lost.weave out")
      == CommandResult { exit_code: 2, stderr: "weave: lost.weave: no such file or folder\n" }
    expect run_command("check.weave").exit_code == 2
    expect run_command("check.weave typo.weave").exit_code == 2
    expect read_file("out/instructions.txt") is none
  })
}

const rib = """
  yarn indigo = #1b2559
  yarn cream = #f0e6cc
  strip rib \{
    warp = indigo*8
    threading = 1 2
    weft = cream
    lifts = 1*5 2*6
  }
  cloth \{
    strips = rib rib@7
    length = 10 cm
    threads_per_cm = 4
    passes_per_cm = 4
  }
  """

const rib_summary = """
  CLOTH
    2 pieces, sewn side by side
    4.0 cm wide, 16 threads
    10.0 cm long, 40 passes

  YARN, with 10% take-up, and 50 cm of loom waste on each warp
    yarn       threads  passes    warp    weft  in all
    indigo          16       0  5.76 m  0.00 m  5.76 m
    cream            0      80  0.00 m  1.76 m  1.76 m
    all yarns       16      80  5.76 m  1.76 m  7.52 m

  LOOSE SPANS
    warning: rib: the warp on frame 1 is loose on the back for 6 passes: 6-11
      in rib@7: 10-15
    warning: rib: the warp on frame 2 is loose on the face for 6 passes: 6-11
      in rib@7: 10-15

  """

test "a span of 6 is overlong but one of 5 isn't, and an offset takes no yarn" with scenarios {
  on_machine(() => {
    expect weave_into_out(rib) == CommandResult { stdout: rib_summary }
  })
}

test "with no longest warp, each strip's copies share one warp" with scenarios {
  expect_printed(meter_of("ground band ground", ["copies = 3"]), """
    CLOTH
      3 pieces, sewn side by side
      5.0 cm wide, 50 threads
      100.0 cm long, 1,000 passes

    ORDER
      3 cloths, 9 pieces
      ground warp 1: 7.10 m, for 6 ground
      band warp 1: 3.80 m, for 3 band

    YARN, with 10% take-up, and 50 cm of loom waste on each warp
      yarn       threads  passes      warp      weft    in all
      indigo         138   7,500  164.80 m  148.50 m  313.30 m
      gold            12   1,500   15.20 m   16.50 m   31.70 m
      all yarns      150   9,000  180.00 m  165.00 m  345.00 m

    LOOSE SPANS
      ground: none longer than 5
      band: none longer than 5

    """)
}

test "warps are filled a mark at a time, in the cloth's order" with scenarios {
  source = meter_of("band@10 ground band band@-5 band@10", ["copies = 2", "longest_warp = 380 cm"])
  expect_printed(source, """
    CLOTH
      5 pieces, sewn side by side
      6.0 cm wide, 60 threads
      100.0 cm long, 1,000 passes

    ORDER
      2 cloths, 10 pieces
      band warp 1: 3.80 m, for 3 band@10
      band warp 2: 3.80 m, for 1 band@10 + 2 band
      band warp 3: 2.70 m, for 2 band@-5
      ground warp 1: 2.70 m, for 2 ground

    YARN, with 10% take-up, and 50 cm of loom waste on each warp
      yarn       threads  passes      warp      weft    in all
      indigo          88   6,000  115.80 m   88.00 m  203.80 m
      gold            32   4,000   41.20 m   44.00 m   85.20 m
      all yarns      120  10,000  157.00 m  132.00 m  289.00 m

    LOOSE SPANS
      band: none longer than 5
      ground: none longer than 5

    """)
}

test "a piece that doesn't fit on the longest warp is a mistake" with scenarios {
  expect_mistakes(meter_of("ground band", ["longest_warp = 159 cm"]), [
    "next.weave:16:1: longest_warp is too short: one piece and its loom waste take 160 cm",
  ])
}

const too_much = "a count, a cost or a length in cm would be over 10^18"

test "an order whose warp is over 10^18 cm is a mistake" with scenarios {
  settings = ["copies = 2147483647", "loom_waste = 21474000 m", "longest_warp = 21474002 m"]
  expect_mistakes(meter_of("ground band", settings), [too_much])
}

test "cones are bought without an order, and an unused yarn's supply is ignored" with scenarios {
  supplies = [
    Supply { yarn: "wine", cone: "5 m", price: 100, stock: "3 m" },
    Supply { yarn: "gold", cone: "238 cm", price: 0, stock: "237 cm" },
    Supply { yarn: "indigo", cone: "20 m", price: 1500, stock: "910 cm" },
  ]
  expect_printed(meter_of("ground band", [], supplies), """
    CLOTH
      2 pieces, sewn side by side
      3.0 cm wide, 30 threads
      100.0 cm long, 1,000 passes

    YARN, with 10% take-up, and 50 cm of loom waste on each warp
      yarn       threads  passes     warp     weft   in all
      indigo          26   1,500  41.60 m  27.50 m  69.10 m
      gold             4     500   6.40 m   5.50 m  11.90 m
      all yarns       30   2,000  48.00 m  33.00 m  81.00 m

    TO BUY
      yarn        needed  in stock  cones  left over   cost
      indigo     69.10 m    9.10 m      3     0.00 m  4,500
      gold       11.90 m    2.37 m      5     2.37 m      0
      all yarns  81.00 m   11.47 m      8     2.37 m  4,500

    LOOSE SPANS
      ground: none longer than 5
      band: none longer than 5

    """)
}

test "a billion copies, of yarns named supply and m" with scenarios {
  settings = ["copies = 1000000000", "longest_warp = 9 m", "loom_waste = 1 m"]
  supplies = [
    Supply { yarn: "indigo", cone: "2500 m", price: 4200 },
    Supply { yarn: "gold", cone: "1000 m", price: 2750 },
  ]
  source = meter_of("band band@10 band", settings, supplies)
    .replace("indigo", "supply")
    .replace("gold", "m")
  expect_printed(source, """
    CLOTH
      3 pieces, sewn side by side
      3.0 cm wide, 30 threads
      100.0 cm long, 1,000 passes

    ORDER
      1,000,000,000 cloths, 3,000,000,000 pieces
      band warps 1-285714285: 8.70 m, for 7 band
      band warp 285714286: 8.70 m, for 5 band + 2 band@10
      band warps 285714287-428571426: 8.70 m, for 7 band@10
      band warps 428571427-428571429: 7.60 m, for 6 band@10

    YARN, with 10% take-up, and 100 cm of loom waste on each warp
      yarn              threads             passes                 warp                 weft               in all
      supply     18,000,000,000  1,500,000,000,000  22,371,428,574.00 m  16,500,000,000.00 m  38,871,428,574.00 m
      m          12,000,000,000  1,500,000,000,000  14,914,285,716.00 m  16,500,000,000.00 m  31,414,285,716.00 m
      all yarns  30,000,000,000  3,000,000,000,000  37,285,714,290.00 m  33,000,000,000.00 m  70,285,714,290.00 m

    TO BUY
      yarn                    needed  in stock       cones   left over             cost
      supply     38,871,428,574.00 m    0.00 m  15,548,572  1,426.00 m   65,304,002,400
      m          31,414,285,716.00 m    0.00 m  31,414,286    284.00 m   86,389,286,500
      all yarns  70,285,714,290.00 m    0.00 m  46,962,858  1,710.00 m  151,693,288,900

    LOOSE SPANS
      band: none longer than 5

    """)
}

test "with any supply, each yarn that's used and has none is named, in YARN's order"
    with scenarios {
  (supplied, lacking) = each(("indigo", "gold"), ("gold", "indigo"), ("wine", "indigo gold"))
  lines = lacking.words().map(yarn => "{yarn} needs a supply, since another yarn has one")
  expect_mistakes(
    meter_of(
      "band ground",
      ["copies = 2"],
      [Supply { yarn: supplied, cone: "2500 m", price: 4200 }],
    ),
    lines,
  )
}

test "a cost over 10^18 is a mistake" with scenarios {
  supplies = [Supply { yarn: "indigo", cone: "1 cm", price: 2_000_000_000 }]
  expect_mistakes(meter_of("ground", ["copies = 2000000000"], supplies), [too_much])
}

// This takes 510,000,000 cm of indigo, so with the stock, its cones alone cost 10^18.
fn costly(gold_price: Int) -> Text {
  settings = ["copies = 100000", "take_up = 0%", "loom_waste = 0 m"]
  meter_of("ground band", settings, [
    Supply { yarn: "indigo", cone: "1 cm", price: 2_000_000_000, stock: "100000 m" },
    Supply { yarn: "gold", cone: "1 cm", price: gold_price },
  ])
}

test "the costs may add up to 10^18, but to no more" with scenarios {
  on_machine(() => {
    expect weave_into_out(costly(0)).stdout.contains("  1,000,000,000,000,000,000\n\n")
    expect weave_into_out(costly(1)) == CommandResult { exit_code: 1, stderr: told([too_much]) }
  })
}

test "the weavers' folder is just what it would be with no supplies" with scenarios {
  on_machine(() => {
    expect weave_into_out(meter_of("ground band", ["copies = 3"])).exit_code == 0
    unsupplied = files_in_out()
    supplies = [
      Supply { yarn: "indigo", cone: "20 m", price: 1500, stock: "9 m" },
      Supply { yarn: "gold", cone: "5 m", price: 777 },
    ]
    expect weave_into_out(meter_of("ground band", ["copies = 3"], supplies)).stdout
      .contains("TO BUY")
    expect files_in_out() == unsupplied
  })
}

test "a design with supplies that's kept in the weavers' folder is pointed out" with scenarios {
  (file, folder) =
    each(("next.weave", "."), ("out/next.weave", "out"), ("out/mine/next.weave", "out"))
  on_machine(() => {
    write_file(file, meter_of("ground", []))
    expect run_command("{file} {folder} --zoom 1") is CommandResult { exit_code: 0, stderr: "", .. }

    write_file(file, meter_of("ground", [], [Supply { yarn: "indigo", cone: "20 m", price: 1500 }]))
    result = run_command("{file} {folder} --zoom 1")
    expect result.exit_code == 0
    expect result.stderr
      == "weave: the design has your prices, so take it out of the folder before the weavers get it\n"
  })
}

test "a mill alone rounds the warp in YARN, and doesn't make an order" with scenarios {
  expect_printed(meter_of("ground band ground", ["mill_turn = 150 cm"]), """
    CLOTH
      3 pieces, sewn side by side
      5.0 cm wide, 50 threads
      100.0 cm long, 1,000 passes

    YARN, with 10% take-up, and 50 cm of loom waste on each warp
      yarn       threads  passes     warp     weft    in all
      indigo          46   2,500  78.00 m  49.50 m  127.50 m
      gold             4     500  12.00 m   5.50 m   17.50 m
      all yarns       50   3,000  90.00 m  55.00 m  145.00 m

    LOOSE SPANS
      ground: none longer than 5
      band: none longer than 5

    """)
}

test "ORDER gives each warp's turns, and a warp of whole turns stays" with scenarios {
  expect_printed(meter_of("ground band ground", ["mill_turn = 380 cm", "copies = 3"]), """
    CLOTH
      3 pieces, sewn side by side
      5.0 cm wide, 50 threads
      100.0 cm long, 1,000 passes

    ORDER
      3 cloths, 9 pieces
      ground warp 1: 7.60 m (2 turns), for 6 ground
      band warp 1: 3.80 m (1 turn), for 3 band

    YARN, with 10% take-up, and 50 cm of loom waste on each warp
      yarn       threads  passes      warp      weft    in all
      indigo         138   7,500  174.80 m  148.50 m  323.30 m
      gold            12   1,500   15.20 m   16.50 m   31.70 m
      all yarns      150   9,000  190.00 m  165.00 m  355.00 m

    LOOSE SPANS
      ground: none longer than 5
      band: none longer than 5

    """)
}

test "cones are bought for the warps as they're wound" with scenarios {
  supplies = [
    Supply { yarn: "indigo", cone: "160 m", price: 700 },
    Supply { yarn: "gold", cone: "50 m", price: 900, stock: "32 m" },
  ]
  expect_printed(meter_of("ground band ground", ["copies = 3", "mill_turn = 3 m"], supplies), """
    CLOTH
      3 pieces, sewn side by side
      5.0 cm wide, 50 threads
      100.0 cm long, 1,000 passes

    ORDER
      3 cloths, 9 pieces
      ground warp 1: 9.00 m (3 turns), for 6 ground
      band warp 1: 6.00 m (2 turns), for 3 band

    YARN, with 10% take-up, and 50 cm of loom waste on each warp
      yarn       threads  passes      warp      weft    in all
      indigo         138   7,500  216.00 m  148.50 m  364.50 m
      gold            12   1,500   24.00 m   16.50 m   40.50 m
      all yarns      150   9,000  240.00 m  165.00 m  405.00 m

    TO BUY
      yarn         needed  in stock  cones  left over   cost
      indigo     364.50 m    0.00 m      3   115.50 m  2,100
      gold        40.50 m   32.00 m      1    41.50 m    900
      all yarns  405.00 m   32.00 m      4   157.00 m  3,000

    LOOSE SPANS
      ground: none longer than 5
      band: none longer than 5

    """)
}

test "a mill of 1 cm adds no warp, and its turns have commas" with scenarios {
  expect_printed(meter_of("ground band ground", ["copies = 10", "mill_turn = 1 cm"]), """
    CLOTH
      3 pieces, sewn side by side
      5.0 cm wide, 50 threads
      100.0 cm long, 1,000 passes

    ORDER
      10 cloths, 30 pieces
      ground warp 1: 22.50 m (2,250 turns), for 20 ground
      band warp 1: 11.50 m (1,150 turns), for 10 band

    YARN, with 10% take-up, and 50 cm of loom waste on each warp
      yarn       threads  passes      warp      weft      in all
      indigo         460  25,000  519.00 m  495.00 m  1,014.00 m
      gold            40   5,000   46.00 m   55.00 m    101.00 m
      all yarns      500  30,000  565.00 m  550.00 m  1,115.00 m

    LOOSE SPANS
      ground: none longer than 5
      band: none longer than 5

    """)
}

test "a billion copies on a mill" with scenarios {
  expect_printed(meter_of("ground band ground", ["copies = 1000000000", "mill_turn = 7 m"]), """
    CLOTH
      3 pieces, sewn side by side
      5.0 cm wide, 50 threads
      100.0 cm long, 1,000 passes

    ORDER
      1,000,000,000 cloths, 3,000,000,000 pieces
      ground warp 1: 2,200,000,005.00 m (314,285,715 turns), for 2,000,000,000 ground
      band warp 1: 1,100,000,006.00 m (157,142,858 turns), for 1,000,000,000 band

    YARN, with 10% take-up, and 50 cm of loom waste on each warp
      yarn              threads             passes                 warp                 weft                in all
      indigo     46,000,000,000  2,500,000,000,000  50,600,000,136.00 m  49,500,000,000.00 m  100,100,000,136.00 m
      gold        4,000,000,000    500,000,000,000   4,400,000,024.00 m   5,500,000,000.00 m    9,900,000,024.00 m
      all yarns  50,000,000,000  3,000,000,000,000  55,000,000,160.00 m  55,000,000,000.00 m  110,000,000,160.00 m

    LOOSE SPANS
      ground: none longer than 5
      band: none longer than 5

    """)
}

test "a mill's turn of nothing, or in passes, is a mistake" with scenarios {
  (turn, message) = each(
    ("0 cm", "21:13: a length has to be from 1 to 2,147,483,647"),
    ("40 passes", "21:16: expected cm or m, but found 'p'"),
  )
  expect_mistakes(meter_of("ground band ground", ["mill_turn = {turn}"]), ["next.weave:{message}"])
}

test "a mill changes no picture, and the weavers are told its turns" with scenarios {
  (settings, line) = each(
    ("mill_turn = 150 cm", "Wind 20 threads, each 3.00 m long (2 turns), for 2 pieces."),
    (
      "mill_turn = 380 cm\ncopies = 3",
      "For warp 1, wind 10 threads, each 3.80 m long (1 turn), and weave 3 band.",
    ),
  )
  on_machine(() => {
    pictures = ["out/cloth.png", "out/strip-ground.png", "out/strip-band.png"]
    expect weave_into_out(meter_of("ground band ground", [])).exit_code == 0
    without_mill = pictures.map(file => read_file_bytes(file))
    expect weave_into_out(meter_of("ground band ground", [settings])).exit_code == 0
    expect pictures.map(file => read_file_bytes(file)) == without_mill
    expect read_file("out/instructions.txt") is some(sheet) and sheet.contains("\n  {line}\n")
  })
}

test "a comment that ends in a line separator doesn't swallow the copies" with scenarios {
  supplies = [Supply { yarn: "indigo", cone: "20 m", price: 1500 }]
  line_break = each("\u{2028}", "\r")
  on_machine(() => {
    forty = weave_into_out(meter_of("ground", ["copies = 40"], supplies))
    expect forty.stdout.contains("\n  40 cloths, 40 pieces\n")
    expect weave_into_out(meter_of("ground", ["// how many{line_break}copies = 40"], supplies))
      == forty
  })
}

test "a design with every kind of line break" with scenarios {
  source = "yarn indigo = #1b2559\ryarn gold = #e3aa2e\r\nstrip band \{\u{2029}"
    + "  warp = mirror(gold*2 // the edge\u{2028}    indigo*8)\n"
    + "  threading = 1..4\u{b}  weft = indigo\u{c}  lifts = [1 3] [2 4]\u{85}}\n"
    + "cloth \{\n  strips = band*2\n  length = 100 cm\n  threads_per_cm = 10\n  passes_per_cm = 10\n"
    + "  // how many\r  copies = 3\n"
    + "  // the loom\u{85}  longest_warp = 5 m\n"
    + "  // the mill\u{2029}  mill_turn = 1 m\n"
    + "  // bending\u{b}  take_up = 20%\n"
    + "  // thrums\u{c}  loom_waste = 30 cm\n}\n"
  expect_printed(source, """
    CLOTH
      2 pieces, sewn side by side
      4.0 cm wide, 40 threads
      100.0 cm long, 1,000 passes

    ORDER
      3 cloths, 6 pieces
      band warps 1-2: 4.00 m (4 turns), for 3 band

    YARN, with 20% take-up, and 30 cm of loom waste on each warp
      yarn       threads  passes      warp      weft    in all
      indigo          96   6,000  128.00 m  144.00 m  272.00 m
      gold            24       0   32.00 m    0.00 m   32.00 m
      all yarns      120   6,000  160.00 m  144.00 m  304.00 m

    LOOSE SPANS
      band: none longer than 5

    """)
}

test "a mistake's line and column go by every kind of line break" with scenarios {
  expect_mistakes("yarn indigo = #1b2559\r\n// one\r// two\u{2028}\r\nlet edge = gould*2\n", [
    "next.weave:5:12: gould isn't defined above this line",
  ])
}

fn strip_with_counts(name: Str, wefts: Int, lifts: Int) -> Strip {
  Strip { name, weft: "indigo*{wefts}", lifts: "1*{lifts}" }
}

test "each strip that drifts is named once, in the cloth's order, and only on standard error"
    with scenarios {
  strips = [
    strip_with_counts("short", 4, 6),
    strip_with_counts("unused", 3, 2),
    strip_with_counts("even", 6, 2),
    strip_with_counts("long", 1006, 12),
    strip_with_counts("few", 2, 6),
  ]
  on_machine(() => {
    result = weave_into_out(Draft { strips, layout: "even long@3 few short long" }.source())
    expect result.exit_code == 0 and not result.stdout.contains("drift")
    expect read_file("out/instructions.txt") is some(sheet) and not sheet.contains("drift")
    expect result.stderr == """
      weave: long has 1,006 passes of weft and 12 of lifts, so they drift apart
      weave: short has 4 passes of weft and 6 of lifts, so they drift apart

      """
  })
}

test "a drift comes before the other notes, and only in a run that succeeds" with scenarios {
  supplies = [Supply { yarn: "indigo", cone: "1 m", price: 1 }]
  source = Draft { strips: [strip_with_counts("band", 2, 3)], supplies, layout: "band" }.source()
  on_machine(() => {
    write_file("out/next.weave", source)
    write_file("out/strip-old.png", "")
    expect run_command("out/next.weave out --zoom 1").stderr == """
      weave: band has 2 passes of weft and 3 of lifts, so they drift apart
      weave: strip-old.png isn't part of this cloth
      weave: the design has your prices, so take it out of the folder before the weavers get it

      """

    result = simulate(() => run_command("out/next.weave out --zoom 1"))
    expect result.exit_code == 0 or not result.stderr.contains("drift")
  })
}

// The lines under LOOSE SPANS, which the instructions have to give too.
fn expect_spans(strips: [Strip], layout: Str, spans: Str) {
  source = Draft { strips, layout, length: "48 passes", per_cm: 12 }.source()
  on_machine(() => {
    result = weave_into_out(source)
    expect result.exit_code == 0 and result.stdout.cut_text("LOOSE SPANS\n").1 == "{spans}\n"
    expect read_file("out/instructions.txt") is some(sheet)
      and sheet.starts_with(result.stdout + "\nWEAVING\n")
  })
}

test "a warning gives the passes in a piece that has an offset" with scenarios {
  strip = Strip {
    name: "rib",
    warp: "indigo*24",
    threading: "1..4",
    weft: "gold",
    lifts: "mirror([1 3] [1 4] [1 2] [2 4] [1 3] [2 4])",
  }

  expect_spans(
    [strip],
    "rib@6",
    """
        warning: rib: the warp on frame 1 is loose on the face for 6 passes: 10-15, across the join after pass 12
          in rib@6: 4-9
      """,
  )
}

test "each mark with an offset gets one line, under warnings that list a warp's passes"
    with scenarios {
  ribbed = Strip {
    name: "rib",
    threading: "(1 2)*2 3*4 (1 2)*2 4",
    weft: "gold*1000 indigo*6",
    lifts: "[1 3] [2 3] [1 3] [2 3] 1 [2 3] 1 [2 3] [1 3] [2 3] [1 3] 2",
    longest_span: 3,
  }

  plain = Strip {
    name: "plain",
    warp: "gold*4",
    threading: "1..2",
    weft: "indigo*3 gold*3",
    lifts: "1 2",
  }

  expect_spans(
    [ribbed, plain],
    "rib@5 plain@1 rib rib@-1 rib@5 rib@12 rib@2@-2",
    """
        warning: rib: the warp on frame 3 is loose on the face for 4 passes: 1-4, 8-11
          in rib@5: 3-6, 8-11
          in rib@-1: 2-5, 9-12
          in rib@12: 1-4, 8-11
        warning: rib: the warp on frame 4 is never bound, and lies on the back
        warning: rib: the weft of lift [1 3] is loose on the back for 5 threads: 5-9
        warning: rib: the weft of lift [2 3] is loose on the back for 5 threads: 4-8
        warning: rib: the weft of lift [1] is loose on the face for 5 threads: 4-8
        warning: rib: the weft of lift [2] is loose on the face for 5 threads: 5-9
        plain: none longer than 5
      """,
  )
}
