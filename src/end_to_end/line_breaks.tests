// The line breaks that a design may have.
import server/scenarios
import ./designs { Supply, meter_of }
import ./machine { expect_mistakes, expect_printed, on_machine, weave_into_out }

test "a comment that ends in a line separator doesn't swallow the copies" with scenarios {
  supplies = [Supply { yarn: "indigo", cone: "20 m", price: 1500 }]
  line_break = each("\u{2028}", "\r")
  on_machine(() => {
    forty = weave_into_out(meter_of("ground", ["copies = 40"], supplies))
    expect forty.stdout.contains("\n  40 cloths, 40 pieces\n")
    expect weave_into_out(meter_of("ground", ["// how many{line_break}copies = 40"], supplies))
      == forty
  })
}

test "a design with every kind of line break" with scenarios {
  source = "yarn indigo = #1b2559\ryarn gold = #e3aa2e\r\nstrip band \{\u{2029}"
    + "  warp = mirror(gold*2 // the edge\u{2028}    indigo*8)\n"
    + "  threading = 1..4\u{b}  weft = indigo\u{c}  lifts = [1 3] [2 4]\u{85}}\n"
    + "cloth \{\n  strips = band*2\n  length = 100 cm\n  threads_per_cm = 10\n  passes_per_cm = 10\n"
    + "  // how many\r  copies = 3\n"
    + "  // the loom\u{85}  longest_warp = 5 m\n"
    + "  // the mill\u{2029}  mill_turn = 1 m\n"
    + "  // bending\u{b}  take_up = 20%\n"
    + "  // thrums\u{c}  loom_waste = 30 cm\n}\n"
  expect_printed(source, """
    CLOTH
      2 pieces, sewn side by side
      4.0 cm wide, 40 threads
      100.0 cm long, 1,000 passes

    ORDER
      3 cloths, 6 pieces
      band warps 1-2: 4.00 m (4 turns), for 3 band

    YARN, with 20% take-up, and 30 cm of loom waste on each warp
      yarn       threads  passes      warp      weft    in all
      indigo          96   6,000  128.00 m  144.00 m  272.00 m
      gold            24       0   32.00 m    0.00 m   32.00 m
      all yarns      120   6,000  160.00 m  144.00 m  304.00 m

    LOOSE SPANS
      band: none longer than 5

    """)
}

test "a mistake's line and column go by every kind of line break" with scenarios {
  expect_mistakes("yarn indigo = #1b2559\r\n// one\r// two\u{2028}\r\nlet edge = gould*2\n", [
    "next.weave:5:12: gould isn't defined above this line",
  ])
}
