// Buying yarn by the cone, and keeping its prices from the weavers.
import server/scenarios { CommandResult, run_command, write_file }
import ./designs { Supply, meter_of }
import ./machine { expect_mistakes, expect_printed, files_in_out, on_machine, weave_into_out }

const privacy_line =
  "weave: the design has your prices, so take it out of the folder before the weavers get it\n"

test "cones are bought without an order, and an unused yarn's supply is ignored" with scenarios {
  supplies = [
    Supply { yarn: "wine", cone: "5 m", price: 100, stock: "3 m" },
    Supply { yarn: "gold", cone: "238 cm", price: 0, stock: "237 cm" },
    Supply { yarn: "indigo", cone: "20 m", price: 1500, stock: "910 cm" },
  ]
  expect_printed(meter_of("ground band", [], supplies), """
    CLOTH
      2 pieces, sewn side by side
      3.0 cm wide, 30 threads
      100.0 cm long, 1,000 passes

    YARN, with 10% take-up, and 50 cm of loom waste on each warp
      yarn       threads  passes     warp     weft   in all
      indigo          26   1,500  41.60 m  27.50 m  69.10 m
      gold             4     500   6.40 m   5.50 m  11.90 m
      all yarns       30   2,000  48.00 m  33.00 m  81.00 m

    TO BUY
      yarn        needed  in stock  cones  left over   cost
      indigo     69.10 m    9.10 m      3     0.00 m  4,500
      gold       11.90 m    2.37 m      5     2.37 m      0
      all yarns  81.00 m   11.47 m      8     2.37 m  4,500

    LOOSE SPANS
      ground: none longer than 5
      band: none longer than 5

    """)
}

test "cones are bought for the warps as they're wound" with scenarios {
  supplies = [
    Supply { yarn: "indigo", cone: "160 m", price: 700 },
    Supply { yarn: "gold", cone: "50 m", price: 900, stock: "32 m" },
  ]
  expect_printed(meter_of("ground band ground", ["copies = 3", "mill_turn = 3 m"], supplies), """
    CLOTH
      3 pieces, sewn side by side
      5.0 cm wide, 50 threads
      100.0 cm long, 1,000 passes

    ORDER
      3 cloths, 9 pieces
      ground warp 1: 9.00 m (3 turns), for 6 ground
      band warp 1: 6.00 m (2 turns), for 3 band

    YARN, with 10% take-up, and 50 cm of loom waste on each warp
      yarn       threads  passes      warp      weft    in all
      indigo         138   7,500  216.00 m  148.50 m  364.50 m
      gold            12   1,500   24.00 m   16.50 m   40.50 m
      all yarns      150   9,000  240.00 m  165.00 m  405.00 m

    TO BUY
      yarn         needed  in stock  cones  left over   cost
      indigo     364.50 m    0.00 m      3   115.50 m  2,100
      gold        40.50 m   32.00 m      1    41.50 m    900
      all yarns  405.00 m   32.00 m      4   157.00 m  3,000

    LOOSE SPANS
      ground: none longer than 5
      band: none longer than 5

    """)
}

test "a billion copies, of yarns named supply and m" with scenarios {
  settings = ["copies = 1000000000", "longest_warp = 9 m", "loom_waste = 1 m"]
  supplies = [
    Supply { yarn: "indigo", cone: "2500 m", price: 4200 },
    Supply { yarn: "gold", cone: "1000 m", price: 2750 },
  ]
  source = meter_of("band band@10 band", settings, supplies)
    .replace("indigo", "supply")
    .replace("gold", "m")
  expect_printed(source, """
    CLOTH
      3 pieces, sewn side by side
      3.0 cm wide, 30 threads
      100.0 cm long, 1,000 passes

    ORDER
      1,000,000,000 cloths, 3,000,000,000 pieces
      band warps 1-285714285: 8.70 m, for 7 band
      band warp 285714286: 8.70 m, for 5 band + 2 band@10
      band warps 285714287-428571426: 8.70 m, for 7 band@10
      band warps 428571427-428571429: 7.60 m, for 6 band@10

    YARN, with 10% take-up, and 100 cm of loom waste on each warp
      yarn              threads             passes                 warp                 weft               in all
      supply     18,000,000,000  1,500,000,000,000  22,371,428,574.00 m  16,500,000,000.00 m  38,871,428,574.00 m
      m          12,000,000,000  1,500,000,000,000  14,914,285,716.00 m  16,500,000,000.00 m  31,414,285,716.00 m
      all yarns  30,000,000,000  3,000,000,000,000  37,285,714,290.00 m  33,000,000,000.00 m  70,285,714,290.00 m

    TO BUY
      yarn                    needed  in stock       cones   left over             cost
      supply     38,871,428,574.00 m    0.00 m  15,548,572  1,426.00 m   65,304,002,400
      m          31,414,285,716.00 m    0.00 m  31,414,286    284.00 m   86,389,286,500
      all yarns  70,285,714,290.00 m    0.00 m  46,962,858  1,710.00 m  151,693,288,900

    LOOSE SPANS
      band: none longer than 5

    """)
}

test "with any supply, each yarn that's used and has none is named, in YARN's order"
    with scenarios {
  (supplied, lacking) = each(("indigo", "gold"), ("gold", "indigo"), ("wine", "indigo gold"))
  lines = lacking.words().map(yarn => "{yarn} needs a supply, since another yarn has one")
  expect_mistakes(
    meter_of(
      "band ground",
      ["copies = 2"],
      [Supply { yarn: supplied, cone: "2500 m", price: 4200 }],
    ),
    lines,
  )
}

test "the weavers' folder is just what it would be with no supplies" with scenarios {
  on_machine(() => {
    expect weave_into_out(meter_of("ground band", ["copies = 3"])).exit_code == 0
    unsupplied = files_in_out()
    supplies = [
      Supply { yarn: "indigo", cone: "20 m", price: 1500, stock: "9 m" },
      Supply { yarn: "gold", cone: "5 m", price: 777 },
    ]
    expect weave_into_out(meter_of("ground band", ["copies = 3"], supplies)).stdout
      .contains("TO BUY")
    expect files_in_out() == unsupplied
  })
}

test "a design with supplies that's kept in the weavers' folder is pointed out" with scenarios {
  (file, folder) =
    each(("next.weave", "."), ("out/next.weave", "out"), ("out/mine/next.weave", "out"))
  on_machine(() => {
    write_file(file, meter_of("ground", []))
    expect run_command("{file} {folder} --zoom 1") is CommandResult { exit_code: 0, stderr: "", .. }

    write_file(file, meter_of("ground", [], [Supply { yarn: "indigo", cone: "20 m", price: 1500 }]))
    result = run_command("{file} {folder} --zoom 1")
    expect result.exit_code == 0
    expect result.stderr == privacy_line
  })
}

test "TO BUY is still printed for a design that's in the weavers' folder" with scenarios {
  supplies = [Supply { yarn: "indigo", cone: "25 m", price: 1500 }]
  summary = """
    CLOTH
      1 piece, sewn side by side
      2.0 cm wide, 20 threads
      100.0 cm long, 1,000 passes

    ORDER
      1 cloth, 1 piece
      ground warp 1: 1.60 m, for 1 ground

    YARN, with 10% take-up, and 50 cm of loom waste on each warp
      yarn       threads  passes     warp     weft   in all
      indigo          20   1,000  32.00 m  22.00 m  54.00 m
      all yarns       20   1,000  32.00 m  22.00 m  54.00 m

    TO BUY
      yarn        needed  in stock  cones  left over   cost
      indigo     54.00 m    0.00 m      3    21.00 m  4,500
      all yarns  54.00 m    0.00 m      3    21.00 m  4,500

    LOOSE SPANS
      ground: none longer than 5

    """
  on_machine(() => {
    write_file("out/mine.weave", meter_of("ground", ["copies = 1"], supplies))
    expect run_command("out/mine.weave out --zoom 1")
      == CommandResult { stdout: summary, stderr: privacy_line }
  })
}
