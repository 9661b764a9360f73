// Ordering many cloths, and sharing their pieces among warps.
import server/scenarios
import ./designs { meter_of }
import ./machine { expect_mistakes, expect_printed }

test "with no longest warp, each strip's copies share one warp" with scenarios {
  expect_printed(meter_of("ground band ground", ["copies = 3"]), """
    CLOTH
      3 pieces, sewn side by side
      5.0 cm wide, 50 threads
      100.0 cm long, 1,000 passes

    ORDER
      3 cloths, 9 pieces
      ground warp 1: 7.10 m, for 6 ground
      band warp 1: 3.80 m, for 3 band

    YARN, with 10% take-up, and 50 cm of loom waste on each warp
      yarn       threads  passes      warp      weft    in all
      indigo         138   7,500  164.80 m  148.50 m  313.30 m
      gold            12   1,500   15.20 m   16.50 m   31.70 m
      all yarns      150   9,000  180.00 m  165.00 m  345.00 m

    LOOSE SPANS
      ground: none longer than 5
      band: none longer than 5

    """)
}

test "warps are filled a mark at a time, in the cloth's order" with scenarios {
  source = meter_of("band@10 ground band band@-5 band@10", ["copies = 2", "longest_warp = 380 cm"])
  expect_printed(source, """
    CLOTH
      5 pieces, sewn side by side
      6.0 cm wide, 60 threads
      100.0 cm long, 1,000 passes

    ORDER
      2 cloths, 10 pieces
      band warp 1: 3.80 m, for 3 band@10
      band warp 2: 3.80 m, for 1 band@10 + 2 band
      band warp 3: 2.70 m, for 2 band@-5
      ground warp 1: 2.70 m, for 2 ground

    YARN, with 10% take-up, and 50 cm of loom waste on each warp
      yarn       threads  passes      warp      weft    in all
      indigo          88   6,000  115.80 m   88.00 m  203.80 m
      gold            32   4,000   41.20 m   44.00 m   85.20 m
      all yarns      120  10,000  157.00 m  132.00 m  289.00 m

    LOOSE SPANS
      band: none longer than 5
      ground: none longer than 5

    """)
}

test "a piece that doesn't fit on the longest warp is a mistake" with scenarios {
  expect_mistakes(meter_of("ground band", ["longest_warp = 159 cm"]), [
    "next.weave:16:1: longest_warp is too short: one piece and its loom waste take 160 cm",
  ])
}
