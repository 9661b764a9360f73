// Winding warps in whole turns of a mill.
import server/scenarios { read_file, read_file_bytes }
import ./designs { meter_of }
import ./machine { expect_mistakes, expect_printed, on_machine, weave_into_out }

test "a mill alone rounds the warp in YARN, and doesn't make an order" with scenarios {
  expect_printed(meter_of("ground band ground", ["mill_turn = 150 cm"]), """
    CLOTH
      3 pieces, sewn side by side
      5.0 cm wide, 50 threads
      100.0 cm long, 1,000 passes

    YARN, with 10% take-up, and 50 cm of loom waste on each warp
      yarn       threads  passes     warp     weft    in all
      indigo          46   2,500  78.00 m  49.50 m  127.50 m
      gold             4     500  12.00 m   5.50 m   17.50 m
      all yarns       50   3,000  90.00 m  55.00 m  145.00 m

    LOOSE SPANS
      ground: none longer than 5
      band: none longer than 5

    """)
}

test "ORDER gives each warp's turns, and a warp of whole turns stays" with scenarios {
  expect_printed(meter_of("ground band ground", ["mill_turn = 380 cm", "copies = 3"]), """
    CLOTH
      3 pieces, sewn side by side
      5.0 cm wide, 50 threads
      100.0 cm long, 1,000 passes

    ORDER
      3 cloths, 9 pieces
      ground warp 1: 7.60 m (2 turns), for 6 ground
      band warp 1: 3.80 m (1 turn), for 3 band

    YARN, with 10% take-up, and 50 cm of loom waste on each warp
      yarn       threads  passes      warp      weft    in all
      indigo         138   7,500  174.80 m  148.50 m  323.30 m
      gold            12   1,500   15.20 m   16.50 m   31.70 m
      all yarns      150   9,000  190.00 m  165.00 m  355.00 m

    LOOSE SPANS
      ground: none longer than 5
      band: none longer than 5

    """)
}

test "a warp's whole turns have to fit the longest warp" with scenarios {
  settings = ["copies = 8", "longest_warp = 5 m", "mill_turn = 2 m"]
  expect_printed(meter_of("ground", settings), """
    CLOTH
      1 piece, sewn side by side
      2.0 cm wide, 20 threads
      100.0 cm long, 1,000 passes

    ORDER
      8 cloths, 8 pieces
      ground warps 1-2: 4.00 m (2 turns), for 3 ground
      ground warp 3: 4.00 m (2 turns), for 2 ground

    YARN, with 10% take-up, and 50 cm of loom waste on each warp
      yarn       threads  passes      warp      weft    in all
      indigo         160   8,000  240.00 m  176.00 m  416.00 m
      all yarns      160   8,000  240.00 m  176.00 m  416.00 m

    LOOSE SPANS
      ground: none longer than 5

    """)
}

test "a mill of 1 cm adds no warp, and its turns have commas" with scenarios {
  expect_printed(meter_of("ground band ground", ["copies = 10", "mill_turn = 1 cm"]), """
    CLOTH
      3 pieces, sewn side by side
      5.0 cm wide, 50 threads
      100.0 cm long, 1,000 passes

    ORDER
      10 cloths, 30 pieces
      ground warp 1: 22.50 m (2,250 turns), for 20 ground
      band warp 1: 11.50 m (1,150 turns), for 10 band

    YARN, with 10% take-up, and 50 cm of loom waste on each warp
      yarn       threads  passes      warp      weft      in all
      indigo         460  25,000  519.00 m  495.00 m  1,014.00 m
      gold            40   5,000   46.00 m   55.00 m    101.00 m
      all yarns      500  30,000  565.00 m  550.00 m  1,115.00 m

    LOOSE SPANS
      ground: none longer than 5
      band: none longer than 5

    """)
}

test "a billion copies on a mill" with scenarios {
  expect_printed(meter_of("ground band ground", ["copies = 1000000000", "mill_turn = 7 m"]), """
    CLOTH
      3 pieces, sewn side by side
      5.0 cm wide, 50 threads
      100.0 cm long, 1,000 passes

    ORDER
      1,000,000,000 cloths, 3,000,000,000 pieces
      ground warp 1: 2,200,000,005.00 m (314,285,715 turns), for 2,000,000,000 ground
      band warp 1: 1,100,000,006.00 m (157,142,858 turns), for 1,000,000,000 band

    YARN, with 10% take-up, and 50 cm of loom waste on each warp
      yarn              threads             passes                 warp                 weft                in all
      indigo     46,000,000,000  2,500,000,000,000  50,600,000,136.00 m  49,500,000,000.00 m  100,100,000,136.00 m
      gold        4,000,000,000    500,000,000,000   4,400,000,024.00 m   5,500,000,000.00 m    9,900,000,024.00 m
      all yarns  50,000,000,000  3,000,000,000,000  55,000,000,160.00 m  55,000,000,000.00 m  110,000,000,160.00 m

    LOOSE SPANS
      ground: none longer than 5
      band: none longer than 5

    """)
}

test "a mill changes no picture, and the weavers are told its turns" with scenarios {
  (settings, line) = each(
    ("mill_turn = 150 cm", "Wind 20 threads, each 3.00 m long (2 turns), for 2 pieces."),
    (
      "mill_turn = 380 cm\ncopies = 3",
      "For warp 1, wind 10 threads, each 3.80 m long (1 turn), and weave 3 band.",
    ),
  )
  on_machine(() => {
    pictures = ["out/cloth.png", "out/strip-ground.png", "out/strip-band.png"]
    expect weave_into_out(meter_of("ground band ground", [])).exit_code == 0
    without_mill = pictures.map(file => read_file_bytes(file))
    expect weave_into_out(meter_of("ground band ground", [settings])).exit_code == 0
    expect pictures.map(file => read_file_bytes(file)) == without_mill
    expect read_file("out/instructions.txt") is some(sheet) and sheet.contains("\n  {line}\n")
  })
}

test "a mill's turn of nothing, or in passes, is a mistake" with scenarios {
  (turn, message) = each(
    ("0 cm", "21:13: a length has to be from 1 to 2,147,483,647"),
    ("40 passes", "21:16: expected cm or m, but found 'p'"),
  )
  expect_mistakes(meter_of("ground band ground", ["mill_turn = {turn}"]), ["next.weave:{message}"])
}
