// The limit of 10^18 on a count, a cost or a length.
import server/scenarios { CommandResult }
import ./designs { Supply, meter_of }
import ./machine { expect_mistakes, on_machine, told, weave_into_out }

const too_much = "a count, a cost or a length in cm would be over 10^18"

// This takes 510,000,000 cm of indigo, so with the stock, its cones alone cost 10^18.
fn costly(gold_price: Int) -> Text {
  settings = ["copies = 100000", "take_up = 0%", "loom_waste = 0 m"]
  meter_of("ground band", settings, [
    Supply { yarn: "indigo", cone: "1 cm", price: 2_000_000_000, stock: "100000 m" },
    Supply { yarn: "gold", cone: "1 cm", price: gold_price },
  ])
}

test "an order whose warp is over 10^18 cm is a mistake" with scenarios {
  settings = ["copies = 2147483647", "loom_waste = 21474000 m", "longest_warp = 21474002 m"]
  expect_mistakes(meter_of("ground band", settings), [too_much])
}

test "a cost over 10^18 is a mistake" with scenarios {
  supplies = [Supply { yarn: "indigo", cone: "1 cm", price: 2_000_000_000 }]
  expect_mistakes(meter_of("ground", ["copies = 2000000000"], supplies), [too_much])
}

test "the costs may add up to 10^18, but to no more" with scenarios {
  on_machine(() => {
    expect weave_into_out(costly(0)).stdout.contains("  1,000,000,000,000,000,000\n\n")
    expect weave_into_out(costly(1)) == CommandResult { exit_code: 1, stderr: told([too_much]) }
  })
}
