// The cones, what's left over and the cost, for 700 cm of warp and 300 cm of weft, at 40 a cone.
fn buy(cone_cm: Count, stock_cm: Centimeters) -> (i128, i128, i128) {
  need = Need { threads: 1, passes: 1, warp_cm: 700, weft_cm: 300 }
  bought = purchase(need, Supply { cone_cm, price: 40, stock_cm })
  (bought.cones, bought.left_over_cm, bought.cost)
}

test buy {
  500, 0    => (2, 0, 80)
  499, 0    => (3, 497, 120)
  499, 2    => (2, 0, 80)
  500, 999  => (1, 499, 40)
  500, 1000 => (0, 0, 0)
  500, 9000 => (0, 8000, 0)
}
