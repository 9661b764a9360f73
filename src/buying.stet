// Works out how many cones of a yarn to buy. Nothing here is for the weavers, so a supply is kept
// apart from the cloth.
import ./loom { Centimeters, Count, YarnId, max_count }
import ./yarn { Need }

pub type Price = Int where 0 <= it <= max_count

// How a yarn is sold, and how much of it is in hand. `price` is for one cone.
pub data Supply { cone_cm: Count, price: Price, stock_cm: Centimeters }

pub type Supplies = Map<YarnId, Supply>

pub data Purchase { needed_cm: i128, stock_cm: i128, cones: i128, left_over_cm: i128, cost: i128 }

pub fn purchase(need: Need, supply: Supply) -> Purchase {
  claim result.needed_cm == need.warp_cm + need.weft_cm and result.stock_cm == supply.stock_cm
  claim result.cones >= 0 and result.cost == result.cones * supply.price

  // The stock and the cones cover the warp and the weft, and one cone fewer wouldn't.
  spec in_hand = supply.stock_cm + result.cones * supply.cone_cm
  claim in_hand >= need.warp_cm + need.weft_cm
  claim result.cones == 0 or in_hand - supply.cone_cm < need.warp_cm + need.weft_cm

  // Every centimeter is either used or left over.
  claim in_hand == need.warp_cm + need.weft_cm + result.left_over_cm

  needed_cm = need.warp_cm + need.weft_cm
  lacking_cm = needed_cm - supply.stock_cm
  cones: i128 = if lacking_cm > 0 { (lacking_cm - 1) / supply.cone_cm + 1 } else { 0 }
  Purchase {
    needed_cm,
    stock_cm: supply.stock_cm,
    cones,
    left_over_cm: cones * supply.cone_cm - lacking_cm,
    cost: cones * supply.price,
  }
}
