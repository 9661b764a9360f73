// Writes up a cloth for the buyer, who sees the prices, and for the weavers, who must not.
import ./buying { Supplies }
import ./gallery
import ./instructions
import ./loom { Cloth }
import ./report

// The buyer's is printed, and the weavers' is saved in their folder.
pub data Papers { for_buyer: Text, for_weavers: Text }

pub fn write_up(cloth: Cloth, supplies: Supplies, names: gallery.Names) -> Papers {
  summary = report.summary(cloth)
  steps = instructions.write(cloth, names.close_ups)
  Papers { for_buyer: summary.for_buyer(supplies), for_weavers: "{summary.for_weavers()}\n{steps}" }
}

// The weavers' instructions are the same whatever the supplies, so they can't give away a price, a
// cost or a stock. The pictures are drawn from the cloth alone.
pub proof fn supplies_are_kept_from_weavers(
  cloth: Cloth,
  names: gallery.Names,
  some_supplies: Supplies,
  others: Supplies,
) {
  claim if write_up(cloth, some_supplies, names) returns first {
    if write_up(cloth, others, names) returns second { first.for_weavers == second.for_weavers }
  }
}
