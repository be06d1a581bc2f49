// Which of the cartridges on the books a replacement is taken to have used.
import sql { Row }

// The unused cartridges of one type that are in a floor's cupboard, or on their way to it.
pub data Pile is Row { floor_id: Int, sku: Text, is_in_cupboard: Bool, oldest_id: Int }

// Where a printer is, which types fit the color that was replaced, and what it had claimed for it.
pub data Taker is Row {
  floor_id: Int,
  skus: List<Text>,
  claimed_sku: Text? = none,
  claimed_cupboard: Int? = none,  // The floor, if what it claimed is in a cupboard.
}

// People look in their own floor's cupboard first. If that has nothing that fits, one that was on
// its way there must have arrived, or else they fetched the spare that was suggested. Of equals,
// the type that the printer claimed goes first. It's none for a pile that they wouldn't have used.
fn Taker.rank(self, pile: Pile) -> Int? {
  if not @skus.has(pile.sku) { return none }
  is_claimed_type = @claimed_sku == pile.sku
  if pile.floor_id == @floor_id {
    return (if pile.is_in_cupboard { 0 } else { 2 }) + (if is_claimed_type { 0 } else { 1 })
  }

  if pile.is_in_cupboard and is_claimed_type and @claimed_cupboard == pile.floor_id {
    4
  } else {
    none
  }
}

// Of piles that rank the same, it takes the one with the oldest cartridge.
pub fn choose(taker: Taker, piles: [Pile]) -> Pile? {
  // It's a spare that fits and is within reach, and there's one whenever the books have one.
  claim if result is some(chosen) { piles.has(chosen) and taker.can_reach(chosen) }
  claim if result is none {
    every pile in piles { not taker.can_reach(pile) }
  }

  // Nothing is taken from further away than it has to be.
  claim every pile in piles {
    if taker.can_reach(pile) and pile.floor_id == taker.floor_id {
      result is some(chosen)
        and chosen.floor_id == taker.floor_id
        and (chosen.is_in_cupboard or not pile.is_in_cupboard)
    }
  }

  piles
    .filter(pile => taker.rank(pile) is not none)
    .min_by(pile => (taker.rank(pile) else 0, pile.oldest_id))
}

spec fn Taker.can_reach(self, pile: Pile) -> Bool {
  is_claimed =
    pile.is_in_cupboard and @claimed_cupboard == pile.floor_id and @claimed_sku == pile.sku
  @skus.has(pile.sku) and (pile.floor_id == @floor_id or is_claimed)
}
