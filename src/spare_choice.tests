fn pile(oldest_id: Int, floor_id: Int, sku: Text, is_in_cupboard: Bool = true) -> Pile {
  Pile { floor_id, sku, is_in_cupboard, oldest_id }
}

test "spares go by place, then the type that was claimed, and then age" {
  taker = Taker { floor_id: 1, skus: ["A", "B", "C"], claimed_sku: "B", claimed_cupboard: 2 }
  var piles: List<Pile> = [
    pile(1, 2, "B"),
    pile(2, 1, "A", is_in_cupboard: false),
    pile(3, 1, "B", is_in_cupboard: false),
    pile(5, 1, "A"),
    pile(4, 1, "C"),
    pile(6, 1, "B"),
    pile(7, 1, "D"),
    pile(8, 2, "A"),
    pile(9, 2, "B", is_in_cupboard: false),
    pile(10, 3, "B"),
  ]
  var used = List<Int>()
  while choose(taker, piles) is some(chosen) {
    used.push(chosen.oldest_id)
    piles.retain(each => each != chosen)
  }

  expect used == [6, 4, 5, 3, 2, 1]
}
