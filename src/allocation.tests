fn wants(floor_id: Int, skus: List<Text>) -> Demand { Demand { printer_id: 0, floor_id, skus } }

fn one(stage: Stage, floor_id: Int, sku: Text) -> Supply {
  Supply { stage, floor_id, sku, quantity: 1 }
}

test "a spare stays on its floor if a printer there needs it" {
  demands = [wants(1, ["A"]), wants(2, ["A"])]
  expect allocate(demands, [one(:in_cupboard, 2, "A")]) == [none, some(0)]
}

test "otherwise the printer that has waited longest gets it" {
  demands = [wants(1, ["A"]), wants(2, ["A"])]
  expect allocate(demands, [one(:in_cupboard, 3, "A")]) == [some(0), none]
}

test "the nearest cartridges go first" {
  supplies = [
    one(:on_order, 2, "A"),
    one(:on_order, 1, "A"),
    one(:in_transit, 2, "A"),
    one(:in_cupboard, 2, "A"),
    one(:in_transit, 1, "A"),
    one(:in_cupboard, 1, "A"),
    one(:in_cupboard, 1, "B"),
  ]
  claims = allocate(List.filled(7, wants(1, ["A"])), supplies)
  expect claims == [some(5), some(4), some(3), some(2), some(1), some(0), none]
}

test "a printer with a choice leaves the type that another depends on" {
  supplies = [one(:in_cupboard, 1, "A"), one(:in_cupboard, 1, "B")]
  expect allocate([wants(1, ["A", "B"]), wants(1, ["A"])], supplies) == [some(1), some(0)]
}

test "an order goes to the printer that it was placed for, or else to any" {
  order = Supply { ..one(:on_order, 1, "A"), ordered_for: 7 }
  expect allocate([wants(1, ["A"]), Demand { ..wants(1, ["A"]), printer_id: 7 }], [order])
    == [none, some(0)]
  expect allocate([wants(2, ["A"])], [order]) == [some(0)]
}

test "an empty building has nothing to share" {
  expect allocate([], [one(:in_cupboard, 1, "A")]) == []
  expect allocate([wants(1, ["A"])], []) == [none]
}
