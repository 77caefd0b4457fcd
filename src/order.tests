import ./samples { order_of, warehouse_of }

fn picks_for(order: Str, recalled: Str) -> List<Text> {
  warehouse = warehouse_of("""
    pallet P1 \{ 10 beans lot A, 10 beans lot B, 10 corn lot A }
    pallet P2 \{ 10 beans lot B }
    """)

  allocate(warehouse.stock, order_of(order), recalls.parse(recalled))
    .map(pick => "{warehouse.name(pick.container)}: {pick.units} {notation.lot_text(pick.lot)}")
}

test "an order is filled from the first containers, with a pick for each lot" {
  expect picks_for("21 Beans", "")
    == ["pallet P1: 10 beans lot A", "pallet P1: 10 beans lot B", "pallet P2: 1 beans lot B"]
  expect picks_for("", "").is_empty()
}

test "a recall holds back its own lot and no other" {
  expect picks_for("99 beans\n3 corn\n1 rice", "beans lot A")
    == ["pallet P1: 10 beans lot B", "pallet P1: 3 corn lot A", "pallet P2: 10 beans lot B"]
}

test "an order that could be misread is refused" {
  expect order_of("2 cases of beans") fails syntax.Mistake { at: 2, .. }
  expect order_of("2 black beans") fails syntax.Mistake { at: 8, .. }
  expect order_of("2 beans lot A") fails syntax.Mistake { at: 8, .. }
  expect order_of("2 beans\n3 BEANS") fails syntax.Mistake {
    at: 10,
    message: "an earlier line already orders 2 beans",
  }
}
