import ./samples { order_of, warehouse_of }

fn picks_for(order: Str, recalled: Str) -> List<Text> {
  warehouse = warehouse_of("""
    pallet P1 \{ 10 beans lot A, 10 beans lot B, 10 corn lot A }
    pallet P2 \{ 10 beans lot B }
    """)

  allocate(warehouse, order_of(order), recalls.parse(recalled))
    .map(pick => "{warehouse.name(pick.container)}: {pick.units} {notation.lot_text(pick.lot)}")
}

test "an order is filled from the first containers, with a pick for each lot" {
  expect picks_for("21 Beans", "")
    == ["pallet P1: 10 beans lot A", "pallet P1: 10 beans lot B", "pallet P2: 1 beans lot B"]
  expect picks_for("", "").is_empty()
}

test "a recall holds back its own lot and no other" {
  expect picks_for("99 beans\n3 corn\n1 rice", "beans lot A")
    == ["pallet P1: 10 beans lot B", "pallet P1: 3 corn lot A", "pallet P2: 10 beans lot B"]
}

test "an order that could be misread is refused" {
  expect order_of("2 cases of beans") fails syntax.Mistake { at: 2, .. }
  expect order_of("2 black beans") fails syntax.Mistake { at: 8, .. }
  expect order_of("2 beans lot A") fails syntax.Mistake { at: 8, .. }
  expect order_of("2 beans\n3 BEANS") fails syntax.Mistake {
    at: 10,
    message: "an earlier line already orders 2 beans",
  }
}

// Each container has its own power of two, so the total says which were picked from.
fn units_free_after(lines: Str) -> Int {
  warehouse = warehouse_of("""
    pallet P1 \{ 1 corn lot A, crate C1 \{ 2 corn lot A, bag G1 \{ 4 corn lot A } } }
    box M1 \{ 8 corn lot A }
    {lines}
    """)

  allocate(warehouse, order_of("99 corn"), recalls.parse("")).sum(pick => Int(pick.units))
}

test "a reservation covers all that's inside the container, and nothing around it" {
  expect units_free_after("reserve P1") == 8
  expect units_free_after("reserve C1") == 1 + 8
  expect units_free_after("reserve G1") == 1 + 2 + 8
}

test "what counts is where things stand after the last line" {
  expect units_free_after("reserve P1\ntake C1 from P1") == 2 + 4 + 8
  expect units_free_after("reserve P1\nreserve G1\ntake C1 from P1") == 2 + 8
  expect units_free_after("reserve G1\nput M1 in G1") == 1 + 2
  expect units_free_after("reserve C1\nmove all from C1 to M1") == 15
  expect units_free_after("reserve C1\nmove all from C1 to M1\nmove all from M1 to C1") == 1
}

test "`release` undoes only that label's own `reserve`" {
  expect units_free_after("reserve P1\nreserve C1\nrelease P1") == 1 + 8
  expect units_free_after("reserve P1\nreserve C1\nrelease C1") == 8
  expect units_free_after("reserve P1\nreserve C1\nrelease C1\nrelease P1") == 15
}
