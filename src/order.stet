// An order, and which lots and containers fill it.
import ./goods { Count, Lot }
import ./notation { kind_named, product_text, read_count, read_product }
import ./recalls { Recalls, is_recalled }
import ./stock { Holding, held_at }
import ./syntax { Reader, mistake }
import ./warehouse { Warehouse }

// The units that are wanted of each product.
pub type Order = Map<Text, Count>

// Each line is `COUNT PRODUCT`.
pub fn add_lines(edit order: Order, text: Str) {
  var reader = Reader(text)
  while reader.find_line() {
    count = read_count(edit reader)
    at = reader.next.at
    if kind_named(reader.next) is not none {
      fail mistake(at, "an order counts single units, as in `48 beans`")
    }

    product = read_product(edit reader)
    if order.get(product) is some(earlier) {
      fail mistake(at, "an earlier line already orders {earlier} {product_text(product)}")
    }

    order[product] = count
    reader.need_line_end()
  }
}

pub spec fn units_of_product(holdings: [Holding], product: Text) -> Int {
  holdings.sum(held => if held.lot.product == product { held.units } else { 0 })
}

pub fn units_by_product(holdings: [Holding]) -> Map<Text, Int> {
  claim every product: Text {
    (result.get(product) else 0) == units_of_product(holdings, product)
  }

  var units = Map<Text, Int>()
  for held in holdings { units.get_or_insert(held.lot.product, 0) += held.units }
  units
}

// The units that are neither recalled nor reserved.
pub spec fn available_units(
  warehouse: Warehouse,
  holdings: [Holding],
  recalls: Recalls,
  product: Text,
) -> Int {
  holdings.sum(
    held => if held.lot.product == product
        and not is_recalled(recalls, held.lot)
        and not warehouse.is_reserved(held.container) {
      held.units
    } else {
      0
    }
  )
}

// Chooses what to pick, from the containers in the order in which they were described.
pub fn allocate(warehouse: Warehouse, order: Order, recalls: Recalls) -> List<Holding> {
  // Nothing that's recalled is picked.
  claim every pick in result { not is_recalled(recalls, pick.lot) }

  // Nor is anything in a reserved container, however deep it lies.
  claim every pick in result { not warehouse.is_reserved(pick.container) }

  // Nobody is sent for more than a container has.
  claim every container: Int, lot: Lot {
    held_at(result, container, lot) <= warehouse.stock.units_at(container, lot)
  }

  // Each product is filled exactly, or else with all of its clean stock that isn't reserved.
  claim every product: Text {
    units_of_product(result, product) == min(
      order.get(product) else 0,
      available_units(warehouse, warehouse.stock.holdings(), recalls, product),
    )
  }

  var picks = List<Holding>(), picked = Map<Text, Int>()
  holdings = warehouse.stock.holdings()
  reserved = warehouse.reserved_containers()
  for at, held in holdings {
    invariant every container: Int, lot: Lot {
      held_at(picks, container, lot) <= held_at(holdings[..at], container, lot)
    }

    invariant every product: Text {
      (picked.get(product) else 0) == units_of_product(picks, product)
    }

    invariant every product: Text {
      (picked.get(product) else 0) == min(
        order.get(product) else 0,
        available_units(warehouse, holdings[..at], recalls, product),
      )
    }

    so_far = picked.get(held.lot.product) else 0
    needed = (order.get(held.lot.product) else 0) - so_far
    if needed == 0 or recalls.cover(held.lot) or reserved.has(held.container) { continue }
    units = min(needed, held.units)
    picks.push(Holding { ..held, units })
    picked[held.lot.product] = so_far + units
  }

  picks
}
