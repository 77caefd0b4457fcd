// The sheet that tells workers what to pull from which container, and what the order still lacks.
import unicode
import ./goods { Lot }
import ./notation { lot_text, product_text, stack_text }
import ./order { Order, units_by_product }
import ./picking { Pick }
import ./recalls { Recall, Recalls, is_recalled, locate }
import ./stock { ContainerId, Holding, held_at }
import ./warehouse { Warehouse }

pub fn write(warehouse: Warehouse, order: Order, recalls: Recalls, picks: [Pick]) -> Text {
  recalled = locate(warehouse.stock, recalls)
  var sheet = "PICK SHEET\n"
  if not recalled.is_empty() { sheet.add("Carry out the recall sheet first.\n") }
  if order.is_empty() { return sheet + "\nNothing is ordered.\n" }

  cautions = cautions_for(warehouse, recalled, Set.of(picks.map(pick => pick.share.container)))
  lookalikes = recalls.lookalikes(picks.map(pick => pick.share.lot))
  for container, picks_here in picks.group_by(pick => pick.share.container) {
    sheet.add("\nFrom {warehouse.location(container)}\n")
    for held in cautions.get(container) else [] {
      sheet.add(caution_text(warehouse, container, held))
    }

    for pick in picks_here { sheet.add(pick_text(pick, recalls, lookalikes)) }
  }

  sheet + "\n" + summary(order, picks, recalled, clean_reserved(warehouse, recalls))
}

// For each container that's visited, the recalled goods that it has, and then those that the
// containers inside it have.
fn cautions_for(
  warehouse: Warehouse,
  recalled: [Holding],
  visited: Set<ContainerId>,
) -> Map<ContainerId, List<Holding>> {
  // A picker is warned of the recalled goods that are anywhere inside the container, and no others.
  claim every container in visited {
    every held: Holding {
      (result.get(container) else []).has(held)
        == (recalled.has(held) and warehouse.encloses(container, held.container))
    }
  }

  var cautions = recalled.group_by(held => held.container)
  for at, held in recalled {
    invariant every container in visited {
      every other: Holding {
        (cautions.get(container) else []).has(other)
          == (recalled.has(other) and other.container == container
            or recalled[..at].has(other) and warehouse.encloses(container, other.container))
      }
    }

    spec before = cautions
    outers = warehouse.around(held.container)
    for step, outer in outers {
      invariant every container in visited {
        every other: Holding {
          (cautions.get(container) else []).has(other)
            == ((before.get(container) else []).has(other)
              or other == held and outers[..step].has(container))
        }
      }

      if visited.has(outer) { cautions.get_or_insert(outer, []).push(held) }
    }
  }

  cautions
}

fn caution_text(warehouse: Warehouse, visited: ContainerId, held: Holding) -> Text {
  place = if held.container == visited {
    ""
  } else {
    " ({warehouse.placement_text(held.container)})"
  }

  "  CAUTION: don't pick {lot_text(held.lot)}, which is recalled{place}\n"
}

fn pick_text(pick: Pick, recalls: Recalls, lookalikes: Map<Lot, List<Recall>>) -> Text {
  var text = "  [ ] {pick.share.units.with_commas()} {lot_text(pick.share.lot)}\n"
  for recall in lookalikes.get(pick.share.lot) else [] {
    text.add("        CHECK first: this resembles {recall.text()}, which is recalled\n")
  }

  for stack in pick.opened {
    mark = if recalls.reach(stack.goods) { " (unless opened for the recall)" } else { "" }
    text.add("        open {stack_text(stack)}{mark}\n")
  }

  for stack in pick.pulled {
    text.add(
      "        pull {if stack.goods is :unit(_) { "{stack.count} loose" } else { stack_text(stack) }}\n"
    )
  }

  text
}

// The goods that only a reservation keeps from an order. Recalled ones are counted as that.
fn clean_reserved(warehouse: Warehouse, recalls: Recalls) -> List<Holding> {
  claim every container: ContainerId, lot: Lot {
    held_at(result, container, lot)
      == if warehouse.is_reserved(container) and not is_recalled(recalls, lot) {
        warehouse.stock.units_at(container, lot)
      } else {
        0
      }
  }

  reserved = warehouse.reserved_containers()
  if reserved.is_empty() { return [] }
  warehouse.stock.holdings()
    .filter(held => reserved.has(held.container) and not recalls.cover(held.lot))
}

fn summary(order: Order, picks: [Pick], recalled: [Holding], reserved: [Holding]) -> Text {
  picked = units_by_product(picks.map(pick => pick.share))
  recalled_units = units_by_product(recalled)
  reserved_units = units_by_product(reserved)
  var rows: List<List<Text>> = [["Product", "Ordered", "Picked"]]
  for product, ordered in order {
    units = picked.get(product) else 0
    var row: List<Text> = [product_text(product), ordered.with_commas(), units.with_commas()]
    if units < ordered {
      reason = shortage_reason(units, recalled_units.get(product), reserved_units.get(product))
      row.push("SHORT by {(ordered - units).with_commas()} ({reason})")
    }

    rows.push(row)
  }

  unicode.format_table(rows, [:left, :right, :right])
}

fn shortage_reason(picked: Int, recalled: Int?, reserved: Int?) -> Text {
  var reasons = List<Text>()
  if recalled is some(count) { reasons.push("{count.with_commas()} recalled") }
  if reserved is some(count) { reasons.push("{count.with_commas()} reserved") }
  if not reasons.is_empty() { return reasons.join(", ") }
  if picked == 0 { "not in stock" } else { "no more in stock" }
}
