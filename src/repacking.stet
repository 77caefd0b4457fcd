// The lines of a stock file that say what volunteers did with goods that were already described.
import ./goods { Lot, Stack, tally }
import ./notation { code_text, read_code, read_stack, stack_text }
import ./stock { ContainerId }
import ./syntax { Mistake, Reader, mistake }
import ./warehouse { Source, Warehouse }
import ./statement_parts

pub fn apply_line(edit warehouse: Warehouse, edit reader: Reader, source: Source) {
  // Whatever a line says, it never creates or loses a unit of any lot.
  claim every lot: Lot {
    warehouse.stock.units(lot) == (old warehouse).stock.units(lot)
  }

  if reader.eat("move") {
    if reader.eat("all") {
      (from, to) = read_route(warehouse, edit reader)
      warehouse.move_all(from, to, source)
    } else {
      apply_move(edit warehouse, edit reader, source)
    }
  } else if reader.eat("open") {
    apply_open(edit warehouse, edit reader)
  } else if reader.eat("put") {
    apply_put(edit warehouse, edit reader)
  } else if reader.eat("take") {
    apply_take(edit warehouse, edit reader)
  } else {
    fail reader.expected(
      "`move`, `open`, `put`, `take`, `ship`, `discard`, `reserve`, `release`"
        + " or a container such as `pallet P1`"
    )
  }
}

// move GOODS from LABEL to LABEL
fn apply_move(edit warehouse: Warehouse, edit reader: Reader, source: Source) {
  at = reader.next.at
  stack = read_stack(edit reader)
  (from, to) = read_route(warehouse, edit reader)
  warehouse.move(from, to, stack, source) catch e {
    fail statement_parts.too_few(warehouse, from, stack, e.available, at)
  }
}

// open PACKAGES in LABEL
fn apply_open(edit warehouse: Warehouse, edit reader: Reader) {
  at = reader.next.at
  packages = read_stack(edit reader)
  if packages.goods is :unit(_) { fail mistake(at, "only a package can be opened") }
  read_in_or_on(edit reader)
  place = statement_parts.read_label(warehouse, edit reader)
  warehouse.open(place, packages) catch e {
    fail statement_parts.too_few(warehouse, place, packages, e.available, at)
  }
}

// put LABEL in LABEL
fn apply_put(edit warehouse: Warehouse, edit reader: Reader) {
  id = statement_parts.read_label(warehouse, edit reader)
  read_in_or_on(edit reader)
  at = reader.next.at
  outer = statement_parts.read_label(warehouse, edit reader)
  if not warehouse.put(id, outer) {
    fail mistake(at, "this would put {warehouse.name(id)} inside itself")
  }
}

// take LABEL from LABEL
fn apply_take(edit warehouse: Warehouse, edit reader: Reader) {
  id = statement_parts.read_label(warehouse, edit reader)
  reader.need("from")
  at = reader.next.at
  outer = statement_parts.read_label(warehouse, edit reader)
  if id == outer or not warehouse.is_within(id, outer) {
    fail mistake(at, "{warehouse.name(outer)} doesn't hold {warehouse.location(id)}")
  }

  warehouse.set_apart(id)
}

fn read_in_or_on(edit reader: Reader) {
  if not reader.eat("in") and not reader.eat("on") { fail reader.expected("`in` or `on`") }
}

fn read_route(warehouse: Warehouse, edit reader: Reader) -> (ContainerId, ContainerId) {
  reader.need("from")
  from = statement_parts.read_label(warehouse, edit reader)
  reader.need("to")
  at = reader.next.at
  to = statement_parts.read_label(warehouse, edit reader)
  if from == to {
    fail mistake(at, "this moves goods from {warehouse.name(from)} to itself")
  }

  (from, to)
}
