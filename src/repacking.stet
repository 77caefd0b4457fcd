// The lines of a stock file that say what volunteers did with goods that were already described.
import ./notation { read_stack }
import ./statement_parts { read_label, too_few }
import ./stock { ContainerId }
import ./syntax { Reader, mistake }
import ./warehouse { Source, Warehouse }

// move all from LABEL to LABEL
// move GOODS from LABEL to LABEL
pub fn apply_move(edit warehouse: Warehouse, edit reader: Reader, source: Source) {
  if reader.eat("all") {
    (from, to) = read_route(warehouse, edit reader)
    warehouse.move_all(from, to, source)
    return
  }

  at = reader.next.at
  stack = read_stack(edit reader)
  (from, to) = read_route(warehouse, edit reader)
  warehouse.move(from, to, stack, source) catch e {
    fail too_few(warehouse, from, stack, e.available, at)
  }
}

// open PACKAGES in LABEL
pub fn apply_open(edit warehouse: Warehouse, edit reader: Reader) {
  at = reader.next.at
  packages = read_stack(edit reader)
  if packages.goods is :unit(_) { fail mistake(at, "only a package can be opened") }
  read_in_or_on(edit reader)
  place = read_label(warehouse, edit reader)
  warehouse.open(place, packages) catch e {
    fail too_few(warehouse, place, packages, e.available, at)
  }
}

// put LABEL in LABEL
pub fn apply_put(edit warehouse: Warehouse, edit reader: Reader) {
  id = read_label(warehouse, edit reader)
  read_in_or_on(edit reader)
  at = reader.next.at
  outer = read_label(warehouse, edit reader)
  if not warehouse.put(id, outer) {
    fail mistake(at, "this would put {warehouse.name(id)} inside itself")
  }
}

// take LABEL from LABEL
pub fn apply_take(edit warehouse: Warehouse, edit reader: Reader) {
  id = read_label(warehouse, edit reader)
  reader.need("from")
  at = reader.next.at
  outer = read_label(warehouse, edit reader)
  if id == outer or not warehouse.is_within(id, outer) {
    fail mistake(at, "{warehouse.name(outer)} doesn't hold {warehouse.location(id)}")
  }

  warehouse.set_apart(id)
}

fn read_in_or_on(edit reader: Reader) {
  if not reader.eat("in") and not reader.eat("on") { fail reader.expected("`in` or `on`") }
}

fn read_route(warehouse: Warehouse, edit reader: Reader) -> (ContainerId, ContainerId) {
  reader.need("from")
  from = read_label(warehouse, edit reader)
  reader.need("to")
  at = reader.next.at
  to = read_label(warehouse, edit reader)
  if from == to {
    fail mistake(at, "this moves goods from {warehouse.name(from)} to itself")
  }

  (from, to)
}
