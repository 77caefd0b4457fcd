// The lines of a stock file that say what volunteers did with goods that were already described.
import ./goods { Lot, Stack, tally }
import ./notation { code_text, read_code, read_stack, stack_text }
import ./packing
import ./stock { ContainerId }
import ./syntax { Mistake, Reader, mistake }
import ./warehouse { Source, Warehouse }

pub fn apply_line(edit warehouse: Warehouse, edit reader: Reader, source: Source) {
  // Whatever a line says, it never creates or loses a unit of any lot.
  claim every lot: Lot {
    warehouse.stock.units(lot) == (old warehouse).stock.units(lot)
  }

  if reader.eat("move") {
    if reader.eat("all") {
      (from, to) = read_route(warehouse, edit reader)
      warehouse.move_all(from, to, source)
    } else {
      apply_move(edit warehouse, edit reader, source)
    }
  } else if reader.eat("open") {
    apply_open(edit warehouse, edit reader)
  } else if reader.eat("put") {
    apply_put(edit warehouse, edit reader)
  } else if reader.eat("take") {
    apply_take(edit warehouse, edit reader)
  } else {
    fail reader.expected(
      "`move`, `open`, `put`, `take`, `ship`, `discard`, `reserve`, `release`"
        + " or a container such as `pallet P1`"
    )
  }
}

// move GOODS from LABEL to LABEL
fn apply_move(edit warehouse: Warehouse, edit reader: Reader, source: Source) {
  at = reader.next.at
  stack = read_stack(edit reader)
  (from, to) = read_route(warehouse, edit reader)
  warehouse.move(from, to, stack, source) catch e {
    fail too_few(warehouse, from, stack, e.available, at)
  }
}

// open PACKAGES in LABEL
fn apply_open(edit warehouse: Warehouse, edit reader: Reader) {
  at = reader.next.at
  packages = read_stack(edit reader)
  if packages.goods is :unit(_) { fail mistake(at, "only a package can be opened") }
  read_in_or_on(edit reader)
  place = read_label(warehouse, edit reader)
  warehouse.open(place, packages) catch e {
    fail too_few(warehouse, place, packages, e.available, at)
  }
}

// put LABEL in LABEL
fn apply_put(edit warehouse: Warehouse, edit reader: Reader) {
  id = read_label(warehouse, edit reader)
  read_in_or_on(edit reader)
  at = reader.next.at
  outer = read_label(warehouse, edit reader)
  if not warehouse.put(id, outer) {
    fail mistake(at, "this would put {warehouse.name(id)} inside itself")
  }
}

// take LABEL from LABEL
fn apply_take(edit warehouse: Warehouse, edit reader: Reader) {
  id = read_label(warehouse, edit reader)
  reader.need("from")
  at = reader.next.at
  outer = read_label(warehouse, edit reader)
  if id == outer or not warehouse.is_within(id, outer) {
    fail mistake(at, "{warehouse.name(outer)} doesn't hold {warehouse.location(id)}")
  }

  warehouse.set_apart(id)
}

fn read_in_or_on(edit reader: Reader) {
  if not reader.eat("in") and not reader.eat("on") { fail reader.expected("`in` or `on`") }
}

fn read_route(warehouse: Warehouse, edit reader: Reader) -> (ContainerId, ContainerId) {
  reader.need("from")
  from = read_label(warehouse, edit reader)
  reader.need("to")
  at = reader.next.at
  to = read_label(warehouse, edit reader)
  if from == to {
    fail mistake(at, "this moves goods from {warehouse.name(from)} to itself")
  }

  (from, to)
}

pub fn read_label(warehouse: Warehouse, edit reader: Reader) -> ContainerId {
  at = reader.next.at
  label = read_code(edit reader, "a label")
  id = warehouse.find(label)
    else fail mistake(at, "no container is labeled {code_text(label)} before this line")
  if warehouse.departure_text(id) is some(departure) { fail mistake(at, departure) }
  id
}

// Shows how the container has those lots packed, since the line may only have misdescribed that.
pub fn too_few(
  warehouse: Warehouse,
  place: ContainerId,
  wanted: Stack,
  available: Int,
  at: Size,
) -> Mistake {
  lots = tally([wanted]).keys()
  related = warehouse.stock.contents[place]
    .filter(stack => lots.any(lot => packing.count_in(stack.goods, :unit(lot)) > 0))
    .map(stack => stack_text(stack))
  var problem =
    "this needs {stack_text(wanted)}, but by now {warehouse.name(place)} has {available}"
  if not related.is_empty() { problem.add(" (it holds {related.join(", ")})") }
  if wanted.goods is :package(_, _) {
    problem.add(
      ". If a different package was opened earlier, an `open` line at that point will say so"
    )
  }

  mistake(at, problem)
}
