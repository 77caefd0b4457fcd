// What several statements of a stock file share: naming a container that's here, and the mistake of
// asking one for more than it has.
import ./goods { Stack, tally }
import ./notation { code_text, read_code, stack_text }
import ./packing
import ./stock { ContainerId }
import ./syntax { Mistake, Reader, mistake }
import ./warehouse { Warehouse }

pub fn read_label(warehouse: Warehouse, edit reader: Reader) -> ContainerId {
  at = reader.next.at
  label = read_code(edit reader, "a label")
  id = warehouse.find(label)
    else fail mistake(at, "no container is labeled {code_text(label)} before this line")
  if warehouse.departure_text(id) is some(departure) { fail mistake(at, departure) }
  id
}

// Shows how the container has those lots packed, since the line may only have misdescribed that.
pub fn too_few(
  warehouse: Warehouse,
  place: ContainerId,
  wanted: Stack,
  available: Int,
  at: Size,
) -> Mistake {
  lots = tally([wanted]).keys()
  related = warehouse.stock.contents[place]
    .filter(stack => lots.any(lot => packing.count_in(stack.goods, :unit(lot)) > 0))
    .map(stack => stack_text(stack))
  var problem =
    "this needs {stack_text(wanted)}, but by now {warehouse.name(place)} has {available}"
  if not related.is_empty() { problem.add(" (it holds {related.join(", ")})") }
  if wanted.goods is :package(_, _) {
    problem.add(
      ". If a different package was opened earlier, an `open` line at that point will say so"
    )
  }

  mistake(at, problem)
}
