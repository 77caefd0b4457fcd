// What several statements of a stock file share: naming a container that's here, and the mistake of
// asking one for more than it has.
import ./goods
import ./notation
import ./packing
import ./stock
import ./syntax
import ./warehouse

pub fn read_label(warehouse: warehouse.Warehouse, edit reader: syntax.Reader) -> stock.ContainerId {
  at = reader.next.at
  label = notation.read_code(edit reader, "a label")
  id = warehouse.find(label) else fail syntax.mistake(
    at,
    "no container is labeled {notation.code_text(label)} before this line",
  )
  if warehouse.departure_text(id) is some(departure) { fail syntax.mistake(at, departure) }
  id
}

// Shows how the container has those lots packed, since the line may only have misdescribed that.
pub fn too_few(
  warehouse: warehouse.Warehouse,
  place: stock.ContainerId,
  wanted: goods.Stack,
  available: Int,
  at: Size,
) -> syntax.Mistake {
  lots = goods.tally([wanted]).keys()
  related = warehouse.stock.contents[place]
    .filter(stack => lots.any(lot => packing.count_in(stack.goods, :unit(lot)) > 0))
    .map(stack => notation.stack_text(stack))
  var problem =
    "this needs {notation.stack_text(wanted)}, but by now {warehouse.name(place)} has {available}"
  if not related.is_empty() { problem.add(" (it holds {related.join(", ")})") }
  if wanted.goods is :package(_, _) {
    problem.add(
      ". If a different package was opened earlier, an `open` line at that point will say so"
    )
  }

  syntax.mistake(at, problem)
}
