// The lines of a stock file that keep a labeled container back from orders, or let it go again.
import ./statement_parts { read_label }
import ./syntax { Reader, mistake }
import ./warehouse { Source, Warehouse }

// reserve LABEL
pub fn apply_reserve(edit warehouse: Warehouse, edit reader: Reader, source: Source) {
  at = reader.next.at
  id = read_label(warehouse, edit reader)
  if warehouse.reservations.get(id) is some(earlier) {
    fail mistake(at, "{warehouse.name(id)} is already reserved, at {earlier}")
  }

  warehouse.reserve(id, source)
}

// release LABEL
pub fn apply_release(edit warehouse: Warehouse, edit reader: Reader) {
  at = reader.next.at
  id = read_label(warehouse, edit reader)
  if not warehouse.reservations.has(id) {
    fail mistake(at, "{warehouse.name(id)} has no `reserve` of its own to release")
  }

  warehouse.release(id)
}
