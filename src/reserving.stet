// The lines of a stock file that keep a labeled container back from orders, or let it go again.
import ./syntax { Reader, mistake }
import ./warehouse { Source, Warehouse }
import ./statement_parts

pub fn starts_line(reader: Reader) -> Bool {
  reader.next.is_word("reserve") or reader.next.is_word("release")
}

// reserve LABEL
// release LABEL
pub fn apply_line(edit warehouse: Warehouse, edit reader: Reader, source: Source) {
  is_reserving = reader.advance().is_word("reserve")
  at = reader.next.at
  id = statement_parts.read_label(warehouse, edit reader)
  if is_reserving {
    if warehouse.reservations.get(id) is some(earlier) {
      fail mistake(at, "{warehouse.name(id)} is already reserved, at {earlier}")
    }

    warehouse.reserve(id, source)
  } else {
    if not warehouse.reservations.has(id) {
      fail mistake(at, "{warehouse.name(id)} has no `reserve` of its own to release")
    }

    warehouse.release(id)
  }
}
