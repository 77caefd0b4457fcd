// The lines of a stock file that say what was shipped or discarded. They record what happened, so
// they may take recalled goods.
import ./notation { read_agency, read_stack }
import ./repacking { read_label, too_few }
import ./syntax { Reader }
import ./warehouse { Fate, Source, Warehouse }

pub fn starts_line(reader: Reader) -> Bool {
  reader.next.is_word("ship") or reader.next.is_word("discard")
}

// ship GOODS from LABEL to AGENCY
// discard GOODS from LABEL
pub fn apply_line(edit warehouse: Warehouse, edit reader: Reader, source: Source) {
  is_shipped = reader.advance().is_word("ship")
  at = reader.next.at
  stack = read_stack(edit reader)
  reader.need("from")
  from = read_label(warehouse, edit reader)
  fate = read_fate(edit reader, is_shipped)
  warehouse.send(from, stack, fate, source) catch e {
    fail too_few(warehouse, from, stack, e.available, at)
  }
}

fn read_fate(edit reader: Reader, is_shipped: Bool) -> Fate {
  if not is_shipped { return :discarded }
  reader.need("to")
  :shipped(read_agency(edit reader))
}
