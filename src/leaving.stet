// The lines of a stock file that say what was shipped or discarded. They record what happened, so
// they may take recalled goods.
import ./notation { kind_named, read_agency, read_stack }
import ./statement_parts { read_label, too_few }
import ./syntax { Reader, mistake }
import ./warehouse { Fate, Source, Warehouse }

pub fn apply(edit warehouse: Warehouse, edit reader: Reader, is_shipped: Bool, source: Source) {
  if kind_named(reader.next) is none {
    apply_to_goods(edit warehouse, edit reader, is_shipped, source)
  } else {
    apply_to_container(edit warehouse, edit reader, is_shipped, source)
  }
}

// ship GOODS from LABEL to AGENCY
// discard GOODS from LABEL
fn apply_to_goods(
  edit warehouse: Warehouse,
  edit reader: Reader,
  is_shipped: Bool,
  source: Source,
) {
  at = reader.next.at
  stack = read_stack(edit reader)
  reader.need("from")
  from = read_label(warehouse, edit reader)
  fate = read_fate(edit reader, is_shipped)
  warehouse.send(from, stack, fate, source) catch e {
    fail too_few(warehouse, from, stack, e.available, at)
  }
}

// ship KIND LABEL to AGENCY
// discard KIND LABEL
fn apply_to_container(
  edit warehouse: Warehouse,
  edit reader: Reader,
  is_shipped: Bool,
  source: Source,
) {
  kind = reader.advance()
  id = read_label(warehouse, edit reader)
  if not kind.is_word(warehouse.containers[id].kind.name) {
    fail mistake(kind.at, "this says `{kind.text}`, but the label is on {warehouse.name(id)}")
  }

  fate = read_fate(edit reader, is_shipped)
  warehouse.send_container(id, fate, source)
}

fn read_fate(edit reader: Reader, is_shipped: Bool) -> Fate {
  if not is_shipped { return :discarded }
  reader.need("to")
  :shipped(read_agency(edit reader))
}
