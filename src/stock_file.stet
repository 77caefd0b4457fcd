// Reads the files that describe pallets and what became of them, and applies each statement as it's
// read.
import scan
import ./goods { Kind, Lot }
import ./leaving
import ./notation { kind_named, read_code, read_list, read_stack }
import ./repacking
import ./reserving
import ./stock { ContainerId }
import ./syntax { Reader, mistake }
import ./warehouse { Container, Source, Warehouse }

// The first word of a statement that isn't a container's description.
type Keyword = move | open | put | take | ship | discard | reserve | release

type File { name: Str, lines: scan.LineIndex }

fn File.source(self, at: Size) -> Source { "{@name}:{@lines.line_at(at)}" }

pub fn apply(edit warehouse: Warehouse, file_name: Str, text: Str) {
  file = File { name: file_name, lines: scan.LineIndex(text) }
  var reader = Reader(text)
  while reader.find_line() {
    if kind_named(reader.next) is some(kind) {
      read_container(edit warehouse, edit reader, file, kind, none, 0)
    } else {
      source = file.source(reader.next.at)
      keyword = read_keyword(edit reader)
      apply_statement(edit warehouse, edit reader, keyword, source)
    }

    reader.need_line_end()
  }
}

fn read_keyword(edit reader: Reader) -> Keyword {
  for keyword in Keyword.all {
    if reader.eat(keyword.name) { return keyword }
  }

  keywords = Keyword.all.map(keyword => "`{keyword.name}`").join(", ")
  fail reader.expected("{keywords} or a container such as `pallet P1`")
}

// Reads what follows the keyword, and applies it.
fn apply_statement(
  edit warehouse: Warehouse,
  edit reader: Reader,
  keyword: Keyword,
  source: Source,
) {
  // Whatever any other statement says, it never creates or loses a unit of any lot.
  claim if keyword is not (:ship | :discard) {
    every lot: Lot {
      warehouse.stock.units(lot) == (old warehouse).stock.units(lot)
    }
  }

  match keyword {
    :move => repacking.apply_move(edit warehouse, edit reader, source)
    :open => repacking.apply_open(edit warehouse, edit reader)
    :put => repacking.apply_put(edit warehouse, edit reader)
    :take => repacking.apply_take(edit warehouse, edit reader)
    :ship => leaving.apply(edit warehouse, edit reader, is_shipped: true, source)
    :discard => leaving.apply(edit warehouse, edit reader, is_shipped: false, source)
    :reserve => reserving.apply_reserve(edit warehouse, edit reader, source)
    :release => reserving.apply_release(edit warehouse, edit reader)
  }
}

// Reads `KIND LABEL`, and the contents in braces and the total that may follow.
fn read_container(
  edit warehouse: Warehouse,
  edit reader: Reader,
  file: File,
  kind: Kind,
  outer: ContainerId?,
  depth: Int,
) {
  word = reader.advance()
  at = word.at
  if depth > notation.max_nesting { fail notation.too_deep(at) }

  // The goods are counted once, so `pallets P1-P4` mustn't pass for one pallet.
  if word.is_word(kind.plural) {
    fail mistake(
      at,
      "expected a count before `{kind.plural}`, or `{kind.name}` and the label of just one",
    )
  }

  if reader.next.is_word("of") {
    fail mistake(at, "expected a count before this, or a label after")
  }

  label_at = reader.next.at
  label = read_code(edit reader, "a label")
  if warehouse.find(label) is some(other) {
    if warehouse.departure_text(other) is some(departure) {
      fail mistake(label_at, "{departure}, and its label can't be used again")
    }

    first_use = warehouse.containers[other].described_at
    fail mistake(label_at, "{warehouse.name(other)} already has this label, at {first_use}")
  }

  id = warehouse.add_container(Container { kind, label, described_at: file.source(at), outer })
  units_before = warehouse.stock.units_received
  opened_at = reader.next.at
  if reader.eat("\{") {
    read_list(edit reader, opened_at, (edit entry) => {
      if kind_named(entry.next) is some(inner_kind) {
        read_container(edit warehouse, edit entry, file, inner_kind, id, depth + 1)
      } else {
        read_donation(edit warehouse, edit entry, file, id, depth)
      }
    })
  }

  notation.check_stated_total(edit reader, warehouse.stock.units_received - units_before)
}

fn read_donation(
  edit warehouse: Warehouse,
  edit reader: Reader,
  file: File,
  into: ContainerId,
  depth: Int,
) {
  at = reader.next.at
  stack = read_stack(edit reader, depth)
  warehouse.receive(into, stack, file.source(at)) catch _ { fail notation.too_many(at) }
}
