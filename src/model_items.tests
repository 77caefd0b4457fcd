// The physical things in the model's containers. Nothing here has a count: a case of four packs
// has four items in it.

pub table Batch | product: Str | text: Str {
  beans_a       | "beans"      | "beans lot A"
  beans_b       | "beans"      | "beans lot B"
  corn_a        | "corn"       | "corn lot A"
}

pub type Item = unit(Batch) | package(kind: Text, List<Item>)

// The contents are sorted, so that packages that hold the same things are equal.
pub fn sealed(kind: Str, contents: [Item]) -> Item {
  :package(kind, contents.sorted_by(item => describe(1, item)))
}

pub fn Item.contents(self) -> List<Item> {
  match self {
    :unit(_) => []
    :package(_, contents) => contents
  }
}

// The item itself, and all that's in it at any depth.
pub fn Item.parts(self) -> List<Item> { [self] + @contents().flat_map(inner => inner.parts()) }

pub fn Item.copies_of(self, wanted: Item) -> Int { @parts().count(part => part == wanted) }

pub fn units_in(items: [Item]) -> List<Batch> {
  items
    .flat_map(item => item.parts())
    .filter_map(part => if part is :unit(batch) { batch } else { none })
}

// Each sort of item and how many there are of it, in the order in which they first appear.
pub fn sorts_in(items: [Item]) -> List<(Int, Item)> {
  var sorts = List<Item>()
  for item in items { _ = sorts.push_unique(item) }
  sorts.map(sort => (items.count(item => item == sort), sort))
}

pub fn describe(count: Int, item: Item) -> Text {
  match item {
    :unit(batch) => "{count} {batch.text}"
    :package(kind, contents) => {
      parts = sorts_in(contents).map(((n, sort)) => describe(n, sort))
      inside = if parts.size == 1 { parts[0] } else { "\{ {parts.join(", ")} }" }
      "{count} {kind}{if count == 1 { "" } else { "s" }} of {inside}"
    }
  }
}

// The item has to be lying there, and not sealed in something else.
pub fn lift(edit items: List<Item>, wanted: Item) -> Item {
  at = items.find_last_where(item => item == wanted) else panic("too few are lying there")
  items.remove(at)
}

pub fn lift_named(edit items: List<Item>, count: Int, description: Str) -> List<Item> {
  sort = copy items.first_where(item => describe(count, item) == description)
    else panic("a worker is sent for something that isn't lying there")
  List.filled_by(count, _ => lift(edit items, sort))
}

// Takes some items out as a volunteer is assumed to: what's loose first, and then from the sort of
// package that holds the fewest.
pub fn dig_out(edit items: List<Item>, count: Int, wanted: Item) -> List<Item> {
  loop {
    missing = count - items.count(item => item == wanted)
    if missing <= 0 { break }
    (lying, sort) = sorts_in(items)
        .filter(((_, item)) => item != wanted and item.copies_of(wanted) > 0)
        .min_by(((_, item)) => item.copies_of(wanted))
      else panic("the model only moves what's there")
    for _ in 0..min(lying, missing.ceil_div(sort.copies_of(wanted))) {
      items.append(lift(edit items, sort).contents())
    }
  }

  List.filled_by(count, _ => lift(edit items, wanted))
}
