// A model of the warehouse that keeps every single unit and package apart, to check the printed
// sheets against. It's written from the spec and NOTES.md, and shares no code with the program.
import ./model_items { Batch, Item, describe, dig_out, sealed, units_in }

pub type Few = Int where 1 <= it <= 3
pub type Amount = Int where 1 <= it <= 40
pub type Place = Int where 0 <= it <= 2

pub type Thing =
  | unit(Batch)
  | pack(Few, Batch)
  | case(packs: Few, Few, Batch)
  | mixed(Few, Batch, Few, Batch)

// One of the things is then carried whole along `route`.
pub data Donation { count: Few, thing: Thing, place: Place, route: List<Place> }

// `which` chooses among the packages that the first place has by then, at any depth.
pub type Repacking =
  | units(Amount, Batch, Place, Place)
  | packages(Few, which: u8, Place, Place)
  | open(Few, which: u8, Place)
  | everything(Place, Place)

fn Thing.text(self) -> Text {
  match self {
    :unit(batch) => batch.text
    :pack(n, batch) => "pack of {n} {batch.text}"
    :case(packs, n, batch) => "case of {packs} packs of {n} {batch.text}"
    :mixed(n, first, m, second) => "case \{ {n} {first.text}, 1 pack of {m} {second.text} }"
  }
}

fn Thing.item(self) -> Item {
  match self {
    :unit(batch) => :unit(batch)
    :pack(n, batch) => pack_of(n, batch)
    :case(packs, n, batch) => sealed("case", List.filled(packs, pack_of(n, batch)))
    :mixed(n, first, m, second) =>
      sealed("case", List.filled(n, Item.unit(first)) + [pack_of(m, second)])
  }
}

fn pack_of(count: Few, batch: Batch) -> Item {
  sealed("pack", List.filled(count, Item.unit(batch)))
}

// Items that a line of the file brought or moved.
pub data Trip { line: Int, route: Text, items: List<Item> }

// `boxes` has what lies in the boxes labeled 0, 1 and 2, and `lines` the file that says so.
pub type Model {
  pub readonly boxes: List<List<Item>>,
  pub readonly lines: List<Text> = [],
  pub readonly trips: List<Trip> = [],
}

pub fn Model.new(donations: [Donation], repackings: [Repacking]) -> Model {
  var model = Model { boxes: [[], [], []] }
  for place in 0..3 {
    model.lines.push("box {place} \{")
    for donation in donations.filter(each_one => each_one.place == place) {
      model.lines.push("{donation.count} {donation.thing.text()}")
      model.set_down(List.filled(donation.count, donation.thing.item()), none, place)
    }

    model.lines.push("}")
  }

  for donation in donations {
    var from = donation.place
    for to in donation.route {
      model.carry(1, donation.thing.item(), from, to)
      from = to
    }
  }

  for repacking in repackings { model.repack(repacking) }
  model
}

// Does as much of it as can be done, which may be nothing.
fn Model.repack(edit self, repacking: Repacking) {
  match repacking {
    :units(amount, batch, from, to) => @carry(amount, :unit(batch), from, to)
    :packages(count, which, from, to) => if @package_at(from, which) is some(package) {
      @carry(count, package, from, to)
    }
    :open(count, which, place) => if @package_at(place, which) is some(package) {
      @open(count, package, place)
    }
    :everything(from, to) => @carry_all(from, to)
  }
}

fn Model.package_at(self, place: Place, which: u8) -> Item? {
  packages = @boxes[place].flat_map(item => item.parts()).filter(part => part is :package(_, _))
  if packages.is_empty() { none } else { packages[Int(which) % packages.size] }
}

fn Model.carry(edit self, most: Int, item: Item, from: Place, to: Place) {
  count = min(most, @copies(from, item))
  if from == to or count == 0 { return }
  @lines.push("move {describe(count, item)} from {from} to {to}")
  items = dig_out(edit @boxes[from], count, item)
  @set_down(items, from, to)
}

fn Model.carry_all(edit self, from: Place, to: Place) {
  if from == to { return }
  @lines.push("move all from {from} to {to}")
  items = replace(edit @boxes[from], [])
  @set_down(items, from, to)
}

fn Model.set_down(edit self, items: [Item], from: Place?, to: Place) {
  route = if from is some(source) { "moved from box {source} to" } else { "arrived with" }
  @trips.push(Trip { line: @lines.size, route: "{route} box {to}", items })
  @boxes[to].extend(items)
}

fn Model.open(edit self, most: Int, package: Item, place: Place) {
  count = min(most, @copies(place, package))
  @lines.push("open {describe(count, package)} in {place}")
  for dug in dig_out(edit @boxes[place], count, package) { @boxes[place].append(dug.contents()) }
}

fn Model.copies(self, place: Int, item: Item) -> Int {
  @boxes[place].sum(each_one => each_one.copies_of(item))
}

pub fn Model.held(self, place: Int, batch: Batch) -> Int { @copies(place, :unit(batch)) }

pub fn Model.total(self, batch: Batch) -> Int {
  @boxes.sum(items => items.sum(item => item.copies_of(:unit(batch))))
}

// The lots in a container, in the order in which a search would come to them.
pub fn Model.lots_at(self, place: Int) -> List<Batch> { Set.of(units_in(@boxes[place])).keys() }
