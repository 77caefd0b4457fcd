// A model of the warehouse that keeps every single unit and package apart, to check the printed
// sheets against. It's written from the spec and NOTES.md, and shares no code with the program.
import ./model_items { Batch, Item, describe, dig_out, sealed }

pub type Few = Int where 1 <= it <= 3
pub type Amount = Int where 1 <= it <= 40
pub type Place = Int where 0 <= it <= 2

pub type Thing =
  | unit(Batch)
  | pack(Few, Batch)
  | case(packs: Few, Few, Batch)
  | mixed(Few, Batch, Few, Batch)

// One of the things is then carried whole along `route`.
pub data Donation { count: Few, thing: Thing, place: Place, route: List<Place> }

// `which` chooses among the packages that the first place has by then, at any depth.
pub type Repacking =
  | units(Amount, Batch, Place, Place)
  | packages(Few, which: u8, Place, Place)
  | open(Few, which: u8, Place)
  | everything(Place, Place)

fn Thing.text(self) -> Text {
  match self {
    :unit(batch) => batch.text
    :pack(n, batch) => "pack of {n} {batch.text}"
    :case(packs, n, batch) => "case of {packs} packs of {n} {batch.text}"
    :mixed(n, first, m, second) => "case \{ {n} {first.text}, 1 pack of {m} {second.text} }"
  }
}

fn Thing.item(self) -> Item {
  match self {
    :unit(batch) => :unit(batch)
    :pack(n, batch) => pack_of(n, batch)
    :case(packs, n, batch) => sealed("case", List.filled(packs, pack_of(n, batch)))
    :mixed(n, first, m, second) =>
      sealed("case", List.filled(n, Item.unit(first)) + [pack_of(m, second)])
  }
}

fn pack_of(count: Few, batch: Batch) -> Item {
  sealed("pack", List.filled(count, Item.unit(batch)))
}

// `boxes` has what lies in the boxes labeled 0, 1 and 2, and `lines` the file that says so.
pub type Model { pub readonly boxes: List<List<Item>>, pub readonly lines: List<Text> }

pub fn Model.new(donations: [Donation], repackings: [Repacking]) -> Model {
  var model = Model { boxes: [[], [], []], lines: [] }
  for place in 0..3 {
    model.lines.push("box {place} \{")
    for donation in donations.filter(each_one => each_one.place == place) {
      model.lines.push("{donation.count} {donation.thing.text()}")
      model.boxes[place].append(List.filled(donation.count, donation.thing.item()))
    }

    model.lines.push("}")
  }

  for donation in donations {
    var from = donation.place
    for to in donation.route {
      model.carry(1, donation.thing.item(), from, to)
      from = to
    }
  }

  for repacking in repackings { model.repack(repacking) }
  model
}

// Does as much of it as can be done, which may be nothing.
fn Model.repack(edit self, repacking: Repacking) {
  match repacking {
    :units(amount, batch, from, to) => @carry(amount, :unit(batch), from, to)
    :packages(count, which, from, to) => if @package_at(from, which) is some(package) {
      @carry(count, package, from, to)
    }
    :open(count, which, place) => if @package_at(place, which) is some(package) {
      @open(count, package, place)
    }
    :everything(from, to) => @carry_all(from, to)
  }
}

fn Model.package_at(self, place: Place, which: u8) -> Item? {
  packages = @boxes[place].flat_map(item => item.parts()).filter(part => part is :package(_, _))
  if packages.is_empty() { none } else { packages[Int(which) % packages.size] }
}

fn Model.carry(edit self, most: Int, item: Item, from: Place, to: Place) {
  count = min(most, @copies(from, item))
  if from == to or count == 0 { return }
  @lines.push("move {describe(count, item)} from {from} to {to}")
  @boxes[to].append(dig_out(edit @boxes[from], count, item))
}

fn Model.carry_all(edit self, from: Place, to: Place) {
  if from == to { return }
  @lines.push("move all from {from} to {to}")
  @boxes[to].append(replace(edit @boxes[from], []))
}

fn Model.open(edit self, most: Int, package: Item, place: Place) {
  count = min(most, @copies(place, package))
  @lines.push("open {describe(count, package)} in {place}")
  for dug in dig_out(edit @boxes[place], count, package) { @boxes[place].append(dug.contents()) }
}

fn Model.copies(self, place: Int, item: Item) -> Int {
  @boxes[place].sum(each_one => each_one.copies_of(item))
}

pub fn Model.held(self, place: Int, batch: Batch) -> Int { @copies(place, :unit(batch)) }

pub fn Model.total(self, batch: Batch) -> Int {
  @boxes.sum(items => items.sum(item => item.copies_of(:unit(batch))))
}

pub fn number(word: Str) -> Int {
  word.replace(",", "").to_int() else panic("a number is printed here")
}

pub fn batch_in(line: Str) -> Batch {
  Batch.all.first_where(batch => line.contains(batch.text)) else panic("a lot is printed here")
}

// The boxes to tick, the lines on packaging and the trail each have to account for every unit.
pub fn Model.check_recall_sheet(self, sheet: Str, recalled: [Batch]) {
  var ticked = Map<(Int, Batch), Int>()
  var packaged = Map<(Int, Batch), Int>()
  var traced = Map<(Int, Batch), Int>()
  var batch = Batch.beans_a, place = 0
  for line in sheet.lines() {
    match line.words().list() {
      [_, "lot", _, "set", "aside", total, _] => {
        batch = batch_in(line)
        expect number(total) == @total(batch)
      }
      ["[", "]", count, "from", "box", label] => {
        place = number(label)
        ticked.get_or_insert((place, batch), 0) += number(count)
      }
      [count, "loose" | "in", ..] => packaged.get_or_insert((place, batch), 0) += number(count)
      [_, count, "arrived", "with", "box", to] =>
        traced.get_or_insert((number(to), batch), 0) += number(count)
      [_, count, "moved", "from", "box", from, "to", "box", to] => {
        traced.get_or_insert((number(from), batch), 0) -= number(count)
        traced.get_or_insert((number(to), batch), 0) += number(count)
      }
      else => {}
    }
  }

  for box in 0..3 {
    for each_batch in Batch.all {
      units = if recalled.has(each_batch) { @held(box, each_batch) } else { 0 }
      for listed in [ticked, packaged, traced] {
        expect (listed.get((box, each_batch)) else 0) == units
      }
    }
  }
}
