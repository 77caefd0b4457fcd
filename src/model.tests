// A model of the warehouse that keeps every single unit apart, to check the printed sheets against.
// It's written from the spec, and shares no code with the program.

pub table Batch | product: Str | text: Str {
  beans_a       | "beans"      | "beans lot A"
  beans_b       | "beans"      | "beans lot B"
  corn_a        | "corn"       | "corn lot A"
}

pub type Few = Int where 1 <= it <= 3
pub type Amount = Int where 1 <= it <= 40
pub type Place = Int where 0 <= it <= 2

pub type Thing =
  | unit(Batch)
  | pack(Few, Batch)
  | case(packs: Few, Few, Batch)
  | mixed(Few, Batch, Few, Batch)

// One of the things is then carried whole along `route`.
pub data Donation { count: Few, thing: Thing, place: Place, route: List<Place> }

pub type Repacking = units(Amount, Batch, Place, Place) | everything(Place, Place)

fn Thing.text(self) -> Text {
  match self {
    :unit(batch) => batch.text
    :pack(n, batch) => "pack of {n} {batch.text}"
    :case(packs, n, batch) => "case of {packs} packs of {n} {batch.text}"
    :mixed(n, first, m, second) => "case \{ {n} {first.text}, 1 pack of {m} {second.text} }"
  }
}

fn Thing.units(self) -> List<Batch> {
  match self {
    :unit(batch) => [batch]
    :pack(n, batch) => List.filled(n, batch)
    :case(packs, n, batch) => List.filled(packs, List.filled(n, batch)).flat_map(pack => pack)
    :mixed(n, first, m, second) => List.filled(n, first) + List.filled(m, second)
  }
}

// `boxes` has the units in the boxes labeled 0, 1 and 2, and `lines` the file that says so.
pub type Model { boxes: List<List<Batch>>, pub readonly lines: List<Text> }

pub fn Model.new(donations: [Donation], repackings: [Repacking]) -> Model {
  var model = Model { boxes: [[], [], []], lines: [] }
  for place in 0..3 {
    model.lines.push("box {place} \{")
    for donation in donations.filter(each_one => each_one.place == place) {
      model.lines.push("{donation.count} {donation.thing.text()}")
      for _ in 0..donation.count { model.boxes[place].extend(donation.thing.units()) }
    }

    model.lines.push("}")
  }

  // Single units are left for later, since moving one could open a package that has yet to move.
  for donation in donations.filter(
    each_one => each_one.thing is :case(_, _, _) | :mixed(_, _, _, _)
  ) {
    var from = donation.place
    for to in donation.route {
      model.carry("1 {donation.thing.text()}", donation.thing.units(), from, to)
      from = to
    }
  }

  for repacking in repackings {
    match repacking {
      :units(amount, batch, from, to) => {
        count = min(Int(amount), model.held(from, batch))
        if count > 0 {
          model.carry("{count} {batch.text}", List.filled(count, batch), from, to)
        }
      }
      :everything(from, to) => model.carry("all", model.boxes[from], from, to)
    }
  }

  model
}

fn Model.carry(edit self, what: Str, units: [Batch], from: Int, to: Int) {
  if from == to { return }
  @lines.push("move {what} from {from} to {to}")
  for batch in units {
    at = @boxes[from].find(batch) else panic("the model only moves what's there")
    _ = @boxes[from].remove(at)
    @boxes[to].push(batch)
  }
}

pub fn Model.held(self, place: Int, batch: Batch) -> Int {
  @boxes[place].count(unit => unit == batch)
}

fn number(word: Str) -> Int {
  word.replace(",", "").to_int() else panic("a number is printed here")
}

fn batch_in(line: Str) -> Batch {
  Batch.all.first_where(batch => line.contains(batch.text)) else panic("a lot is printed here")
}

// Reads the sheet as a worker would, and returns the units that are picked.
pub fn Model.follow_pick_sheet(self, sheet: Str) -> List<Batch> {
  var boxes = copy @boxes, picked = List<Batch>(), place = 0, batch = Batch.beans_a, owed = 0
  var seen = Set<(Int, Batch)>()
  for line in sheet.lines() {
    match line.words().list() {
      ["From", "box", label] => place = number(label)
      ["[", "]", count, _, "lot", _] => {
        expect owed == 0
        batch = batch_in(line)
        owed = number(count)
        expect seen.add((place, batch))
      }
      ["pull", ..] => {
        expect Batch.all.all(other => other == batch or not line.contains(other.text))
        for _ in 0..units_described(line) {
          at = boxes[place].find(batch) else panic("a worker is sent for what isn't there")
          picked.push(boxes[place].remove(at))
          owed -= 1
        }
      }
      else => {}
    }
  }

  expect owed == 0
  picked
}

// Adds up a description of one lot, such as
// `2 cases of { 3 beans lot A, 1 pack of 2 beans lot A }`.
fn units_described(line: Str) -> Int {
  (outside, inside) = line.cut('{')
  product_of(outside)
    * if inside is some(parts) { parts.split(',').list().sum(part => product_of(part)) } else { 1 }
}

fn product_of(text: Str) -> Int {
  var product = 1
  for word in text.words() { product *= word.to_int() else 1 }
  product
}

// The boxes to tick, the lines on packaging and the trail each have to account for every unit.
pub fn Model.check_recall_sheet(self, sheet: Str, recalled: [Batch]) {
  var ticked = Map<(Int, Batch), Int>()
  var packaged = Map<(Int, Batch), Int>()
  var traced = Map<(Int, Batch), Int>()
  var batch = Batch.beans_a, place = 0
  for line in sheet.lines() {
    match line.words().list() {
      [_, "lot", _, "set", "aside", total, _] => {
        batch = batch_in(line)
        expect number(total) == @boxes.sum(units => units.count(unit => unit == batch))
      }
      ["[", "]", count, "from", "box", label] => {
        place = number(label)
        ticked.get_or_insert((place, batch), 0) += number(count)
      }
      [count, "loose" | "in", ..] => packaged.get_or_insert((place, batch), 0) += number(count)
      [_, count, "arrived", "with", "box", to] =>
        traced.get_or_insert((number(to), batch), 0) += number(count)
      [_, count, "moved", "from", "box", from, "to", "box", to] => {
        traced.get_or_insert((number(from), batch), 0) -= number(count)
        traced.get_or_insert((number(to), batch), 0) += number(count)
      }
      else => {}
    }
  }

  for box in 0..3 {
    for each_batch in Batch.all {
      units = if recalled.has(each_batch) { @held(box, each_batch) } else { 0 }
      for listed in [ticked, packaged, traced] {
        expect (listed.get((box, each_batch)) else 0) == units
      }
    }
  }
}
