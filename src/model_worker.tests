// A worker who carries out the pick sheet in the model's warehouse, a line at a time from the top,
// and can only lay hands on what's lying in the container at that moment.
import ./model { Model, Place }
import ./model_items { Batch, Item, describe, lift, units_in }
import ./model_recalls { Notice, is_recalled, resembled }

// Returns each unit that's picked, with the container that it came from.
pub fn follow_pick_sheet(model: Model, notices: [Notice], sheet: Str) -> List<(Place, Batch)> {
  sections = sheet.trim().split_text("\n\n").list()
  expect sections[0] == "PICK SHEET"
  var picked = List<(Place, Batch)>(), visited = Set<Place>()
  for section in sections[1..sections.size - 1] {
    entries = section.split_text("\n  [ ] ").list()
    heading = entries[0].lines()
    place = Place.all.first_where(each_one => heading[0] == "From {model.location(each_one)}")
      else panic("a worker is sent to where no container stands")
    expect visited.add(place) and entries.size > 1
    expect heading[1..].map(line => "{line.trim()}") == cautions_at(model, notices, place)

    var items = copy model.lying_at(place), seen = Set<Batch>()
    for entry in entries[1..] {
      (batch, count) = follow_entry(edit items, notices, entry.lines())
      expect seen.add(batch)
      picked.append(List.filled(count, (place, batch)))
    }
  }

  picked
}

// The worker could lay hands on anything that's in the container, or in another inside it.
fn cautions_at(model: Model, notices: [Notice], place: Place) -> List<Text> {
  inside = Place.all.filter(other => model.around(other).has(place))
  ([place] + inside).flat_map(holder => {
    where_it_is = if holder == place { "" } else { " ({holder.holds_things} {holder.title})" }
    model.lots_at(holder)
      .filter(batch => is_recalled(notices, batch))
      .map(batch => "CAUTION: don't pick {batch.text}, which is recalled{where_it_is}")
  })
}

// Returns the one lot that the entry's steps yield, and how many units of it.
fn follow_entry(edit items: List<Item>, notices: [Notice], lines: [Str]) -> (Batch, Int) {
  batch = batch_in(lines[0])
  var first_step = 1
  for notice in resembled(notices, batch) {
    expect lines[first_step].trim()
      == "CHECK first: this resembles {notice.text()}, which is recalled"
    first_step += 1
  }

  units = lines[first_step..].flat_map(step => carry_out(edit items, step.trim(), batch))
  expect lines[0] == "{units.size} {batch.text}"
  expect units.size > 0 and units == List.filled(units.size, batch)
  (batch, units.size)
}

// Returns the units that the step takes out of the container.
fn carry_out(edit items: List<Item>, step: Str, batch: Batch) -> List<Batch> {
  match step.words().list() {
    ["open", count, ..] => {
      packages = lift_named(edit items, number(count), step.trim_prefix("open "))
      expect packages[0] is :package(_, _) and packages[0].copies_of(:unit(batch)) > 0
      for package in packages { items.append(package.contents()) }
      []
    }
    ["pull", count, "loose"] =>
      units_in(lift_named(edit items, number(count), "{count} {batch.text}"))
    ["pull", count, ..] =>
      units_in(lift_named(edit items, number(count), step.trim_prefix("pull ")))
    else => panic("a worker can't follow this step")
  }
}

fn lift_named(edit items: List<Item>, count: Int, description: Str) -> List<Item> {
  sort = copy items.first_where(item => describe(count, item) == description)
    else panic("a worker is sent for something that isn't lying there")
  List.filled_by(count, _ => lift(edit items, sort))
}

fn number(word: Str) -> Int {
  word.replace(",", "").to_int() else panic("a number is printed here")
}

fn batch_in(line: Str) -> Batch {
  Batch.all.first_where(batch => line.contains(batch.text)) else panic("a lot is printed here")
}
