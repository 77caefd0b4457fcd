// A worker who carries out the pick sheet in the model's warehouse, a line at a time from the top,
// and can only lay hands on what's lying in the container at that moment.
import ./model { Model, Outlet, Place }
import ./model_items { Batch, Item, lift_named, units_in }
import ./model_recalls { Notice, is_recalled, resembled }

const mark = " (unless opened for the recall)"

// Returns each unit that's picked, with the container that it came from. If the recall sheet has
// been carried out, the worker skips the marked steps.
pub fn follow_pick_sheet(
  model: Model,
  notices: [Notice],
  sheet: Str,
  is_after_recall: Bool,
) -> List<(Place, Batch)> {
  sections = sheet.trim().split_text("\n\n").list()
  has_recalled = Place.all.any(place => has_any_recalled(model.lying_at(place), notices))
  expect sections[0]
    == if has_recalled { "PICK SHEET\nCarry out the recall sheet first." } else { "PICK SHEET" }
  var picked = List<(Place, Batch)>(), visited = Set<Place>()
  for section in sections[1..sections.size - 1] {
    entries = section.split_text("\n  [ ] ").list()
    heading = entries[0].lines()
    place = place_in(model, heading[0])
    expect visited.add(place) and entries.size > 1
    expect not model.is_reserved(place)
    expect heading[1..].map(line => "{line.trim()}") == cautions_at(model, notices, place)

    var items = copy model.lying_at(place), seen = Set<Batch>()
    if is_after_recall { items = left_by_recall(items, notices) }
    for entry in entries[1..] {
      lines = entry.lines().filter(line => not (is_after_recall and line.ends_with(mark)))
      (batch, count) = follow_entry(edit items, notices, lines)
      expect seen.add(batch)
      picked.append(List.filled(count, (place, batch)))
    }
  }

  picked
}

// Returns the model as it is once the order has gone. Its new lines are the worker's record of
// that.
pub fn ship_by_pick_sheet(take model: Model, sheet: Str, outlet: Outlet) -> Model {
  model.note_units_shipped()
  for section in sheet.split_text("\n\n").filter(section => section.starts_with("From ")) {
    place = place_in(model, section.lines()[0])
    for entry in section.split_text("\n  [ ] ").list()[1..] {
      batch = batch_in(entry.lines()[0])
      for line in entry.lines() {
        what = line.trim().trim_suffix(mark).cut(' ').1 else continue
        match line.words().list() {
          ["open", count, ..] => model.open_lying(number(count), what, place)
          ["pull", count, "loose"] =>
            model.send_lying(number(count), "{count} {batch.text}", place, outlet)
          ["pull", count, ..] => model.send_lying(number(count), what, place, outlet)
          else => {}
        }
      }
    }
  }

  model
}

fn place_in(model: Model, heading: Str) -> Place {
  Place.all.first_where(place => heading == "From {model.location(place)}")
    else panic("a worker is sent to where no container stands")
}

fn has_any_recalled(items: [Item], notices: [Notice]) -> Bool {
  units_in(items).any(batch => is_recalled(notices, batch))
}

// The recall's worker takes every recalled unit away, and opens only the packages that hold one.
fn left_by_recall(items: [Item], notices: [Notice]) -> List<Item> {
  items.flat_map(item => if has_any_recalled([item], notices) {
    left_by_recall(item.contents(), notices)
  } else {
    [item]
  })
}

// The worker could lay hands on anything that's in the container, or in another inside it.
fn cautions_at(model: Model, notices: [Notice], place: Place) -> List<Text> {
  inside = Place.all.filter(other => model.around(other).has(place))
  ([place] + inside).flat_map(holder => {
    where_it_is = if holder == place { "" } else { " ({holder.holds_things} {holder.title})" }
    model.lots_at(holder)
      .filter(batch => is_recalled(notices, batch))
      .map(batch => "CAUTION: don't pick {batch.text}, which is recalled{where_it_is}")
  })
}

// Returns the one lot that the entry's steps yield, and how many units of it.
fn follow_entry(edit items: List<Item>, notices: [Notice], lines: [Str]) -> (Batch, Int) {
  batch = batch_in(lines[0])
  var first_step = 1
  for notice in resembled(notices, batch) {
    expect lines[first_step].trim()
      == "CHECK first: this resembles {notice.text()}, which is recalled"
    first_step += 1
  }

  units = lines[first_step..].flat_map(step => carry_out(edit items, notices, step.trim(), batch))
  expect lines[0] == "{units.size} {batch.text}"
  expect units.size > 0 and units == List.filled(units.size, batch)
  (batch, units.size)
}

// Returns the units that the step takes out of the container.
fn carry_out(edit items: List<Item>, notices: [Notice], step: Str, batch: Batch) -> List<Batch> {
  match step.words().list() {
    ["open", count, ..] => {
      packages = lift_named(edit items, number(count), step.trim_prefix("open ").trim_suffix(mark))
      expect step.ends_with(mark) == has_any_recalled(packages, notices)
      expect packages[0] is :package(_, _) and packages[0].copies_of(:unit(batch)) > 0
      for package in packages { items.append(package.contents()) }
      []
    }
    ["pull", count, "loose"] =>
      units_in(lift_named(edit items, number(count), "{count} {batch.text}"))
    ["pull", count, ..] =>
      units_in(lift_named(edit items, number(count), step.trim_prefix("pull ")))
    else => panic("a worker can't follow this step")
  }
}

fn number(word: Str) -> Int {
  word.replace(",", "").to_int() else panic("a number is printed here")
}

fn batch_in(line: Str) -> Batch {
  Batch.all.first_where(batch => line.contains(batch.text)) else panic("a lot is printed here")
}
