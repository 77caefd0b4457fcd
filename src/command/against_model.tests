// Checks the command against the model in src/model*.tests, on generated histories.
import server/scenarios { CommandResult }
import ../main { run_on }
import ../model { Amount, Event, History, Model, Place, Promise, Repacking }
import ../model_items { Batch }
import ../model_recalls { Notices, is_recalled, recall_sheet_for, recalls_file, unpadded }
import ../model_worker { follow_pick_sheet, ship_by_pick_sheet }

with scenarios

// After many more, nothing would be left to pick.
type Events = List<Event> where it.size <= 10
type Promises = List<Promise> where it.size <= 6

fn order_file(beans: Amount, corn: Amount) -> Text { "{beans} beans\n{corn} corn" }

// The recall sheet has to be the model's, and its worker has to get the right goods by following
// the pick sheet.
fn check_sheets(model: Model, notices: Notices, beans: Amount, corn: Amount) {
  recalled = Batch.all.filter(batch => is_recalled(notices, batch))
  ran = run_on(
    model.lines.join("\n"),
    recalls: recalls_file(notices),
    order: order_file(beans, corn),
  )
  (pick_sheet, some(recall_sheet)) = ran.stdout.cut_text("RECALL SHEET") else panic("{ran.stderr}")
  expect unpadded("RECALL SHEET{recall_sheet}") == recall_sheet_for(model, notices)

  picked = follow_pick_sheet(model, notices, pick_sheet, is_after_recall: true)
  expect follow_pick_sheet(model, notices, pick_sheet, is_after_recall: false) == picked
  expect not picked.any(((_, batch)) => recalled.has(batch))
  var summary: List<Text> = ["Product Ordered Picked"]
  for (product, ordered) in [("beans", Int(beans)), ("corn", Int(corn))] {
    lots = Batch.all.filter(batch => batch.product == product)
    var missing = ordered, reserved = 0
    for place in Place.all {
      clean = lots.sum(batch => if recalled.has(batch) { 0 } else { model.held(place, batch) })
      taken = picked.count(((from, batch)) => from == place and lots.has(batch))
      if model.is_reserved(place) { reserved += clean }
      expect taken == if model.is_reserved(place) { 0 } else { min(missing, clean) }
      missing -= taken
    }

    held_back = lots.sum(batch => if recalled.has(batch) { model.total(batch) } else { 0 })
    summary.push(summary_row(product, ordered, missing, held_back, reserved))
  }

  expect unpadded(pick_sheet).last_items(3) == summary
  expect ran.exit_code == if picked.size < beans + corn { 4 } else { 0 }
}

fn summary_row(product: Str, ordered: Int, missing: Int, held_back: Int, reserved: Int) -> Text {
  row = "{product} {ordered} {ordered - missing}"
  if missing == 0 { return row }
  if held_back > 0 {
    also = if reserved > 0 { ", {reserved.with_commas()} reserved" } else { "" }
    return "{row} SHORT by {missing} ({held_back.with_commas()} recalled{also})"
  }

  if reserved > 0 {
    return "{row} SHORT by {missing} ({reserved.with_commas()} reserved)"
  }

  "{row} SHORT by {missing} ({if missing == ordered { "not" } else { "no more" }} in stock)"
}

// What --ship-to prints has to be what the worker writes down, and has to leave the same packages.
fn check_ship_file(before: Model, notices: Notices, beans: Amount, corn: Amount) {
  stock = before.lines.join("\n")
  recalls = recalls_file(notices)
  order = order_file(beans, corn)
  sheets = run_on(stock, recalls: recalls, order: order)
  after = ship_by_pick_sheet(before, sheets.stdout, :st_mary)
  record = after.lines[before.lines.size..].join("\n") + "\n"
  expect run_on(stock, recalls: recalls, order: order, ship_to: "St Mary")
    == CommandResult { exit_code: sheets.exit_code, stdout: record }

  // With every lot recalled, the sheet lists each package that's left.
  var sheet = run_on(stock, later: [("next", record)], recalls: "lot A\nbeans lot B").stdout
  for line in 1..=record.count("\n") {
    sheet = sheet.replace(" next:{line} ", " stock:{before.lines.size + line} ")
  }

  expect unpadded(sheet) == recall_sheet_for(after, [:any_a, :beans_b])
}

test "both sheets agree with a model that tracks every unit" (
  history: History,
  notices: Notices,
  beans: Amount,
  corn: Amount,
) {
  check_sheets(Model(history), notices, beans, corn)
}

test "both sheets agree with the model once goods and containers have left" (
  history: History,
  events: Events,
  notices: Notices,
  beans: Amount,
  corn: Amount,
) {
  check_sheets(Model(history).after(events), notices, beans, corn)
}

test "what --ship-to prints is accepted next, and removes just what the model's worker pulls" (
  history: History,
  events: Events,
  notices: Notices,
  beans: Amount,
  corn: Amount,
) {
  check_ship_file(Model(history).after(events), notices, beans, corn)
}

test "both sheets and --ship-to agree with the model while containers are reserved" (
  history: History,
  promises: Promises,
  notices: Notices,
  beans: Amount,
  corn: Amount,
) {
  model = Model(history).after_promises(promises)
  check_sheets(model, notices, beans, corn)
  check_ship_file(model, notices, beans, corn)
}

test "once everything is released, it's as if nothing had been reserved" (
  history: History,
  promises: Promises,
  notices: Notices,
  beans: Amount,
  corn: Amount,
) {
  lines = Model(history).after_promises(promises).with_all_released().lines
  stock = lines.join("\n")
  recalls = recalls_file(notices)
  order = order_file(beans, corn)
  released = run_on(stock, recalls: recalls, order: order)
  expect released.stdout.starts_with("PICK SHEET")

  // The lines become comments, so that the trails keep their line numbers.
  never_reserved = stock.replace("reserve ", "# ").replace("release ", "# ")
  expect run_on(never_reserved, recalls: recalls, order: order) == released
}

test "moving one unit more than the model has is refused at that line" (
  history: History,
  place: Place,
  batch: Batch,
) {
  model = Model(history)
  held = model.held(place, batch)
  ran = run_on(
    model.lines.join("\n") + "\nbox X\nmove {held + 1} {batch.text} from {place.label} to X"
  )
  expect ran.exit_code == 1 and ran.stdout == ""
  expect ran.stderr.starts_with(
    "stock:{model.lines.size + 2}:6: this needs {held + 1} {batch.text}, but by now {place.title} has {held}"
  )
}

test "any line that the model can't carry out is refused at that line" (
  history: History,
  repacking: Repacking,
) {
  model = Model(history)
  line = model.impossible_line(repacking) else return
  stock = (model.lines + [line, "box X"]).join("\n")
  ran = run_on(stock, recalls: "beans lot B\nlot Z", order: "1 beans")
  expect ran.exit_code == 1 and ran.stdout == ""
  expect ran.stderr.starts_with("stock:{model.lines.size + 1}:")
  expect ran.stderr.lines()[1] == "  {line}"
}
