// Recall notices, and the recall sheet that the model's warehouse should get for them.
import ./model { Model, Place }
import ./model_items { Batch, describe, sorts_in }

// `code` is the lot code as a person might read it, so the last two notices cover nothing but
// resemble lot B.
pub table Notice | line: Str       | code: Str | covers: [Batch] {
  beans_a        | "beans lot A"   | "A"       | [:beans_a]
  beans_b        | "beans lot B"   | "B"       | [:beans_b]
  corn_a         | "corn lot A"    | "A"       | [:corn_a]
  any_a          | "lot A"         | "A"       | [:beans_a, :corn_a]
  corn_b         | "corn lot B"    | "B"       | []
  misspelled     | "beans lot 0-B" | "B"       | []
}

pub type Notices = List<Notice> where it.size <= 3

pub fn recalls_file(notices: [Notice]) -> Text { notices.map(notice => notice.line).join("\n") }

pub fn Notice.text(self) -> Text {
  if self is :any_a { "lot A of any product" } else { @line }
}

pub fn is_recalled(notices: [Notice], batch: Batch) -> Bool {
  notices.any(notice => notice.covers.has(batch))
}

// Whoever checks a clean lot has to be told of every notice that may have meant it.
pub fn resembled(notices: [Notice], batch: Batch) -> List<Notice> {
  if is_recalled(notices, batch) { return [] }
  Set.of(notices).keys().filter(notice => batch.text.ends_with("lot {notice.code}"))
}

// The lines of a sheet, without its blank lines and the spaces that align it.
pub fn unpadded(sheet: Str) -> List<Text> {
  sheet.lines().filter(line => not line.is_blank()).map(line => line.words().list().join(" "))
}

// Returns what `unpadded` should give.
pub fn recall_sheet_for(model: Model, notices: [Notice]) -> List<Text> {
  if notices.is_empty() { return ["RECALL SHEET", "No lots are recalled."] }

  var sheet: List<Text> = ["RECALL SHEET"], flagged = List<Text>(), listed = Set<Batch>()
  for place in Place.all {
    for batch in model.lots_at(place) {
      similar = resembled(notices, batch).map(notice => notice.text())
      if not similar.is_empty() {
        flagged.push("[ ] {batch.text} at {model.location(place)} (like {similar.join(", ")})")
      }

      if is_recalled(notices, batch) and listed.add(batch) { sheet.append(entry_for(model, batch)) }
    }
  }

  // The batches are listed by product and then code.
  for batch in Batch.all {
    similar = resembled(notices, batch).map(notice => notice.text())
    for (agency, _) in agencies_with(model, batch) {
      if not similar.is_empty() {
        flagged.push("[ ] {batch.text} shipped to {agency} (like {similar.join(", ")})")
      }
    }

    if is_recalled(notices, batch) and model.arrived(batch) > 0 and listed.add(batch) {
      sheet.append(entry_for(model, batch))
    }
  }

  if not flagged.is_empty() {
    sheet.push("CHECK: these count as clean, but resemble recalled lots:")
  }

  sheet.append(flagged)

  absent =
    Set.of(notices).keys().filter(notice => notice.covers.all(batch => not listed.has(batch)))
  if not absent.is_empty() { sheet.push("Recalled, but not in stock:") }
  sheet + absent.map(notice => notice.text())
}

// Each agency that got some of a lot, and how many units.
fn agencies_with(model: Model, batch: Batch) -> List<(Text, Int)> {
  got = model.outlets_of(batch).filter_map(outlet => outlet.printed)
  Set.of(got.map(agency => "{agency}"))
    .keys()
    .map(agency => (agency, got.count(other => other == agency)))
}

fn entry_for(model: Model, batch: Batch) -> List<Text> {
  here = model.total(batch)
  var lines: List<Text> = ["{batch.text}: set aside {here.with_noun("unit", "units")}"]
  if here == 0 { lines[0] = "{batch.text}: none left here" }
  for place in Place.all {
    held = model.held(place, batch)
    if held > 0 {
      lines.push("[ ] {held.with_commas()} from {model.location(place)}")
    }

    for (count, item) in sorts_in(model.lying_at(place)) {
      units = count * item.copies_of(:unit(batch))
      packaging = if item is :unit(_) { "loose" } else { "in {describe(count, item)}" }
      if units > 0 { lines.push("{units.with_commas()} {packaging}") }
    }
  }

  for (agency, units) in agencies_with(model, batch) {
    lines.push("[ ] call {agency}: {units.with_commas()} shipped")
  }

  outlets = model.outlets_of(batch)
  discarded = outlets.count(outlet => outlet is :trash)
  if not outlets.is_empty() {
    lines.push(
      "Arrived {model.arrived(batch).with_commas()} = {here.with_commas()} here"
        + " + {(outlets.size - discarded).with_commas()} shipped + {discarded.with_commas()} discarded"
    )
  }

  lines.push("Trail:")
  for trip in model.trips {
    units = trip.items.sum(item => item.copies_of(:unit(batch)))
    if units > 0 {
      lines.push("stock:{trip.line} {units.with_commas()} {trip.route}")
    }
  }

  lines
}
