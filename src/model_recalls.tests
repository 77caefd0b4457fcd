// Recall notices, and the recall sheet that the model's warehouse should get for them.
import ./model { Model, Place }
import ./model_items { Batch, describe, sorts_in }

// `code` is the lot code as a person might read it, so the last two notices cover nothing but
// resemble lot B.
pub table Notice | line: Str       | code: Str | covers: [Batch] {
  beans_a        | "beans lot A"   | "A"       | [:beans_a]
  beans_b        | "beans lot B"   | "B"       | [:beans_b]
  corn_a         | "corn lot A"    | "A"       | [:corn_a]
  any_a          | "lot A"         | "A"       | [:beans_a, :corn_a]
  corn_b         | "corn lot B"    | "B"       | []
  misspelled     | "beans lot 0-B" | "B"       | []
}

pub fn Notice.text(self) -> Text {
  if self is :any_a { "lot A of any product" } else { @line }
}

pub fn is_recalled(notices: [Notice], batch: Batch) -> Bool {
  notices.any(notice => notice.covers.has(batch))
}

// Whoever checks a clean lot has to be told of every notice that may have meant it.
pub fn resembled(notices: [Notice], batch: Batch) -> List<Notice> {
  if is_recalled(notices, batch) { return [] }
  Set.of(notices).keys().filter(notice => batch.text.ends_with("lot {notice.code}"))
}

// The lines of a sheet, without its blank lines and the spaces that align it.
pub fn unpadded(sheet: Str) -> List<Text> {
  sheet.lines().filter(line => not line.is_blank()).map(line => line.words().list().join(" "))
}

// Returns what `unpadded` should give.
pub fn recall_sheet_for(model: Model, notices: [Notice]) -> List<Text> {
  if notices.is_empty() { return ["RECALL SHEET", "No lots are recalled."] }

  var sheet: List<Text> = ["RECALL SHEET"], flagged = List<Text>(), listed = Set<Batch>()
  for place in Place.all {
    for batch in model.lots_at(place) {
      similar = resembled(notices, batch).map(notice => notice.text())
      if not similar.is_empty() {
        flagged.push("[ ] {batch.text} at {model.location(place)} (like {similar.join(", ")})")
      }

      if is_recalled(notices, batch) and listed.add(batch) { sheet.append(entry_for(model, batch)) }
    }
  }

  if not flagged.is_empty() {
    sheet.push("CHECK: these count as clean, but resemble recalled lots:")
  }

  sheet.append(flagged)

  absent =
    Set.of(notices).keys().filter(notice => notice.covers.all(batch => not listed.has(batch)))
  if not absent.is_empty() { sheet.push("Recalled, but not in stock:") }
  sheet + absent.map(notice => notice.text())
}

fn entry_for(model: Model, batch: Batch) -> List<Text> {
  var lines: List<Text> = [
    "{batch.text}: set aside {model.total(batch).with_noun("unit", "units")}",
  ]
  for place in Place.all {
    held = model.held(place, batch)
    if held > 0 {
      lines.push("[ ] {held.with_commas()} from {model.location(place)}")
    }

    for (count, item) in sorts_in(model.lying_at(place)) {
      units = count * item.copies_of(:unit(batch))
      packaging = if item is :unit(_) { "loose" } else { "in {describe(count, item)}" }
      if units > 0 { lines.push("{units.with_commas()} {packaging}") }
    }
  }

  lines.push("Trail:")
  for trip in model.trips {
    units = trip.items.sum(item => item.copies_of(:unit(batch)))
    if units > 0 {
      lines.push("stock:{trip.line} {units.with_commas()} {trip.route}")
    }
  }

  lines
}
