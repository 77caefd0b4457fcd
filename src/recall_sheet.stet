// The sheet that says where each recalled lot is, who got some of it, and how it got there.
import unicode
import ./goods { Lot, Stack, tally }
import ./notation { agency_text, lot_text, stack_text }
import ./outflow { Outflow, outflows_in, shipments, units_discarded, units_shipped }
import ./packing
import ./recalls { Recall, Recalls, locate }
import ./ship_file { MissingFileSign }
import ./stock { Holding }
import ./warehouse { Transfer, Warehouse }

pub fn write(warehouse: Warehouse, recalls: Recalls, missing_file: MissingFileSign?) -> Text {
  var sheet = "RECALL SHEET\n"
  if missing_file is some(sign) { sheet.add(missing_file_text(sign)) }
  if recalls.listed.is_empty() { return sheet + "\nNo lots are recalled.\n" }

  here = locate(warehouse.stock, recalls).group_by(held => held.lot)
  outflows = outflows_in(warehouse.history)
  trails = trails_of(warehouse, recalls)
  lots =
    here.keys() + in_order(outflows.keys().filter(lot => recalls.cover(lot) and not here.has(lot)))
  for lot in lots {
    holdings = here.get(lot) else []
    total = holdings.sum(held => Int(held.units))
    task = if total == 0 {
      "none left here"
    } else {
      "set aside {total.with_noun("unit", "units")}"
    }

    sheet.add("\n{lot_text(lot)}: {task}\n")
    for held in holdings { sheet.add(holding_text(warehouse, held)) }
    if outflows.get(lot) is some(outflow) { sheet.add(outflow_text(outflow, total)) }
    sheet.add("  Trail:\n")
    for row in unicode.format_table(trails[lot], [:left, :right]).lines() {
      sheet.add("    {row}\n")
    }
  }

  sheet.add(lookalikes_text(warehouse, recalls, outflows))
  unmatched = recalls.unmatched(lots)
  if not unmatched.is_empty() { sheet.add("\nRecalled, but not in stock:\n") }
  for recall in unmatched { sheet.add("  {recall.text()}\n") }
  sheet
}

fn missing_file_text(sign: MissingFileSign) -> Text {
  "CHECK: is a stock file missing? {sign.file_name} counts {sign.counted.with_commas()}"
    + " shipped before it, but the earlier files have {sign.found.with_commas()}.\n"
}

fn in_order(lots: [Lot]) -> List<Lot> { lots.sorted_by(lot => (lot.product[..], lot.code[..])) }

fn holding_text(warehouse: Warehouse, held: Holding) -> Text {
  var text = "  [ ] {held.units.with_commas()} from {warehouse.location(held.container)}\n"
  for stack in warehouse.stock.contents[held.container] {
    units = stack.count * packing.count_in(stack.goods, :unit(held.lot))
    if units > 0 {
      text.add("        {units.with_commas()} {packaging_text(stack)}\n")
    }
  }

  text
}

fn outflow_text(outflow: Outflow, here: Int) -> Text {
  var text = ""
  for (agency, units) in shipments(outflow) {
    text.add("  [ ] call {agency_text(agency)}: {units.with_commas()} shipped\n")
  }

  shipped = units_shipped(outflow)
  discarded = units_discarded(outflow)
  text
    + "  Arrived {(here + shipped + discarded).with_commas()} = {here.with_commas()} here"
    + " + {shipped.with_commas()} shipped + {discarded.with_commas()} discarded\n"
}

fn lookalikes_text(warehouse: Warehouse, recalls: Recalls, outflows: Map<Lot, Outflow>) -> Text {
  holdings = warehouse.stock.holdings()
  lookalikes = recalls.lookalikes(holdings.map(held => held.lot) + outflows.keys())
  var lines = ""
  for held in holdings {
    similar = lookalikes.get(held.lot) else continue
    lines.add(check_text(held.lot, "at {warehouse.location(held.container)}", similar))
  }

  for lot in in_order(lookalikes.keys()) {
    outflow = outflows.get(lot) else continue
    for (agency, _) in shipments(outflow) {
      lines.add(check_text(lot, "shipped to {agency_text(agency)}", lookalikes[lot]))
    }
  }

  if lines.is_empty() { return "" }
  "\nCHECK: these count as clean, but resemble recalled lots:\n{lines}"
}

fn check_text(lot: Lot, place: Str, similar: [Recall]) -> Text {
  "  [ ] {lot_text(lot)} {place} (like {similar.map(recall => recall.text()).join(", ")})\n"
}

fn packaging_text(stack: Stack) -> Text {
  if stack.goods is :unit(_) { "loose" } else { "in {stack_text(stack)}" }
}

// For each recalled lot, a row for each line of the files that brought, moved or took some of it.
fn trails_of(warehouse: Warehouse, recalls: Recalls) -> Map<Lot, List<List<Text>>> {
  var trails = Map<Lot, List<List<Text>>>()
  for transfer in warehouse.history {
    for lot, units in tally(transfer.stacks) {
      if not recalls.cover(lot) { continue }
      trails.get_or_insert(lot, [])
        .push([transfer.source, units.with_commas(), route_text(warehouse, transfer)])
    }
  }

  trails
}

fn route_text(warehouse: Warehouse, transfer: Transfer) -> Text {
  match transfer.route {
    :arrived(into) => "arrived with {warehouse.name(into)}"
    :moved(from, to) => "moved from {warehouse.name(from)} to {warehouse.name(to)}"
    :left(from, :shipped(agency)) => "shipped from {warehouse.name(from)} to {agency_text(agency)}"
    :left(from, :discarded) => "discarded from {warehouse.name(from)}"
  }
}
