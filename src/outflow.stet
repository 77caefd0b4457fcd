// What has left the warehouse, added up for each lot.
import ./goods { Count, Lot, tally }
import ./warehouse { Fate, Transfer, departed, departed_as }

// The units of one lot that each agency got, in the order in which they first got any, and the
// units that were discarded.
pub type Outflow = Map<Fate, Count>

spec fn units_listed(outflows: Map<Lot, Outflow>, lot: Lot, fate: Fate) -> Int {
  if outflows.get(lot) is some(outflow) { outflow.get(fate) else 0 } else { 0 }
}

spec fn all_units_listed(outflows: Map<Lot, Outflow>, lot: Lot) -> Int {
  if outflows.get(lot) is some(outflow) { outflow.values().sum() } else { 0 }
}

// Has just the lots of which something has left.
pub fn outflows_in(history: [Transfer]) -> Map<Lot, Outflow> {
  // Every agency that got a lot is there with its exact count, and no other is.
  claim every lot: Lot, fate: Fate {
    units_listed(result, lot, fate) == departed_as(history, lot, fate)
  }

  claim every lot: Lot { all_units_listed(result, lot) == departed(history, lot) }

  var outflows = Map<Lot, Outflow>()
  for at, transfer in history {
    invariant every lot: Lot, fate: Fate {
      units_listed(outflows, lot, fate) == departed_as(history[..at], lot, fate)
    }

    invariant every lot: Lot {
      all_units_listed(outflows, lot) == departed(history[..at], lot)
    }

    :left(_, fate) = transfer.route else continue
    spec before = outflows
    lots = tally(transfer.stacks)
    for lot, units in lots {
      invariant every any_lot: Lot, any_fate: Fate {
        units_listed(outflows, any_lot, any_fate)
          == units_listed(before, any_lot, any_fate)
            + if any_fate == fate and not _rest.has(any_lot) { lots.get(any_lot) else 0 } else { 0 }
      }

      invariant every any_lot: Lot {
        all_units_listed(outflows, any_lot)
          == all_units_listed(before, any_lot)
            + if _rest.has(any_lot) { 0 } else { lots.get(any_lot) else 0 }
      }

      edit outflow = outflows.get_or_insert(lot, Map())
      outflow[fate] = (outflow.get(fate) else 0) + units
    }
  }

  outflows
}

pub fn shipments(outflow: Outflow) -> List<(Text, Count)> {
  claim every agency: Text, units: Count {
    result.has((agency, units)) == (outflow.get(:shipped(agency)) == units)
  }

  outflow.filter_map((fate, units) => if fate is :shipped(agency) { (agency, units) } else { none })
}

pub fn units_shipped(outflow: Outflow) -> Int {
  outflow.values().sum(units => Int(units)) - units_discarded(outflow)
}

pub fn units_discarded(outflow: Outflow) -> Int { outflow.get(:discarded) else 0 }

// The units of all lots that went to any agency.
pub fn total_shipped(history: [Transfer]) -> Int {
  outflows_in(history).values().sum(outflow => units_shipped(outflow))
}
