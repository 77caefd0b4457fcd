// What has left the warehouse, added up for each lot.
import ./goods { Count, Lot, tally }
import ./warehouse { Fate, Transfer }

// The units of one lot that each agency got, in the order in which they first got any, and the
// units that were discarded.
pub type Outflow = Map<Fate, Count>

// Has just the lots of which something has left.
pub fn outflows_in(history: [Transfer]) -> Map<Lot, Outflow> {
  var outflows = Map<Lot, Outflow>()
  for transfer in history {
    :left(_, fate) = transfer.route else continue
    for lot, units in tally(transfer.stacks) {
      edit outflow = outflows.get_or_insert(lot, Map())
      outflow[fate] = (outflow.get(fate) else 0) + units
    }
  }

  outflows
}

pub fn shipments(outflow: Outflow) -> List<(Text, Count)> {
  outflow.filter_map((fate, units) => if fate is :shipped(agency) { (agency, units) } else { none })
}

pub fn units_shipped(outflow: Outflow) -> Int { shipments(outflow).sum(((_, units)) => Int(units)) }
