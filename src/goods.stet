// What can be stored, and how it's counted. Identical things are kept as one stack with a count,
// so a million cases cost no more than one.

pub type Count = Int where it >= 1

// A production batch. Two products that happen to share a code are different lots.
pub data Lot { product: Text, code: Text }

pub table Kind | plural: Str {
  pallet       | "pallets"
  box          | "boxes"
  case         | "cases"
  pack         | "packs"
  bag          | "bags"
  carton       | "cartons"
  crate        | "crates"
  tray         | "trays"
}

pub fn Kind.in_or_on(self) -> Str {
  if self is :pallet { "on" } else { "in" }
}

// A single unit, or a sealed package that has no label of its own.
pub type Goods = unit(Lot) | package(Kind, List<Stack>)
pub data Stack { count: Count, goods: Goods }

// How many units of `lot` there are, by definition. The claims about counts all rest on this.
pub spec fn units_in(goods: Goods, lot: Lot) -> Int {
  claim result >= 0

  match goods {
    :unit(stamped) => if stamped == lot { 1 } else { 0 }
    :package(_, stacks) => stacks.sum(stack => stack.count * units_in(stack.goods, lot))
  }
}

pub spec fn units_among(stacks: [Stack], lot: Lot) -> Int {
  stacks.sum(stack => stack.count * units_in(stack.goods, lot))
}

// How many units there are of all lots together, by definition.
pub spec fn all_units_in(goods: Goods) -> Int {
  match goods {
    :unit(_) => 1
    :package(_, stacks) => stacks.sum(stack => stack.count * all_units_in(stack.goods))
  }
}

// Returns the number of units of all lots, or none if that doesn't fit in an Int. Input is checked
// with this, so that no count that's worked out later can overflow.
pub fn total_units(stacks: [Stack]) -> Int? {
  claim if result is some(total) {
    total == stacks.sum(stack => stack.count * all_units_in(stack.goods))
  }

  var total = 0
  for stack in stacks {
    each_holds = match stack.goods {
      :unit(_) => 1
      :package(_, inner) => try total_units(inner)
    }

    total = try total.checked_add(try each_holds.checked_mul(stack.count))
  }

  total
}

// Returns the units of each lot, in the order in which the lots first appear.
pub fn tally(stacks: [Stack]) -> Map<Lot, Count> {
  claim every lot: Lot { (result.get(lot) else 0) == units_among(stacks, lot) }

  var units = Map<Lot, Count>()
  add_to_tally(edit units, stacks, 1)
  units
}

fn add_to_tally(edit units: Map<Lot, Count>, stacks: [Stack], times: Count) {
  claim every lot: Lot {
    (units.get(lot) else 0) == ((old units).get(lot) else 0) + times * units_among(stacks, lot)
  }

  for stack in stacks {
    match stack.goods {
      :unit(lot) => units[lot] = (units.get(lot) else 0) + times * stack.count
      :package(_, inner) => add_to_tally(edit units, inner, times * stack.count)
    }
  }
}
