// What each labeled container holds. Counts can only change through this module's methods.
import ./goods { Count, Lot, Stack, tally, total_units, units_among, units_in }
import ./packing

// A labeled container's position, in the order in which they were described.
pub type ContainerId = Size

pub type Stock {
  pub readonly contents: List<List<Stack>> = [],
  pub readonly units_received: Int = 0,
}

pub data TooMany {}

pub spec fn Stock.units_at(self, container: Int, lot: Lot) -> Int {
  if 0 <= container < @contents.size { units_among(@contents[container], lot) } else { 0 }
}

pub spec fn Stock.units(self, lot: Lot) -> Int { @contents.sum(stacks => units_among(stacks, lot)) }

pub fn Stock.new() -> Stock { Stock {} }

pub fn Stock.add_container(edit self) -> ContainerId {
  claim result == (old @contents).size and @contents == old @contents + [[]]

  @contents.push([])
  @contents.size - 1
}

// Adds donated goods. The whole stock has to fit in an Int, since it could all go into one box.
pub fn Stock.receive(edit self, into: ContainerId, stack: Stack) {
  claim if fails { self == old self }
  claim if succeeds {
    every lot: Lot {
      @units(lot) == (old self).units(lot) + units_among([stack], lot)
    }
  }

  claim if succeeds {
    every container: Int, lot: Lot {
      @units_at(container, lot)
        == (old self).units_at(container, lot)
          + if container == into { stack.count * units_in(stack.goods, lot) } else { 0 }
    }
  }

  units = total_units([stack]) else fail TooMany {}
  @units_received = @units_received.checked_add(units) else fail TooMany {}
  packing.add(edit @contents[into], stack)
}

pub fn Stock.move(edit self, from: ContainerId, to: ContainerId, stack: Stack) {
  require from != to
  claim every lot: Lot { @units(lot) == (old self).units(lot) }
  claim if fails { self == old self }
  claim if stack.goods is :unit(lot) { fails == ((old self).units_at(from, lot) < stack.count) }
  claim if succeeds {
    every container: Int, lot: Lot {
      @units_at(container, lot)
        == (old self).units_at(container, lot)
          + direction(container, from, to) * stack.count * units_in(stack.goods, lot)
    }
  }

  packing.take_out(edit @contents[from], stack)
  packing.add(edit @contents[to], stack)
}

// Returns what was moved.
pub fn Stock.move_all(edit self, from: ContainerId, to: ContainerId) -> List<Stack> {
  require from != to
  claim result == (old @contents)[from]
  claim every lot: Lot { @units(lot) == (old self).units(lot) }
  claim every container: Int, lot: Lot {
    @units_at(container, lot)
      == (old self).units_at(container, lot)
        + direction(container, from, to) * (old self).units_at(from, lot)
  }

  moved = replace(edit @contents[from], [])
  packing.add_all(edit @contents[to], moved)
  moved
}

spec fn direction(container: Int, from: Int, to: Int) -> Int {
  if container == to { 1 } else if container == from { -1 } else { 0 }
}

pub fn Stock.remove(edit self, from: ContainerId, stack: Stack) {
  claim if fails { self == old self }
  claim if stack.goods is :unit(lot) { fails == ((old self).units_at(from, lot) < stack.count) }
  claim if succeeds {
    every lot: Lot {
      @units(lot) == (old self).units(lot) - units_among([stack], lot)
    }
  }

  claim if succeeds {
    every container: Int, lot: Lot {
      @units_at(container, lot)
        == (old self).units_at(container, lot)
          - if container == from { stack.count * units_in(stack.goods, lot) } else { 0 }
    }
  }

  packing.take_out(edit @contents[from], stack)
}

// Returns what was removed.
pub fn Stock.remove_all(edit self, from: ContainerId) -> List<Stack> {
  claim result == (old @contents)[from]
  claim every lot: Lot {
    @units(lot) == (old self).units(lot) - units_among(result, lot)
  }

  claim every container: Int, lot: Lot {
    @units_at(container, lot)
      == if container == from { 0 } else { (old self).units_at(container, lot) }
  }

  replace(edit @contents[from], [])
}

pub fn Stock.open(edit self, place: ContainerId, packages: Stack) {
  claim every lot: Lot { @units(lot) == (old self).units(lot) }
  claim every container: Int, lot: Lot {
    @units_at(container, lot) == (old self).units_at(container, lot)
  }

  packing.take_out(edit @contents[place], packages)
  packing.unpack(edit @contents[place], packages)
}

// Some units of one lot that are directly in one container: either all that it has, or a pick's
// share of them.
pub data Holding { container: ContainerId, lot: Lot, units: Count }

pub spec fn held_at(holdings: [Holding], container: Int, lot: Lot) -> Int {
  holdings.sum(held => if held.container == container and held.lot == lot { held.units } else { 0 })
}

// Lists the whole stock, container by container.
pub fn Stock.holdings(self) -> List<Holding> {
  claim every held in result { held.units == @units_at(held.container, held.lot) }
  claim every container: Int, lot: Lot {
    held_at(result, container, lot) == @units_at(container, lot)
  }

  var holdings = List<Holding>()
  for container, stacks in @contents {
    invariant every other: Int, lot: Lot {
      held_at(holdings, other, lot) == if other < container { @units_at(other, lot) } else { 0 }
    }

    spec before = holdings
    lots = tally(stacks)
    for lot, units in lots {
      invariant every other: Int, any_lot: Lot {
        held_at(holdings, other, any_lot)
          == held_at(before, other, any_lot)
            + if other == container and not _rest.has(any_lot) {
              lots.get(any_lot) else 0
            } else {
              0
            }
      }

      holdings.push(Holding { container, lot, units })
    }
  }

  holdings
}
