// Turns the units that are allocated to an order into packages for a worker to open and pull.
import ./goods { Count, Goods, Lot, Stack, units_among, units_in }
import ./order { Order, allocate, units_by_product, units_of_product }
import ./packing { gain_by_opening, lying }
import ./recalls { Recalls, is_recalled }
import ./stock { Holding, Stock }
import ./warehouse { Warehouse }

// A worker opens the packages in this order, and then pulls the stacks.
pub data Pick { share: Holding, opened: List<Stack>, pulled: List<Stack> }

// A pick counts on the earlier ones in its container, which may have opened a mixed package.
pub fn plan(warehouse: Warehouse, order: Order, recalls: Recalls) -> List<Pick> {
  claim result.map(pick => pick.share) == allocate(warehouse, order, recalls)
  claim every pick in result { is_exact(pick) }

  // No recalled unit leaves, not even inside a package that's pulled whole.
  claim every pick in result {
    every lot: Lot {
      if is_recalled(recalls, lot) { units_among(pick.pulled, lot) == 0 }
    }
  }

  // A worker who takes the picks in turn finds each thing to open or pull lying in the container.
  claim every at, pick in result { can_follow(warehouse.stock, result[..at], pick) }

  var contents = copy warehouse.stock.contents, picks = List<Pick>()
  for share in allocate(warehouse, order, recalls) {
    invariant every container, stacks in contents {
      every goods: Goods {
        lying(stacks, goods) == lying_after(warehouse.stock, picks, container, goods)
      }
    }

    picks.push(pull(edit contents[share.container], share))
  }

  picks
}

pub fn is_short(order: Order, picks: [Pick]) -> Bool {
  claim result == any product, ordered in order {
    units_of_product(picks.map(pick => pick.share), product) < ordered
  }

  picked = units_by_product(picks.map(pick => pick.share))
  order.any((product, ordered) => (picked.get(product) else 0) < ordered)
}

// What's pulled is the share's units of its lot, and nothing else.
pub spec fn is_exact(pick: Pick) -> Bool {
  every lot: Lot {
    units_among(pick.pulled, lot) == if lot == pick.share.lot { pick.share.units } else { 0 }
  }
}

// Says whether a worker who has finished the `earlier` picks can open each of this one's packages
// in turn, and then pull all of its stacks.
pub spec fn can_follow(stock: Stock, earlier: [Pick], pick: Pick) -> Bool {
  container = pick.share.container
  can_open = every step, packages in pick.opened {
    packages.goods is :package(_, _)
      and packages.count
        <= lying_after(stock, earlier, container, packages.goods)
          + gain(pick.opened[..step], packages.goods)
  }

  can_open and every goods: Goods {
    lying(pick.pulled, goods)
      <= lying_after(stock, earlier, container, goods) + gain(pick.opened, goods)
  }
}

// How many of `goods` are lying in a container once `picks` are finished.
pub spec fn lying_after(stock: Stock, picks: [Pick], container: Int, goods: Goods) -> Int {
  at_first = if 0 <= container < stock.contents.size {
    lying(stock.contents[container], goods)
  } else {
    0
  }

  at_first + picks.sum(pick => if pick.share.container == container {
    gain(pick.opened, goods) - lying(pick.pulled, goods)
  } else {
    0
  })
}

pub spec fn gain(opened: [Stack], goods: Goods) -> Int {
  opened.sum(packages => gain_by_opening(packages, goods))
}

// Pulls the largest whole packages that fit, and opens one only when nothing that's left does.
fn pull(edit stacks: List<Stack>, share: Holding) -> Pick {
  claim result.share == share and is_exact(result)
  claim every lot: Lot {
    units_among(stacks, lot) + units_among(result.pulled, lot) == units_among(old stacks, lot)
  }

  claim every step, packages in result.opened {
    packages.goods is :package(_, _)
      and packages.count
        <= lying(old stacks, packages.goods) + gain(result.opened[..step], packages.goods)
  }

  claim every goods: Goods {
    lying(stacks, goods) + lying(result.pulled, goods)
      == lying(old stacks, goods) + gain(result.opened, goods)
  }

  var opened = List<Stack>(), pulled = List<Stack>(), needed: Int = share.units
  while needed > 0 {
    invariant every lot: Lot {
      units_among(pulled, lot) == if lot == share.lot { share.units - needed } else { 0 }
    }

    invariant every goods: Goods {
      lying(stacks, goods) + lying(pulled, goods) == lying(old stacks, goods) + gain(opened, goods)
    }

    if largest_to_pull(stacks, share.lot, needed) is some((at, each_holds)) {
      count = min(stacks[at].count, needed / each_holds)
      packing.add(edit pulled, packing.remove(edit stacks, at, count))
      needed -= count * each_holds
    } else {
      opened.push(packing.open_toward(edit stacks, :unit(share.lot), needed))
    }
  }

  pulled.sort_by(stack => -packing.count_in(stack.goods, :unit(share.lot)))
  Pick { share, opened, pulled }
}

// Finds the stack of the largest things that hold only `lot` and no more than `needed`, and says
// how many units each holds.
fn largest_to_pull(stacks: [Stack], lot: Lot, needed: Int) -> (Size, Int)? {
  claim if result is some((at, each_holds)) {
    at < stacks.size and 1 <= each_holds <= needed and every other: Lot {
      units_in(stacks[at].goods, other) == if other == lot { each_holds } else { 0 }
    }
  }

  var best: (Size, Int)? = none
  for at, stack in stacks {
    if not holds_only(stack.goods, lot) { continue }
    held = packing.count_in(stack.goods, :unit(lot))
    if 1 <= held <= needed and not (best is some((_, most)) and most >= held) { best = (at, held) }
  }

  best
}

fn holds_only(goods: Goods, lot: Lot) -> Bool {
  claim if result {
    every other: Lot { other == lot or units_in(goods, other) == 0 }
  }

  match goods {
    :unit(stamped) => stamped == lot
    :package(_, inner) => inner.all(stack => holds_only(stack.goods, lot))
  }
}
