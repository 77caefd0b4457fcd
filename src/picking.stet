// Turns the units that are allocated to an order into packages for a worker to open and pull.
import ./goods { Count, Goods, Lot, Stack, units_among, units_in }
import ./order { Order, allocate }
import ./packing
import ./recalls { Recalls, is_recalled }
import ./stock { Holding, Stock }

// A worker opens the packages in this order, and then pulls the stacks.
pub data Pick { share: Holding, opened: List<Stack>, pulled: List<Stack> }

// A pick counts on the earlier ones in its container, which may have opened a mixed package.
pub fn plan(stock: Stock, order: Order, recalls: Recalls) -> List<Pick> {
  claim result.map(pick => pick.share) == allocate(stock, order, recalls)
  claim every pick in result { is_exact(pick) }

  // No recalled unit leaves, not even inside a package that's pulled whole.
  claim every pick in result {
    every lot: Lot {
      if is_recalled(recalls, lot) { units_among(pick.pulled, lot) == 0 }
    }
  }

  var contents = copy stock.contents, picks = List<Pick>()
  for share in allocate(stock, order, recalls) {
    picks.push(pull(edit contents[share.container], share))
  }

  picks
}

// What's pulled is the share's units of its lot, and nothing else.
pub spec fn is_exact(pick: Pick) -> Bool {
  every lot: Lot {
    units_among(pick.pulled, lot) == if lot == pick.share.lot { pick.share.units } else { 0 }
  }
}

// Pulls the largest whole packages that fit, and opens one only when nothing that's left does.
fn pull(edit stacks: List<Stack>, share: Holding) -> Pick {
  claim result.share == share and is_exact(result)
  claim every lot: Lot {
    units_among(stacks, lot) + units_among(result.pulled, lot) == units_among(old stacks, lot)
  }

  var opened = List<Stack>(), pulled = List<Stack>(), needed: Int = share.units
  while needed > 0 {
    invariant every lot: Lot {
      units_among(pulled, lot) == if lot == share.lot { share.units - needed } else { 0 }
    }

    if largest_to_pull(stacks, share.lot, needed) is some((at, each_holds)) {
      count = min(stacks[at].count, needed / each_holds)
      packing.add(edit pulled, packing.remove(edit stacks, at, count))
      needed -= count * each_holds
    } else {
      opened.push(packing.open_toward(edit stacks, :unit(share.lot), needed))
    }
  }

  pulled.sort_by(stack => -packing.count_in(stack.goods, :unit(share.lot)))
  Pick { share, opened, pulled }
}

// Finds the stack of the largest things that hold only `lot` and no more than `needed`, and says
// how many units each holds.
fn largest_to_pull(stacks: [Stack], lot: Lot, needed: Int) -> (Size, Int)? {
  claim if result is some((at, each_holds)) {
    at < stacks.size and 1 <= each_holds <= needed and every other: Lot {
      units_in(stacks[at].goods, other) == if other == lot { each_holds } else { 0 }
    }
  }

  var best: (Size, Int)? = none
  for at, stack in stacks {
    if not holds_only(stack.goods, lot) { continue }
    held = packing.count_in(stack.goods, :unit(lot))
    if 1 <= held <= needed and not (best is some((_, most)) and most >= held) { best = (at, held) }
  }

  best
}

fn holds_only(goods: Goods, lot: Lot) -> Bool {
  claim if result {
    every other: Lot { other == lot or units_in(goods, other) == 0 }
  }

  match goods {
    :unit(stamped) => stamped == lot
    :package(_, inner) => inner.all(stack => holds_only(stack.goods, lot))
  }
}
