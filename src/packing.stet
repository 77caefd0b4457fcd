// Adding to and taking from the stacks that lie in one container. A package is either sealed and
// full, or gone: once it's opened, what it held lies loose in the container.
import ./goods { Count, Goods, Lot, Stack, units_among, units_in }

pub data TooFew { available: Int }

// How many of `goods` a worker can lay hands on without opening anything.
pub spec fn lying(stacks: [Stack], goods: Goods) -> Int {
  stacks.sum(stack => if stack.goods == goods { stack.count } else { 0 })
}

// How many more of `goods` are lying there once `packages` are opened. It's negative for the
// packages themselves.
pub spec fn gain_by_opening(packages: Stack, goods: Goods) -> Int {
  contents_of(packages, goods) - if packages.goods == goods { packages.count } else { 0 }
}

spec fn contents_of(packages: Stack, goods: Goods) -> Int {
  if packages.goods is :package(_, inner) { packages.count * lying(inner, goods) } else { 0 }
}

// Adds to the stack of the same goods, if there is one.
pub fn add(edit stacks: List<Stack>, take added: Stack) {
  claim every lot: Lot {
    units_among(stacks, lot)
      == units_among(old stacks, lot) + added.count * units_in(added.goods, lot)
  }

  claim every goods: Goods {
    lying(stacks, goods)
      == lying(old stacks, goods) + if added.goods == goods { added.count } else { 0 }
  }

  if stacks.find_where(stack => stack.goods == added.goods) is some(at) {
    stacks[at].count += added.count
  } else {
    stacks.push(added)
  }
}

pub fn add_all(edit stacks: List<Stack>, added: [Stack]) {
  claim every lot: Lot {
    units_among(stacks, lot) == units_among(old stacks, lot) + units_among(added, lot)
  }

  for stack in added { add(edit stacks, stack) }
}

// Takes `count` things off the stack at `at`.
pub fn remove(edit stacks: List<Stack>, at: Size, count: Count) -> Stack {
  require at < stacks.size and count <= stacks[at].count
  claim result.count == count and result.goods == (old stacks)[at].goods
  claim every lot: Lot {
    units_among(stacks, lot) == units_among(old stacks, lot) - count * units_in(result.goods, lot)
  }

  claim every goods: Goods {
    lying(stacks, goods) == lying(old stacks, goods) - if result.goods == goods { count } else { 0 }
  }

  if count == stacks[at].count { return stacks.remove(at) }
  stacks[at].count -= count
  Stack { count, goods: stacks[at].goods }
}

// Adds what's inside some packages that have been taken off their stack.
pub fn unpack(edit stacks: List<Stack>, packages: Stack) {
  claim every lot: Lot {
    units_among(stacks, lot)
      == units_among(old stacks, lot) + packages.count * units_in(packages.goods, lot)
  }

  claim every goods: Goods {
    lying(stacks, goods) == lying(old stacks, goods) + contents_of(packages, goods)
  }

  :package(_, inner) = packages.goods else panic("only a package can be opened")
  for at, stack in inner {
    invariant every lot: Lot {
      units_among(stacks, lot)
        == units_among(old stacks, lot) + packages.count * units_among(inner[..at], lot)
    }

    invariant every goods: Goods {
      lying(stacks, goods) == lying(old stacks, goods) + packages.count * lying(inner[..at], goods)
    }

    add(edit stacks, Stack { count: packages.count * stack.count, goods: stack.goods })
  }
}

// Counts the copies of `wanted`, whether they're loose or inside packages.
pub fn count_all(stacks: [Stack], wanted: Goods) -> Int {
  claim if wanted is :unit(lot) { result == units_among(stacks, lot) }

  stacks.sum(stack => stack.count * count_in(stack.goods, wanted))
}

pub fn count_in(goods: Goods, wanted: Goods) -> Int {
  claim if wanted is :unit(lot) { result == units_in(goods, lot) }

  if goods == wanted { return 1 }
  match goods {
    :unit(_) => 0
    :package(_, inner) => count_all(inner, wanted)
  }
}

// Opens one layer of packaging, to get nearer to `needed` more of `wanted`, and returns what it
// opened. It chooses the packages that hold the fewest, and opens no more of them than it has to.
pub fn open_toward(edit stacks: List<Stack>, wanted: Goods, needed: Count) -> Stack {
  claim every lot: Lot { units_among(stacks, lot) == units_among(old stacks, lot) }
  claim result.goods is :package(_, _) and result.count <= lying(old stacks, result.goods)
  claim every goods: Goods {
    lying(stacks, goods) == lying(old stacks, goods) + gain_by_opening(result, goods)
  }

  var best: (Size, Int)? = none
  for at, stack in stacks {
    if stack.goods == wanted { continue }
    held = count_in(stack.goods, wanted)
    if held > 0 and not (best is some((_, fewest)) and fewest <= held) { best = (at, held) }
  }

  (chosen, each_holds) = best else panic("the caller has counted what's inside the packages")
  opened = remove(edit stacks, chosen, min(stacks[chosen].count, needed.ceil_div(each_holds)))
  unpack(edit stacks, opened)
  opened
}

// Takes `wanted` out. It uses what's loose first, and then opens packages.
pub fn take_out(edit stacks: List<Stack>, wanted: Stack) {
  claim if fails { stacks == old stacks }
  claim if wanted.goods is :unit(lot) { fails == (units_among(old stacks, lot) < wanted.count) }
  claim if succeeds {
    every lot: Lot {
      units_among(stacks, lot)
        == units_among(old stacks, lot) - wanted.count * units_in(wanted.goods, lot)
    }
  }

  available = count_all(stacks, wanted.goods)
  if available < wanted.count { fail TooFew { available } }

  loop {
    var needed = wanted.count
    if stacks.find_where(stack => stack.goods == wanted.goods) is some(at) {
      if stacks[at].count >= wanted.count {
        _ = remove(edit stacks, at, wanted.count)
        return
      }

      needed -= stacks[at].count
    }

    _ = open_toward(edit stacks, wanted.goods, needed)
  }
}
