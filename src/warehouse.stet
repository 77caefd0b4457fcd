// The labeled containers: what they're called, where they stand, what they hold and how it got
// there, which of them are reserved, and which goods and containers have left.
import ./goods { Kind, Lot, Stack, units_among }
import ./notation { agency_text, code_text }
import ./stock { ContainerId, Stock }

// A line of an input file, as FILE:LINE.
pub type Source = Text

pub data Container { kind: Kind, label: Text, described_at: Source, outer: ContainerId? = none }

// How goods left the warehouse.
pub type Fate = shipped(agency: Text) | discarded

// How and when a labeled container left.
pub data Departure { fate: Fate, source: Source }

pub type Route =
  | arrived(into: ContainerId)
  | moved(from: ContainerId, to: ContainerId)
  | left(from: ContainerId, Fate)

// Goods that went into a container, or came out of one.
pub data Transfer { source: Source, route: Route, stacks: List<Stack> }

pub type Warehouse {
  pub readonly containers: List<Container> = [],
  pub readonly stock: Stock = Stock(),
  pub readonly history: List<Transfer> = [],
  pub readonly gone: Map<ContainerId, Departure> = Map(),
  pub readonly reservations: Map<ContainerId, Source> = Map(),  // Each `reserve` that stands.
  by_label: Map<Text, ContainerId> = Map(),
  inner: List<Set<ContainerId>> = [],  // For each container, those whose `outer` it is.
  levels: ProofOnly<List<Level>> = proof_only([]),  // For each container, at least its depth.
}
  // Every unit that was donated is here or has left, whatever has been done with it since.
  claim every lot: Lot {
    @stock.units(lot) + departed(@history, lot) == donated(@history, lot)
  }

  // The history accounts for every unit in every container, so a trail has no gaps.
  claim every container: Int, lot: Lot {
    @stock.units_at(container, lot) == traced_to(@history, container, lot)
  }

  // A container that has left holds nothing, so no sheet can send anyone to it.
  claim every id, _ in @gone {
    id < @containers.size and every lot: Lot { @stock.units_at(id, lot) == 0 }
  }

  claim every id, _ in @reservations { id < @containers.size }

  // Each container has its own contents, and its label leads to it and to no other.
  claim @stock.contents.size == @containers.size and @inner.size == @containers.size
  claim every id, container in @containers { @by_label.get(container.label) == id }
  claim every label, id in @by_label { id < @containers.size and @containers[id].label == label }

  // `inner` is never stale, so `move all` goes by where the containers stand now.
  claim every outer, ids in @inner {
    every id in ids { id < @containers.size and @containers[id].outer == outer }
  }

  claim every id, container in @containers {
    if container.outer is some(outer) { outer < @inner.size and @inner[outer].has(id) }
  }

  // No container is inside itself, since each has a higher level than the one that it's in.
  claim @levels.size == @containers.size and are_levels(@levels, @containers)

spec data Level { depth: Int }

spec fn are_levels(levels: [Level], containers: [Container]) -> Bool {
  every id, container in containers {
    id < levels.size
      and levels[id].depth >= 0
      and if container.outer is some(outer) {
        outer < containers.size and outer < levels.size and levels[outer].depth < levels[id].depth
      }
  }
}

// The definition behind `encloses`. It compares levels only so that it ends for any arguments.
spec fn is_inside(levels: [Level], containers: [Container], id: Int, other: Int) -> Bool {
  decreases max(levels.get(id)?.depth else 0, 0)

  if id == other { return true }
  outer = containers.get(id)?.outer else return false
  0 <= (levels.get(outer)?.depth else 0) < (levels.get(id)?.depth else 0)
    and is_inside(levels, containers, outer, other)
}

// Says whether `outer` is `id`, or holds it at any depth. This is for claims, and running code asks
// the same question from the other side, as `is_within(id, outer)`.
pub spec fn Warehouse.encloses(self, outer: Int, id: Int) -> Bool {
  is_inside(@levels, @containers, id, outer)
}

// Says whether a `reserve` stands on `id`, or on any container that it's inside.
pub spec fn Warehouse.is_reserved(self, id: Int) -> Bool {
  any outer, _ in @reservations { @encloses(outer, id) }
}

spec fn donated(history: [Transfer], lot: Lot) -> Int {
  history.sum(transfer => if transfer.route is :arrived(_) {
    units_among(transfer.stacks, lot)
  } else {
    0
  })
}

// The units that one agency got, or that were discarded.
pub spec fn departed_as(history: [Transfer], lot: Lot, fate: Fate) -> Int {
  history.sum(transfer => if transfer.route is :left(_, how) and how == fate {
    units_among(transfer.stacks, lot)
  } else {
    0
  })
}

pub spec fn departed(history: [Transfer], lot: Lot) -> Int {
  history.sum(transfer => if transfer.route is :left(_, _) {
    units_among(transfer.stacks, lot)
  } else {
    0
  })
}

// The units that went into a container, less those that came out.
spec fn traced_to(history: [Transfer], container: Int, lot: Lot) -> Int {
  history.sum(transfer => {
    units = units_among(transfer.stacks, lot)
    went_in = if transfer.route is :arrived(to) | :moved(_, to) and to == container {
      units
    } else {
      0
    }

    came_out = if transfer.route is :moved(from, _) | :left(from, _) and from == container {
      units
    } else {
      0
    }

    went_in - came_out
  })
}

// Says whether just the units that went from the stock were recorded as meeting this fate.
spec fn is_all_put_down_to(fate: Fate, before: Warehouse, after: Warehouse) -> Bool {
  every lot: Lot, other: Fate {
    departed_as(after.history, lot, other)
      == departed_as(before.history, lot, other)
        + if other == fate { before.stock.units(lot) - after.stock.units(lot) } else { 0 }
  }
}

pub fn Warehouse.new() -> Warehouse { Warehouse {} }

pub fn Warehouse.find(self, label: Str) -> ContainerId? { try @by_label.get(label) }

pub fn Warehouse.add_container(edit self, take container: Container) -> ContainerId {
  require not @by_label.has(container.label)
  require if container.outer is some(outer) { outer < @containers.size } else { true }

  id = @stock.add_container()
  @by_label[container.label] = id
  @inner.push(Set())
  if container.outer is some(outer) { _ = @inner[outer].add(id) }
  @levels = proof_only(
    @levels
      + [Level { depth: if container.outer is some(outer) { @levels[outer].depth + 1 } else { 0 } }]
  )
  @containers.push(container)
  id
}

pub fn Warehouse.receive(edit self, into: ContainerId, stack: Stack, source: Source) {
  require not @gone.has(into)

  @stock.receive(into, stack)
  @history.push(Transfer { source, route: :arrived(into), stacks: [stack] })
}

pub fn Warehouse.move(edit self, from: ContainerId, to: ContainerId, stack: Stack, source: Source) {
  require not @gone.has(to)

  @stock.move(from, to, stack)
  @history.push(Transfer { source, route: :moved(from, to), stacks: [stack] })
}

pub fn Warehouse.send(edit self, from: ContainerId, stack: Stack, fate: Fate, source: Source) {
  claim if stack.goods is :unit(lot) { fails == ((old @stock).units_at(from, lot) < stack.count) }
  claim if succeeds {
    every container: Int, lot: Lot {
      @stock.units_at(container, lot)
        == (old @stock).units_at(container, lot)
          - if container == from { units_among([stack], lot) } else { 0 }
    }
  }

  claim if succeeds { is_all_put_down_to(fate, old self, self) }

  @stock.remove(from, stack)
  @history.push(Transfer { source, route: :left(from, fate), stacks: [stack] })
}

// A labeled container leaves with all that's inside it.
pub fn Warehouse.send_container(edit self, id: ContainerId, fate: Fate, source: Source) {
  require id < @containers.size
  claim every other: ContainerId {
    @gone.has(other) == ((old @gone).has(other) or (old self).encloses(id, other))
  }

  claim every other: ContainerId, lot: Lot {
    @stock.units_at(other, lot)
      == if (old self).encloses(id, other) { 0 } else { (old @stock).units_at(other, lot) }
  }

  claim is_all_put_down_to(fate, old self, self)

  leaving = @enclosed_by([id]).keys().sorted()
  for at, from in leaving {
    invariant every other: ContainerId {
      @gone.has(other) == ((old @gone).has(other) or leaving[..at].has(other))
    }

    invariant every other: ContainerId, lot: Lot {
      @stock.units_at(other, lot)
        == if leaving[..at].has(other) { 0 } else { (old @stock).units_at(other, lot) }
    }

    invariant is_all_put_down_to(fate, old self, self)

    stacks = @stock.remove_all(from)
    @history.push(Transfer { source, route: :left(from, fate), stacks })
    @gone[from] = Departure { fate, source }
  }

  @set_apart(id)
}

// Labeled containers go along with the goods, except for one that `to` is, or is inside.
pub fn Warehouse.move_all(edit self, from: ContainerId, to: ContainerId, source: Source) {
  require not @gone.has(to)
  claim every lot: Lot { @stock.units(lot) == (old @stock).units(lot) }

  stacks = @stock.move_all(from, to)
  @history.push(Transfer { source, route: :moved(from, to), stacks })
  for id in @inner[from].keys() { _ = @put(id, to) }
}

// Puts a labeled container in another, with all that it holds. Returns false, and leaves it where
// it is, if that would put it inside itself.
pub fn Warehouse.put(edit self, id: ContainerId, outer: ContainerId) -> Bool {
  claim result == not is_inside(old @levels, old @containers, outer, id)
  claim every other, container in old @containers {
    @containers[other]
      == if result and other == id { Container { ..container, outer } } else { container }
  }

  if @is_within(outer, id) { return false }

  // It and all that's inside it rise above the level of its new place.
  spec raised = range_list(0, @levels.size).map(each => Level {
    depth: @levels[each].depth
      + if is_inside(@levels, @containers, each, id) { @levels[outer].depth + 1 } else { 0 },
  })

  @set_apart(id)
  @levels = proof_only(raised)
  _ = @inner[outer].add(id)
  @containers[id].outer = outer
  true
}

pub fn Warehouse.set_apart(edit self, id: ContainerId) {
  claim every other, container in old @containers {
    @containers[other]
      == if other == id { Container { ..container, outer: none } } else { container }
  }

  if @containers[id].outer.take() is some(outer) { _ = @inner[outer].swap_remove(id) }
}

// Says whether `id` is `outer`, or is inside it at any depth. It's `encloses` from the other side.
pub fn Warehouse.is_within(self, id: ContainerId, outer: ContainerId) -> Bool {
  claim result == @encloses(outer, id)
  claim terminates

  var at = id
  while at != outer {
    invariant is_inside(@levels, @containers, at, outer)
      == is_inside(@levels, @containers, id, outer)
    decreases @levels.get(at)?.depth else 0

    at = @containers[at].outer else return false
  }

  true
}

// The containers that `id` is inside, from the nearest outward.
pub fn Warehouse.around(self, id: ContainerId) -> List<ContainerId> {
  require id < @containers.size
  claim every other: ContainerId { result.has(other) == (other != id and @encloses(other, id)) }

  var outers = List<ContainerId>(), at = id
  while @containers[at].outer is some(outer) {
    invariant every other: ContainerId {
      (other == id or outers.has(other) or @encloses(other, at)) == @encloses(other, id)
    }

    invariant at == id or outers.has(at)
    invariant not outers.has(id) and at < @levels.size and @levels[at].depth <= @levels[id].depth

    outers.push(outer)
    at = outer
  }

  outers
}

// The containers that no order may take from.
pub fn Warehouse.reserved_containers(self) -> Set<ContainerId> {
  claim every id: ContainerId { result.has(id) == @is_reserved(id) }

  @enclosed_by(@reservations.keys())
}

// `tops` and the containers inside them at any depth.
fn Warehouse.enclosed_by(self, tops: [ContainerId]) -> Set<ContainerId> {
  require tops.all(top => top < @containers.size)
  claim every other: ContainerId {
    result.has(other) == any top in tops { @encloses(top, other) }
  }

  var found = Set<ContainerId>(), waiting = copy tops
  while waiting.pop() is some(next) {
    invariant every other: ContainerId {
      if found.has(other) or waiting.has(other) {
        any top in tops { @encloses(top, other) }
      }
    }

    invariant every top in tops { found.has(top) or waiting.has(top) }
    invariant every other, container in @containers {
      if container.outer is some(outer) and found.has(outer) {
        found.has(other) or waiting.has(other)
      }
    }

    // One of `tops` may be inside another, and is searched only once.
    if found.add(next) { waiting.extend(@inner[next].keys()) }
  }

  prove every top in tops {
    every other: ContainerId {
      if @encloses(top, other) { found.has(other) }
    }
  } by {
    has_all_inside(@levels, @containers, found, top, other)
  }

  found
}

// A set that has a container, and whatever is directly in each of its members, has all that's
// inside that container.
proof fn has_all_inside(
  levels: [Level],
  containers: [Container],
  ids: Set<ContainerId>,
  top: ContainerId,
  id: ContainerId,
) {
  require ids.has(top)
  require every other, container in containers {
    if container.outer is some(outer) and ids.has(outer) { ids.has(other) }
  }

  claim if is_inside(levels, containers, id, top) { ids.has(id) }
  decreases max(levels.get(id)?.depth else 0, 0)

  if id != top
      and is_inside(levels, containers, id, top)
      and containers.get(id)?.outer is some(outer) {
    has_all_inside(levels, containers, ids, top, outer)
  }
}

pub fn Warehouse.open(edit self, place: ContainerId, packages: Stack) {
  @stock.open(place, packages)
}

pub fn Warehouse.reserve(edit self, id: ContainerId, source: Source) {
  require id < @containers.size
  claim identical(self, Warehouse { ..old self, reservations: @reservations })
  claim every other: ContainerId {
    @reservations.has(other) == ((old @reservations).has(other) or other == id)
  }

  @reservations[id] = source
}

pub fn Warehouse.release(edit self, id: ContainerId) {
  claim identical(self, Warehouse { ..old self, reservations: @reservations })
  claim every other: ContainerId {
    @reservations.has(other) == ((old @reservations).has(other) and other != id)
  }

  _ = @reservations.swap_remove(id)
}

// Such as "box M1".
pub fn Warehouse.name(self, id: ContainerId) -> Text {
  "{@containers[id].kind.name} {code_text(@containers[id].label)}"
}

// Such as "box M1 was shipped to hope at mon:3", or none if it's still here.
pub fn Warehouse.departure_text(self, id: ContainerId) -> Text? {
  departure = try @gone.get(id)
  how = match departure.fate {
    :shipped(agency) => "shipped to {agency_text(agency)}"
    :discarded => "discarded"
  }

  "{@name(id)} was {how} at {departure.source}"
}

// Such as "in box M1" or "on pallet P2".
pub fn Warehouse.placement_text(self, id: ContainerId) -> Text {
  "{@containers[id].kind.in_or_on()} {@name(id)}"
}

// Such as "box M1, on pallet P2".
pub fn Warehouse.location(self, id: ContainerId) -> Text {
  var location = @name(id)
  for outer in @around(id) { location.add(", {@placement_text(outer)}") }
  location
}
