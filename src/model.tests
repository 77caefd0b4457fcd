// A model of the warehouse that keeps every single unit and package apart, to check the printed
// sheets against. It's written from the spec and NOTES.md, and shares no code with the program.
import ./model_items { Batch, Item, describe, dig_out, lift_named, sealed, units_in }

pub type Few = Int where 1 <= it <= 3
pub type Amount = Int where 1 <= it <= 40

// The labeled containers, in the order in which they're described.
pub table Place | label: Str | title: Str | holds_things: Str {
  pallet        | "P"        | "pallet P" | "on"
  crate         | "C"        | "crate C"  | "in"
  box_1         | "1"        | "box 1"    | "in"
  box_2         | "2"        | "box 2"    | "in"
}

pub type Thing =
  | unit(Batch)
  | pack(Few, Batch)
  | case(packs: Few, Few, Batch)
  | mixed(Few, Batch, Few, Batch)

// One of the things is then carried whole along `route`.
pub data Donation { count: Few, thing: Thing, place: Place, route: List<Place> }

// `which` chooses among the packages that the first place has by then, at any depth.
pub type Repacking =
  | units(Amount, Batch, Place, Place)
  | packages(Few, which: u8, Place, Place)
  | open(Few, which: u8, Place)
  | everything(Place, Place)
  | put(Place, Place)
  | take_out(Place, Place)

// Where goods go when they leave: how a line names the agency, and how the sheets do.
pub table Outlet | written: Str?  | printed: Str? {
  zion           | "Zion"         | "zion"
  st_mary        | "\"ST  Mary\"" | "\"st mary\""
  trash          | none           | none
}

// What may happen once goods have begun to leave.
pub type Event =
  | repacked(Repacking)
  | units_leave(Amount, Batch, Place, Outlet)
  | packages_leave(Few, which: u8, Place, Outlet)
  | container_leaves(Place, Outlet)

// A container is reserved, or released if its own `reserve` stands, and then more may happen.
pub data Promise { place: Place, then: Event? }

// `nests` says of each container whether the next is described between its braces.
pub data History { nests: [Bool; 3], donations: List<Donation>, repackings: List<Repacking> }

fn Thing.text(self) -> Text {
  match self {
    :unit(batch) => batch.text
    :pack(n, batch) => "pack of {n} {batch.text}"
    :case(packs, n, batch) => "case of {packs} packs of {n} {batch.text}"
    :mixed(n, first, m, second) => "case \{ {n} {first.text}, 1 pack of {m} {second.text} }"
  }
}

fn Thing.item(self) -> Item {
  match self {
    :unit(batch) => :unit(batch)
    :pack(n, batch) => pack_of(n, batch)
    :case(packs, n, batch) => sealed("case", List.filled(packs, pack_of(n, batch)))
    :mixed(n, first, m, second) =>
      sealed("case", List.filled(n, Item.unit(first)) + [pack_of(m, second)])
  }
}

fn pack_of(count: Few, batch: Batch) -> Item {
  sealed("pack", List.filled(count, Item.unit(batch)))
}

// Items that a line of the file brought, moved or took away.
pub data Trip { line: Int, route: Text, items: List<Item>, outlet: Outlet? = none }

// `lines` is the stock file that tells the history.
pub type Model {
  contents: [List<Item>; 4] = [[], [], [], []],
  outers: Map<Place, Place> = Map(),
  gone: Set<Place> = Set(),
  promised: Set<Place> = Set(),
  pub readonly lines: List<Text> = [],
  pub readonly trips: List<Trip> = [],
}

pub fn Model.new(history: History) -> Model {
  var model = Model {}
  for at, place in Place.all {
    model.lines.push("{place.title} \{")
    for donation in history.donations.filter(each_one => each_one.place == place) {
      model.lines.push("{donation.count} {donation.thing.text()}")
      model.set_down(List.filled(donation.count, donation.thing.item()), none, place)
    }

    if history.nests.get(at) == true {
      model.outers[Place.all[at + 1]] = place
    } else {
      for _ in 0..=model.around(place).size { model.lines.push("}") }
    }
  }

  for donation in history.donations {
    var from = donation.place
    for to in donation.route {
      model.carry(1, donation.thing.item(), from, to)
      from = to
    }
  }

  for repacking in history.repackings { model.repack(repacking) }
  model
}

// Does as much of it as can be done, which may be nothing.
fn Model.repack(edit self, repacking: Repacking) {
  match repacking {
    :units(amount, batch, from, to) => @carry(amount, :unit(batch), from, to)
    :packages(count, which, from, to) => if @package_at(from, which) is some(package) {
      @carry(count, package, from, to)
    }
    :open(count, which, place) => if @package_at(place, which) is some(package) {
      @open(count, package, place)
    }
    :everything(from, to) => @carry_all(from, to)
    :put(place, outer) => if @can_put(place, outer) {
      @lines.push("put {place.label} {outer.holds_things} {outer.label}")
      @outers[place] = outer
    }
    :take_out(place, outer) => if @around(place).has(outer) {
      @lines.push("take {place.label} from {outer.label}")
      _ = @outers.swap_remove(place)
    }
  }
}

pub fn Model.after(take self, events: [Event]) -> Model {
  for event in events {
    if not event.places().any(place => @gone.has(place)) { @carry_out(event) }
  }

  self
}

pub fn Model.after_promises(take self, promises: [Promise]) -> Model {
  var model = self
  for promise in promises {
    model.reserve_or_release(promise.place)
    if promise.then is some(event) { model = model.after([event]) }
  }

  model
}

pub fn Model.with_all_released(take self) -> Model {
  for place in @promised.keys() { @reserve_or_release(place) }
  self
}

fn Model.reserve_or_release(edit self, place: Place) {
  if @gone.has(place) { return }
  if @promised.add(place) {
    @lines.push("reserve {place.label}")
  } else {
    @lines.push("release {place.label}")
    _ = @promised.swap_remove(place)
  }
}

pub fn Model.is_reserved(self, place: Place) -> Bool {
  @promised.has(place) or @around(place).any(outer => @promised.has(outer))
}

fn Event.places(self) -> List<Place> {
  match self {
    :units_leave(_, _, place, _)
      | :packages_leave(_, _, place, _)
      | :container_leaves(place, _) => [place]
    :repacked(:open(_, _, place)) => [place]
    :repacked(
      :units(_, _, a, b) | :packages(_, _, a, b) | :everything(a, b) | :put(a, b) | :take_out(a, b)
    ) => [a, b]
  }
}

fn Model.carry_out(edit self, event: Event) {
  match event {
    :repacked(repacking) => @repack(repacking)
    :units_leave(amount, batch, from, outlet) => @send(amount, :unit(batch), from, outlet)
    :packages_leave(count, which, from, outlet) => if @package_at(from, which) is some(package) {
      @send(count, package, from, outlet)
    }
    :container_leaves(place, outlet) => {
      @lines.push(outlet.line(place.title))
      for from in Place.all.filter(other => other == place or @around(other).has(place)) {
        items = replace(edit @contents[Int(from)], [])
        @hand_over(items, from, outlet)
        _ = @gone.add(from)
      }
    }
  }
}

fn Outlet.line(self, what: Str) -> Text {
  if @written is some(agency) { "ship {what} to {agency}" } else { "discard {what}" }
}

fn Model.send(edit self, most: Int, item: Item, from: Place, outlet: Outlet) {
  count = min(most, @copies(from, item))
  if count == 0 { return }
  @lines.push(outlet.line("{describe(count, item)} from {from.label}"))
  items = dig_out(edit @contents[Int(from)], count, item)
  @hand_over(items, from, outlet)
}

// A step of a pick sheet only takes what's lying in the container, as do these two.
pub fn Model.open_lying(edit self, count: Int, description: Str, place: Place) {
  @lines.push("open {description} {place.holds_things} {place.label}")
  for package in lift_named(edit @contents[Int(place)], count, description) {
    @contents[Int(place)].append(package.contents())
  }
}

pub fn Model.send_lying(edit self, count: Int, description: Str, from: Place, outlet: Outlet) {
  @lines.push(
    "ship {description} from {from.label} to {outlet.printed else panic("an agency gets it")}"
  )
  items = lift_named(edit @contents[Int(from)], count, description)
  @hand_over(items, from, outlet)
}

pub fn Model.note_units_shipped(edit self) {
  shipped = Batch.all.sum(batch => @outlets_of(batch).count(outlet => outlet is not :trash))
  @lines.push("# Units shipped before this: {shipped}")
}

fn Model.hand_over(edit self, items: [Item], from: Place, outlet: Outlet) {
  route = match outlet.printed {
    some(agency) => "shipped from {from.title} to {agency}"
    none => "discarded from {from.title}"
  }

  @trips.push(Trip { line: @lines.size, route, items, outlet })
}

// Returns a line that goes just beyond what can be done now, if there's one of this form.
pub fn Model.impossible_line(self, repacking: Repacking) -> Text? {
  match repacking {
    :units(_, batch, from, to) =>
      "move {@one_too_many(from, :unit(batch))} from {from.label} to {to.label}"
    :packages(_, which, from, to) =>
      "move {@one_too_many(from, try @package_at(from, which))} from {from.label} to {to.label}"
    :open(_, which, place) =>
      "open {@one_too_many(place, try @package_at(place, which))} in {place.label}"
    :everything(place, _) => "move all from {place.label} to {place.label}"
    :put(place, outer) if not @can_put(place, outer) => "put {place.label} in {outer.label}"
    :take_out(place, outer) if not @around(place).has(outer) =>
      "take {place.label} from {outer.label}"
    :put(_, _) | :take_out(_, _) => none
  }
}

fn Model.one_too_many(self, place: Place, item: Item) -> Text {
  describe(@copies(place, item) + 1, item)
}

fn Model.package_at(self, place: Place, which: u8) -> Item? {
  packages =
    @contents[Int(place)].flat_map(item => item.parts()).filter(part => part is :package(_, _))
  if packages.is_empty() { none } else { packages[Int(which) % packages.size] }
}

fn Model.carry(edit self, most: Int, item: Item, from: Place, to: Place) {
  count = min(most, @copies(from, item))
  if from == to or count == 0 { return }
  @lines.push("move {describe(count, item)} from {from.label} to {to.label}")
  items = dig_out(edit @contents[Int(from)], count, item)
  @set_down(items, from, to)
}

fn Model.carry_all(edit self, from: Place, to: Place) {
  if from == to { return }
  @lines.push("move all from {from.label} to {to.label}")
  items = replace(edit @contents[Int(from)], [])
  @set_down(items, from, to)
  for place in Place.all {
    if @outers.get(place) == from and @can_put(place, to) { @outers[place] = to }
  }
}

fn Model.set_down(edit self, items: [Item], from: Place?, to: Place) {
  route = if from is some(source) { "moved from {source.title} to" } else { "arrived with" }
  @trips.push(Trip { line: @lines.size, route: "{route} {to.title}", items })
  @contents[Int(to)].extend(items)
}

fn Model.open(edit self, most: Int, package: Item, place: Place) {
  count = min(most, @copies(place, package))
  @lines.push("open {describe(count, package)} in {place.label}")
  for dug in dig_out(edit @contents[Int(place)], count, package) {
    @contents[Int(place)].append(dug.contents())
  }
}

fn Model.copies(self, place: Place, item: Item) -> Int {
  @contents[Int(place)].sum(each_one => each_one.copies_of(item))
}

pub fn Model.held(self, place: Place, batch: Batch) -> Int { @copies(place, :unit(batch)) }

pub fn Model.total(self, batch: Batch) -> Int {
  @contents.sum(items => items.sum(item => item.copies_of(:unit(batch))))
}

pub fn Model.arrived(self, batch: Batch) -> Int {
  @trips
    .filter(trip => trip.route.starts_with("arrived"))
    .sum(trip => units_in(trip.items).count(unit => unit == batch))
}

// Where each unit of a lot that has left went, in the order in which they left.
pub fn Model.outlets_of(self, batch: Batch) -> List<Outlet> {
  @trips.flat_map(trip => units_in(trip.items)
    .filter_map(unit => if unit == batch { trip.outlet } else { none }))
}

// The lots in a container, in the order in which a search would come to them.
pub fn Model.lots_at(self, place: Place) -> List<Batch> {
  Set.of(units_in(@contents[Int(place)])).keys()
}

pub fn Model.lying_at(self, place: Place) -> [Item] { @contents[Int(place)] }

// The containers that this one is inside, from the nearest outward.
pub fn Model.around(self, place: Place) -> List<Place> {
  outer = @outers.get(place) else return []
  [outer] + @around(outer)
}

fn Model.can_put(self, place: Place, outer: Place) -> Bool {
  place != outer and not @around(outer).has(place)
}

pub fn Model.location(self, place: Place) -> Text {
  place.title + @around(place).map(outer => ", {outer.holds_things} {outer.title}").join("")
}
