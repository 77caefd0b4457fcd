// Goods and stock for the tests of several modules.
import ./goods { Count, Lot, Stack }
import ./order { Order }
import ./stock_file
import ./warehouse { Warehouse }

pub const beans = Lot { product: "beans", code: "A" }
pub const other_beans = Lot { product: "beans", code: "B" }
pub const corn = Lot { product: "corn", code: "A" }

pub const two_pallets = """
  pallet P1 \{
    10 cases of 4 packs of 6 beans lot A
    2 cases of \{ 3 beans lot B, 3 corn lot A }
  }
  pallet P2 \{ 2 cases of 12 beans lot C }
  """

// This follows `two_pallets`.
pub const two_boxes = """
  box M1
  box M2
  move 1 case of \{ 3 beans lot B, 3 corn lot A } from P1 to M1
  move 1 pack of 6 beans lot A from P1 to M1
  move 1 beans lot B from M1 to M2
  put M2 on P2
  """

pub fn loose(count: Count, lot: Lot) -> Stack { Stack { count, goods: :unit(lot) } }

pub fn packs(count: Count, inner: [Stack]) -> Stack {
  Stack { count, goods: :package(:pack, inner) }
}

pub fn cases(count: Count, inner: [Stack]) -> Stack {
  Stack { count, goods: :package(:case, inner) }
}

pub fn warehouse_of(text: Str) -> Warehouse {
  var warehouse = Warehouse()
  stock_file.apply(edit warehouse, "stock", text)
  warehouse
}

pub fn order_of(text: Str) -> Order {
  var wanted = Order()
  order.add_lines(edit wanted, text)
  wanted
}
