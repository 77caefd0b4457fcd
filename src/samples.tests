// Goods and stock for the tests of several modules.
import ./goods { Count, Lot, Stack }
import ./order { Order }
import ./stock_file
import ./warehouse { Warehouse }

pub const beans = Lot { product: "beans", code: "A" }
pub const other_beans = Lot { product: "beans", code: "B" }
pub const corn = Lot { product: "corn", code: "A" }

pub fn loose(count: Count, lot: Lot) -> Stack { Stack { count, goods: :unit(lot) } }

pub fn packs(count: Count, inner: [Stack]) -> Stack {
  Stack { count, goods: :package(:pack, inner) }
}

pub fn cases(count: Count, inner: [Stack]) -> Stack {
  Stack { count, goods: :package(:case, inner) }
}

pub fn warehouse_of(text: Str) -> Warehouse {
  var warehouse = Warehouse()
  stock_file.apply(edit warehouse, "stock", text)
  warehouse
}

pub fn order_of(text: Str) -> Order {
  var wanted = Order()
  order.add_lines(edit wanted, text)
  wanted
}
