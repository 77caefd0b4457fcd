import ./notation { stack_text }
import ./samples { order_of, warehouse_of }

fn steps_for(contents: Str, wanted: Str) -> List<Text> {
  warehouse = warehouse_of("pallet P1 \{ {contents} }")
  plan(warehouse, order_of(wanted), recalls.parse("lot BAD")).flat_map(pick => {
    pick.opened.map(stack => "open {stack_text(stack)}")
      + pick.pulled.map(stack => "pull {stack_text(stack)}")
  })
}

test "whole cases are pulled first, then packs, then single units" {
  expect steps_for("10 cases of 4 packs of 6 beans lot A, 1 beans lot A", "59 beans") == [
    "open 1 case of 4 packs of 6 beans lot A",
    "open 1 pack of 6 beans lot A",
    "pull 2 cases of 4 packs of 6 beans lot A",
    "pull 1 pack of 6 beans lot A",
    "pull 5 beans lot A",
  ]
}

test "the largest packages that fit are pulled, and the smallest is opened for the rest" {
  contents = "3 packs of 4 beans lot A, 2 cases of 10 beans lot A, 1 tray of 30 beans lot A"
  expect steps_for(contents, "13 beans")
    == ["open 1 pack of 4 beans lot A", "pull 1 case of 10 beans lot A", "pull 3 beans lot A"]
}

test "a case with a recalled unit in it is opened, and only its clean goods are pulled" {
  expect steps_for("3 cases of \{ 1 beans lot BAD, 2 packs of 6 beans lot A }", "24 beans") == [
    "open 2 cases of \{ 1 beans lot BAD, 2 packs of 6 beans lot A }",
    "pull 4 packs of 6 beans lot A",
  ]
}

test "a mixed case is opened once, for all the picks that need it" {
  expect steps_for("1 case of \{ 3 beans lot A, 3 corn lot A }", "3 corn\n2 beans") == [
    "open 1 case of \{ 3 beans lot A, 3 corn lot A }",
    "pull 2 beans lot A",
    "pull 3 corn lot A",
  ]
}
