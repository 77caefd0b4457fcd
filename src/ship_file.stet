// The stock file that records an order as shipped, with a line for each step of its pick sheet.
import ./notation { agency_text, code_text, stack_text }
import ./outflow { outflows_in, units_shipped }
import ./picking { Pick }
import ./warehouse { Warehouse }

pub fn write(warehouse: Warehouse, picks: [Pick], agency: Str) -> Text {
  // This grows with each order, so one that's repeated doesn't look like a stray copy.
  shipped = outflows_in(warehouse.history).values().sum(outflow => units_shipped(outflow))
  var file = "# Units shipped before this: {shipped}\n"
  to = agency_text(agency)
  for pick in picks {
    container = warehouse.containers[pick.share.container]
    label = code_text(container.label)
    for stack in pick.opened {
      file.add("open {stack_text(stack)} {container.kind.in_or_on()} {label}\n")
    }

    for stack in pick.pulled { file.add("ship {stack_text(stack)} from {label} to {to}\n") }
  }

  file
}
