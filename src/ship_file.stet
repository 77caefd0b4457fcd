// The stock file that records an order as shipped, with a line for each step of its pick sheet.
import ./notation { agency_text, code_text, stack_text }
import ./outflow { total_shipped }
import ./picking { Pick }
import ./warehouse { Warehouse }

const count_comment = "# Units shipped before this:"

pub fn write(
  warehouse: Warehouse,
  picks: [Pick],
  agency: Str,
  would_be_copy: fn([u8]) -> Bool,
) -> Text {
  // This grows with each order, so one that's repeated doesn't look like a stray copy.
  var file = "{count_comment} {total_shipped(warehouse.history)}\n"
  to = agency_text(agency)
  for pick in picks {
    container = warehouse.containers[pick.share.container]
    label = code_text(container.label)
    for stack in pick.opened {
      file.add("open {stack_text(stack)} {container.kind.in_or_on()} {label}\n")
    }

    for stack in pick.pulled { file.add("ship {stack_text(stack)} from {label} to {to}\n") }
  }

  // The count can come round again if an older shipment has been corrected, and the file mustn't
  // then be refused.
  while would_be_copy(file.bytes) { file.add("# This is not a copy.\n") }
  file
}

// A file whose first line counts more earlier shipments than were found in the files before it.
// `counted` is kept as digits, since an edited comment may not fit in an Int.
pub data MissingFileSign { file_name: Text, counted: Text, found: Int }

pub fn missing_file_sign(file_name: Str, text: Str, found: Int) -> MissingFileSign? {
  counted = try count_in(text)
  if counted.to_int() is some(units) and units <= found { return none }
  MissingFileSign { file_name, counted, found }
}

// The digits of the count on a file's first line. As in other lines, case and spacing don't matter,
// and it may have commas.
fn count_in(text: Str) -> Text? {
  first_line = text.cut('\n').0.words().list().join(" ")
  (comment, number) = first_line.cut_last(' ')
  if not comment.equals_no_case_ascii(count_comment) { return none }
  digits = (try number).replace(",", "")
  if digits.is_empty() or not digits.bytes.all(byte => byte.is_digit()) { return none }
  digits[min(digits.skip(0, "0"), digits.size - 1)..]
}
