// The command: it reads the files, and prints the sheets only if all of them are sound.
import cli
import io
import system
import ./input { Failure, read_text, shown }
import ./ledger
import ./notation
import ./order { Order }
import ./pick_sheet
import ./picking
import ./recall_sheet
import ./recalls { Recall, Recalls }
import ./ship_file
import ./stock_file
import ./syntax

// Turns descriptions of donated pallets into a pick sheet, and a sheet that locates recalled goods.
data Options {
  stock: Files,           // pallets, repacking and what left, in the order that they happened
  recalls: Files,         // the recalled lots, which may be an empty file
  order: List<cli.File>,  // what to pick; without it, only the recall sheet is printed
  ship_to: Text?,         // print only a stock file, which records the order as shipped to AGENCY
} where ship_to is none or not order.is_empty(), "--ship-to needs --order"

type Files = List<cli.File> where it.size > 0

Options is cli.Cli {
  stock as "STOCK",
  recalls as "-r --recalls FILE",
  order as "-o --order FILE",
  ship_to as "--ship-to AGENCY"
}

// What the command line asks to have printed.
type Output = recall_sheet | both_sheets | ship_file(agency: Text)

// No sheet is printed once any file has been found unreadable, malformed or contradictory.
claim before io.with_stdout(_) {
  io.read never failed
    and syntax.decode never failed
    and syntax.says_nothing never failed
    and stock_file.apply never failed
    and recalls.parse never failed
    and order.add_lines never failed
}

// The only other output is the text for --help.
claim never uses Stdout except [io.with_stdout, cli.read, cli.report]

fn read_recalls(files: [cli.File]) -> Recalls {
  // No file's recalls are dropped.
  claim if succeeds {
    recalls.parse.calls.size == files.size
      and every recalls.parse(_) returned parsed { result.listed.has_all(parsed.listed) }
  }

  claim if succeeds {
    every file in files { read_text(file) returned _ }
  }

  claim before recalls.parse(parsed) { last read_text returned text and text == parsed }

  var listed = Set<Recall>()
  for file in files {
    text = read_text(file)
    listed.add_all(recalls.parse(text).listed) catch e { fail shown(e, file, text) }
  }

  Recalls { listed }
}

fn read_order(files: [cli.File]) -> Order {
  var wanted = Order()
  for file in files {
    text = read_text(file)
    order.add_lines(edit wanted, text) catch e { fail shown(e, file, text) }
  }

  wanted
}

fn run(options: Options, output: Output) -> u8 {
  // The picks and both sheets go by the recalls that were read, from every file that was named.
  claim before read_recalls(files) { identical(files, options.recalls) }
  claim before picking.plan(_, _, against) {
    last read_recalls returned read and identical(read, against)
  }

  claim before pick_sheet.write(_, _, against, _) {
    last read_recalls returned read and identical(read, against)
  }

  claim before recall_sheet.write(_, against, _) {
    last read_recalls returned read and identical(read, against)
  }

  // The order that's recorded is the one that was planned, so it has no recalled unit either.
  claim before ship_file.write(_, recorded, _, _) {
    last picking.plan returned planned and identical(planned, recorded)
  }

  stock = ledger.read(options.stock)
  recalled = read_recalls(options.recalls)
  (text, is_short) = match output {
    :recall_sheet => (recall_sheet.write(stock.warehouse, recalled, stock.missing_file), false)
    :both_sheets => {
      wanted = read_order(options.order)
      picks = picking.plan(stock.warehouse, wanted, recalled)
      var sheets = pick_sheet.write(stock.warehouse, wanted, recalled, picks) + "\n\n"
      sheets.add(recall_sheet.write(stock.warehouse, recalled, stock.missing_file))
      (sheets, picking.is_short(wanted, picks))
    }
    :ship_file(agency) => {
      wanted = read_order(options.order)
      picks = picking.plan(stock.warehouse, wanted, recalled)
      file = ship_file.write(stock.warehouse, picks, agency, bytes => stock.would_be_copy(bytes))
      (file, picking.is_short(wanted, picks))
    }
  }

  io.with_stdout(add => add(text)) catch e { fail Failure.output_lost("{e}") }
  if is_short { 4 } else { 0 }
}

fn Options.output(self) -> Output {
  if @order.is_empty() { return :recall_sheet }
  name = @ship_to else return :both_sheets
  agency = notation.agency_named(system.raw_name_bytes(name)) else fail cli.invalid(
    "picksheet",
    "--ship-to needs a name that a stock file could hold in quotes",
  )

  :ship_file(agency)
}

fn main() -> u8 {
  options = cli.read<Options>("picksheet", reject_repeats: true) catch e { return cli.report(e) }
  output = options.output() catch e { return cli.report(e) }
  run(options, output) catch failure {
    match failure {
      :mistake(message) => {
        io.print_error(message)
        1
      }
      :unusable_file(message) => io.report(2, "picksheet: {system.unquoted_line(message)}")
      :output_lost(message) =>
        io.report(3, "picksheet: the sheets are incomplete: {system.unquoted_line(message)}")
    }
  }
}
