// The stock files taken together: which ones are accepted, and what they add up to.
import cli
import io
import ./input { Failure, decoded, read_bytes, shown }
import ./outflow { total_shipped }
import ./ship_file { MissingFileSign }
import ./stock_file
import ./syntax
import ./warehouse { Warehouse }

pub type Ledger {
  pub readonly warehouse: Warehouse = Warehouse(),
  pub readonly missing_file: MissingFileSign? = none,  // Only the first sign is kept.
  units_shipped: Int = 0,  // A running total, so that no file's shipments are added up twice.
  twins_by_bytes: Map<List<u8>, Twins> = Map(),
}

// The files that have exactly the same bytes.
type Twins { is_blank: Bool, files: List<cli.File> = [] }

// The file that another twin would be a stray copy of. Blank files may be alike, since they do
// nothing.
fn Twins.original(self) -> cli.File? {
  if @is_blank { none } else { @files.first() }
}

pub fn read(files: [cli.File]) -> Ledger {
  // Neither a sheet nor an order is ever based on a stock file that has been emptied.
  claim if succeeds {
    every file in files { read_bytes(file) returned _ }
      and every read_bytes(_) returned bytes { bytes.size > 0 }
  }

  var ledger = Ledger {}
  for file in files {
    bytes = read_bytes(file)
    if bytes.is_empty() { fail emptied(file) }
    text = decoded(file, bytes)
    ledger.admit(file, bytes, text)
    ledger.look_for_missing_file(file, text)
    ledger.apply(file, text)
  }

  ledger
}

fn emptied(file: cli.File) -> Failure {
  :unusable_file(
    "{file.text()}: this stock file is empty, and `>` may have emptied it."
      + " If it's meant to record nothing, add a comment to it"
  )
}

// Remembers a file, or refuses it if it's named twice or is a copy. A file of moves could often be
// applied twice with no sign that the stock had gone wrong.
fn Ledger.admit(edit self, file: cli.File, bytes: [u8], text: Str) {
  is_blank = syntax.says_nothing(text) catch e { fail shown(e, file, text) }
  edit twins = @twins_by_bytes.get_or_insert(bytes, Twins { is_blank })
  for twin in twins.files {
    if is_same_file(twin, file) {
      fail Failure.unusable_file("{file.text()}: this file is named twice")
    }
  }

  if twins.original() is some(original) {
    fail Failure.unusable_file(
      "{file.text()}: this is an exact copy of {original.text()}."
        + " If both are meant, add a comment to one of them"
    )
  }

  twins.files.push(file)
}

fn is_same_file(one: cli.File, other: cli.File) -> Bool {
  io.is_same_file(one.path(), other.path()) catch e { fail Failure.unusable_file(e.unquoted()) }
}

// Says whether a further stock file with these bytes would be refused as a copy.
pub fn Ledger.would_be_copy(self, bytes: [u8]) -> Bool {
  @twins_by_bytes.get(bytes) is some(twins) and twins.original() is not none
}

// A file counts the shipments before its own, so this has to come before it's applied.
fn Ledger.look_for_missing_file(edit self, file: cli.File, text: Str) {
  if @missing_file is none {
    @missing_file = ship_file.missing_file_sign(file.text(), text, @units_shipped)
  }
}

fn Ledger.apply(edit self, file: cli.File, text: Str) {
  earlier_transfers = @warehouse.history.size
  stock_file.apply(edit @warehouse, file.text(), text) catch e { fail shown(e, file, text) }
  @units_shipped += total_shipped(@warehouse.history[earlier_transfers..])
}
