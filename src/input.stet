// Reads the files that the command line names, and words what goes wrong for the user.
import cli
import io
import ./syntax { Mistake }

// Why the command stops. Each case holds the message for the user.
pub type Failure =
  | mistake(Text)        // A line of a file is malformed, or contradicts the others.
  | unusable_file(Text)  // A file can't be read, or a stock file is empty, a copy or named twice.
  | output_lost(Text)

pub fn read_text(file: cli.File) -> Text { decoded(file, read_bytes(file)) }

pub fn read_bytes(file: cli.File) -> List<u8> {
  io.read(file.path()) catch e { fail Failure.unusable_file(e.unquoted()) }
}

pub fn decoded(file: cli.File, bytes: [u8]) -> Text {
  syntax.decode(bytes) catch e { fail shown(e, file, syntax.without_bom(bytes).utf8_lossy()) }
}

pub fn shown(mistake: Mistake, file: cli.File, text: Str) -> Failure {
  :mistake(mistake.show(file.text(), text))
}
