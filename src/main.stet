// boarddiff [--plain NAME]... OLD NEW
//
// Exits as diff does: with 0 if the circuit is unchanged, 1 if it has changed, and 2 for trouble.
import cli
import io
import system
import ./board { Board }
import ./netlist { NetlistXml }
import ./notice { Notice }

// Compares two revisions of a circuit board, given as KiCad XML netlists.
data Options {
  before: cli.File,
  after: cli.File,
  plain: List<Name>,  // a symbol or footprint whose two ends can be swapped, like a resistor's
}

type Name = Text where not it.is_empty(), "can't be empty"

Options is cli.Cli { before as "OLD", after as "NEW", plain as "--plain NAME" }

type Failure { message: Text }

fn read_board(file: cli.File, also_plain: [Text]) -> Board {
  claim if succeeds {
    any Board.of(_, _) returned board { identical(board, result) }
  }

  // The board is made from all that Go read, and Go is given the whole of this file.
  claim before Board.of(netlist, _) {
    any NetlistXml.parse(_) returned parsed { identical(parsed, netlist) }
  }

  claim before NetlistXml.parse(bytes) {
    any io.read(path) returned contents { identical(path, file.path()) and contents == bytes }
  }

  document = io.read(file.path()) catch e { fail Failure { message: e.unquoted() } }
  listed = NetlistXml.parse(document) catch e { fail Failure { message: "{file}: {e.message}" } }
  Board.of(listed, also_plain) catch e { fail Failure { message: "{file}: {e}" } }
}

fn run(options: Options) -> u8 {
  // What's printed is the whole notice, and the exit code agrees with its first line.
  claim if succeeds {
    any Notice.between(_, _) returned notice {
      io.printed() == notice.text().bytes and match result {
        0 => notice.text().starts_with("The circuit is unchanged.\n")
        1 => notice.text().starts_with("The circuit has changed.\n")
        else => false
      }
    }
  }

  // Nothing is printed unless both files were accepted, and it's their boards that are compared.
  claim before io.write_stdout(_) {
    read_board(file: options.before) returned _ and read_board(file: options.after) returned _
  }

  claim before Notice.between(first, second) {
    (any read_board(file, _) returned board { file == options.before and identical(board, first) })
      and any read_board(file, _) returned board {
        file == options.after and identical(board, second)
      }
  }

  before = read_board(options.before, options.plain)
  after = read_board(options.after, options.plain)
  notice = Notice.between(before, after)
  io.write_stdout(notice.text()) catch e {
    fail Failure { message: "the notice is incomplete: {e}" }
  }

  if notice.has_changes() { 1 } else { 0 }
}

fn main() -> u8 {
  options = cli.read<Options>("boarddiff") catch e { return cli.report(e) }
  run(options) catch e { io.report(2, "boarddiff: {system.unquoted_line(e.message)}") }
}
