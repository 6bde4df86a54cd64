// boarddiff [--plain NAME]... [--field NAME]... OLD NEW
//
// Exits as diff does: with 0 if the circuit is unchanged, 1 if it has changed, and 2 for trouble.
import cli
import io
import system
import ./board { Board }
import ./netlist { NetlistXml }
import ./notice { Notice }

// Compares two revisions of a circuit board, given as KiCad XML netlists.
data Options {
  before: cli.File,
  after: cli.File,
  plain: List<Name>,   // a symbol or footprint whose two ends can be swapped, like a resistor's
  fields: List<Name>,  // a field to compare on every part, such as MPN
}

type Name = Text where not it.is_empty(), "can't be empty"

Options is cli.Cli {
  before as "OLD", after as "NEW", plain as "--plain NAME", fields as "--field NAME"
}

type Failure { message: Text }

fn read_board(file: cli.File, also_plain: [Text], field_names: [Text]) -> Board {
  claim if succeeds {
    any Board.of(_, _) returned board { identical(board, result) }
  }

  // The board is made from all that Go read, and Go is given the whole of this file.
  claim before Board.of(netlist, _) {
    any NetlistXml.parse(_, _) returned parsed { identical(parsed, netlist) }
  }

  claim before NetlistXml.parse(bytes, names) {
    names == field_names
      and any io.read(path) returned contents { identical(path, file.path()) and contents == bytes }
  }

  document = io.read(file.path()) catch e { fail Failure { message: e.unquoted() } }
  listed = NetlistXml.parse(document, field_names) catch e {
    fail Failure { message: "{file}: {e.message}" }
  }

  Board.of(listed, also_plain) catch e { fail Failure { message: "{file}: {e}" } }
}

fn run(options: Options) -> u8 {
  // What's printed is the whole notice, and the exit code agrees with its first line.
  claim if succeeds {
    any Notice.between(_, _, _) returned notice {
      io.printed() == notice.text().bytes and match result {
        0 => notice.text().starts_with("The circuit is unchanged.\n")
        1 => notice.text().starts_with("The circuit has changed.\n")
        else => false
      }
    }
  }

  // Nothing is printed unless both files were accepted, and it's their boards that are compared.
  claim before io.write_stdout(_) {
    read_board(file: options.before) returned _ and read_board(file: options.after) returned _
  }

  claim before read_board(_, _, names) { names == options.fields }
  claim before Notice.between(first, second, _) {
    (any read_board(file, _, _) returned board {
      file == options.before and identical(board, first)
    })
      and any read_board(file, _, _) returned board {
        file == options.after and identical(board, second)
      }
  }

  // A slip in typing a field's name can't pass for "unchanged".
  claim before Notice.between(first, second, _) {
    every name in options.fields { first.gives_field(name) or second.gives_field(name) }
  }

  before = read_board(options.before, options.plain, options.fields)
  after = read_board(options.after, options.plain, options.fields)
  for name in options.fields {
    if not before.gives_field(name) and not after.gives_field(name) {
      fail Failure { message: "no part in either file gives the field {name}" }
    }
  }

  notice = Notice.between(before, after, options.fields)
  io.write_stdout(notice.text()) catch e {
    fail Failure { message: "the notice is incomplete: {e}" }
  }

  if notice.has_changes() { 1 } else { 0 }
}

fn main() -> u8 {
  options = cli.read<Options>("boarddiff") catch e { return cli.report(e) }
  run(options) catch e { io.report(2, "boarddiff: {system.unquoted_line(e.message)}") }
}
