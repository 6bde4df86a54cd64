// boarddiff [--plain NAME]... [--field NAME]... OLD NEW
//
// Exits as diff does: with 0 if the circuit is unchanged, 1 if it has changed, and 2 for trouble.
import cli
import io
import system
import ./board { Board }
import ./kind { Classifier }
import ./netlist { Netlist, NetlistXml }
import ./notice { Notice }

// Compares two revisions of a circuit board, given as KiCad XML netlists.
data Options {
  before: cli.File,
  after: cli.File,
  plain: List<Name>,   // a symbol or footprint whose two ends can be swapped, like a resistor's
  fields: List<Name>,  // a field to compare on every part, such as MPN
}

type Name = Text where not it.is_empty(), "can't be empty"

Options is cli.Cli {
  before as "OLD", after as "NEW", plain as "--plain NAME", fields as "--field NAME"
}

type Failure { message: Text }

fn read_netlist(file: cli.File, field_names: [Text]) -> Netlist {
  // This is all that Go read, and Go is given the whole of this file.
  claim if succeeds {
    any NetlistXml.parse(_, _) returned parsed { identical(parsed, result) }
  }

  claim before NetlistXml.parse(bytes, names) {
    names == field_names
      and any io.read(path) returned contents { identical(path, file.path()) and contents == bytes }
  }

  document = io.read(file.path()) catch e { fail Failure { message: e.unquoted() } }
  NetlistXml.parse(document, field_names) catch e {
    fail Failure { message: "{file}: {e.message}" }
  }
}

fn checked_board(file: cli.File, listed: Netlist, classifier: Classifier) -> Board {
  claim if succeeds {
    any Board.of(netlist, given) returned board {
      identical(netlist, listed) and identical(given, classifier) and identical(board, result)
    }
  }

  Board.of(listed, classifier) catch e { fail Failure { message: "{file}: {e}" } }
}

fn run(options: Options) -> u8 {
  // What's printed is the whole notice, and the exit code agrees with its first line.
  claim if succeeds {
    any Notice.between(_, _, _) returned notice {
      io.printed() == notice.text().bytes and match result {
        0 => notice.text().starts_with("The circuit is unchanged.\n")
        1 => notice.text().starts_with("The circuit has changed.\n")
        else => false
      }
    }
  }

  // Nothing is printed unless both files were accepted, and it's their boards that are compared.
  claim before io.write_stdout(_) {
    checked_board(file: options.before) returned _ and checked_board(file: options.after) returned _
  }

  claim before read_netlist(_, names) { names == options.fields }
  claim before checked_board(file, listed, classifier) {
    (any read_netlist(read_file, _) returned netlist {
      read_file == file and identical(netlist, listed)
    }) and any Classifier.of(_, _, _) returned made { identical(made, classifier) }
  }

  claim before Classifier.of(first, second, _) {
    (any read_netlist(file, _) returned netlist {
      file == options.before and identical(netlist, first)
    })
      and any read_netlist(file, _) returned netlist {
        file == options.after and identical(netlist, second)
      }
  }

  claim before Notice.between(first, second, _) {
    (any checked_board(file, _, _) returned board {
      file == options.before and identical(board, first)
    })
      and any checked_board(file, _, _) returned board {
        file == options.after and identical(board, second)
      }
  }

  // A slip in typing a field's name can't pass for "unchanged".
  claim before Notice.between(first, second, _) {
    every name in options.fields { first.gives_field(name) or second.gives_field(name) }
  }

  old_netlist = read_netlist(options.before, options.fields)
  new_netlist = read_netlist(options.after, options.fields)
  classifier = Classifier.of(old_netlist, new_netlist, options.plain)
  before = checked_board(options.before, old_netlist, classifier)
  after = checked_board(options.after, new_netlist, classifier)
  for name in options.fields {
    if not before.gives_field(name) and not after.gives_field(name) {
      fail Failure { message: "no part in either file gives the field {name}" }
    }
  }

  notice = Notice.between(before, after, options.fields)
  io.write_stdout(notice.text()) catch e {
    fail Failure { message: "the notice is incomplete: {e}" }
  }

  if notice.has_changes() { 1 } else { 0 }
}

fn main() -> u8 {
  options = cli.read<Options>("boarddiff") catch e { return cli.report(e) }
  run(options) catch e { io.report(2, "boarddiff: {system.unquoted_line(e.message)}") }
}
