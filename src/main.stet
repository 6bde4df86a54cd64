// boarddiff OLD NEW
import cli
import io
import system
import ./netlist { Netlist, NetlistXml }

// Compares two revisions of a circuit board, given as KiCad XML netlists.
data Options { before: cli.File, after: cli.File }

Options is cli.Cli { before as "OLD", after as "NEW" }

type Failure { message: Text }

fn read_netlist(file: cli.File) -> Netlist {
  document = io.read(file.path()) catch e { fail Failure { message: e.unquoted() } }
  NetlistXml.parse(document) catch e { fail Failure { message: "{file}: {e.message}" } }
}

fn run(options: Options) -> u8 {
  before = read_netlist(options.before)
  after = read_netlist(options.after)
  io.write_stdout("{before.components.size} -> {after.components.size} parts\n") catch e {
    fail Failure { message: "the notice is incomplete: {e}" }
  }

  0
}

fn main() -> u8 {
  options = cli.read<Options>("boarddiff") catch e { return cli.report(e) }
  run(options) catch e { io.report(2, "boarddiff: {system.unquoted_line(e.message)}") }
}
