// Runs the real main, and the real Go code, on a simulated machine.
import random { Rng }
import server/scenarios { CommandResult, run_command, write_file }
import ./main
import ./netlist { Field, Netlist }
import ./sketch { netlist_of, xml_of }

pub const empty = "<export><components/><nets/></export>"
const stray = `<export><components/><nets><net name="A"><node ref="R1"/></net></nets></export>`

pub fn with_tool(scene: fn()) {
  files = [("empty", empty), ("cut", "<export>"), ("stray", stray)]
  scenarios.run(main.main, autostart: false, files: files.map(x => (x.0, x.1.bytes)), scene)
}

pub fn refusal(message: Str) -> CommandResult {
  CommandResult { exit_code: 2, stderr: "boarddiff: {message}\n" }
}

pub const pump_a: [u8] = embed "../examples/pump-a.xml"
pub const pump_b: [u8] = embed "../examples/pump-b.xml"

// The owner's cases. Each is a pair of files, NAME-a.xml and NAME-b.xml.
const cases = embed "../test/cases/"

pub fn expect_case(name: Str, options: Str, expected: CommandResult) {
  with_tool(() => {
    for (file, bytes) in cases {
      if file.strip_prefix("{name}-") is some(rest) { write_file("./{rest}", bytes) }
    }

    expect run_command("{options} a.xml b.xml") == expected
  })
}

// No two of these are drawings of one symbol.
pub const symbols: List<Text> = ["R", "r", "R_Photo", "C", "D", "D_Zener", "D_TVS", "D_1N", "D_us"]

// A few parts that are wired at random, and differ in little but their symbols.
pub fn drawn_netlist(edit rng: Rng) -> Netlist {
  lines = List.filled_by(rng.between(2, 8), at => "X{at} 12V SMA N{rng.below(3)} N{rng.below(3)}")
  var listed = netlist_of(lines.join(";"))
  for edit part in listed.components {
    part.symbol = symbols[rng.below(symbols.size)]
    part.fields = [Field { name: "MPN", text: "a" }]
  }

  listed
}

pub fn compare(before: Netlist, after: Netlist, options: Str) -> CommandResult {
  write_file("a", xml_of(before))
  write_file("b", xml_of(after))
  run_command("{options} a b")
}
