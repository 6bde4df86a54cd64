// The command line, the exit codes and the messages.
import random { Rng }
import server/scenarios { CommandResult, run_command, write_file }
import ./command {
  compare, drawn_netlist, empty, expect_case, pump_a, pump_b, refusal, symbols, with_tool,
}
import ./netlist { Component, Field }

test "the exit code says whether the circuit has changed" with scenarios {
  with_tool(() => {
    expect run_command("empty empty") == CommandResult { stdout: "The circuit is unchanged.\n" }
    write_file(
      "hole",
      empty.replace(
        "<components/>",
        `<components><comp ref="H1"><value>M3</value></comp></components>`,
      ),
    )
    expect run_command("empty hole") == CommandResult {
      exit_code: 1,
      stdout: "The circuit has changed.\n\nAdded parts (1)\n  H1: M3\n",
    }
  })
}

test "a file that can't be used is named, and nothing is compared" with scenarios {
  with_tool(() => {
    expect run_command("gone empty") == refusal("gone: no such file or folder")
    expect run_command("empty cut") == refusal("cut: XML syntax error on line 1: unexpected EOF")
    expect run_command("stray empty") == refusal(`stray: connection A names the unknown part "R1"`)
    expect run_command("empty").exit_code == 2
  })
}

const pump_notice: [u8] = embed "../examples/pump.txt"

test "the README's first example prints what it shows" with scenarios {
  with_tool(() => {
    write_file("a", pump_a)
    write_file("b", pump_b)
    expect run_command("a b") == CommandResult { exit_code: 1, stdout: pump_notice.utf8_lossy() }
  })
}

test "a netlist that could be read in two ways is refused, in either place" with scenarios {
  (from, to, message) = each(
    ("<export ", "stray <export ", "unexpected text before <export>"),
    (`<comp ref="U1"`, `<comp ref="U9" ref="U1"`, "a <comp> has the attribute ref twice"),
    (
      `part="D"/>`,
      `part="D"/><libsource part="R"/>`,
      `expected at most one <libsource> in part "D1"`,
    ),
    ("<nets>", `<comp ref="R9"><value>1k</value></comp><nets>`, "unexpected <comp> in <export>"),
  )

  with_tool(() => {
    write_file("a", pump_a)
    write_file("b", pump_a.replace(from, to))
    expect run_command("a b") == refusal("b: {message}")
    expect run_command("b a") == refusal("b: {message}")
  })
}

test "a netlist with one byte changed is compared or refused, and never crashes" (at: u16, byte: u8)
    with scenarios {
  var damaged = copy pump_b
  damaged[Int(at) % damaged.size] = byte
  with_tool(() => {
    write_file("a", pump_a)
    write_file("b", damaged)
    outcome = run_command("a b")
    expect outcome.exit_code == 1 or (outcome.exit_code == 2 and outcome.stdout == "")
  })
}

test "a named field with two texts is refused" with scenarios {
  expect_case("two-texts", "--field MPN", refusal("b.xml: C7 gives the field MPN two texts"))
}

test "a named field that no part gives is refused" with scenarios {
  message = "no part in either file gives the field MNP"
  expect_case("misspelled", "--field MPN --field MNP", refusal(message))
}

test "a field that isn't named is ignored, even if it has two texts" with scenarios {
  expect_case("two-texts", "", CommandResult { stdout: "The circuit is unchanged.\n" })
}

test "it's enough that one part in one file gives a named field, even empty" with scenarios {
  with_tool(() => {
    write_file("a", pump_a)
    write_file("b", pump_a.replace(`part="D"/>`, `part="D"/><property name="MPN" value="~"/>`))
    expect run_command("--field MPN " + each("a b", "b a")).exit_code == 0
  })
}

test "a named field whose text is in the wrong place is refused" with scenarios {
  message = `a.xml: expected the text of the property "MPN" in its value in part "C7"`
  expect_case("misplaced", "--field MPN", refusal(message))
}

test "a pin on two connections is refused, even if it's alone on one" with scenarios {
  expect_case("two-nets", "", refusal("b.xml: pin 1 of C7 is on two connections"))
}

test "stray text among a part's fields is refused, even if no field is named" with scenarios {
  expect_case("stray-text", "", refusal(`b.xml: unexpected text in <fields> in part "C7"`))
}

// The part is taken apart field by field, so this won't compile until it covers a new one.
fn each_change_to(take part: Component, edit rng: Rng) -> List<Component> {
  Component { reference: _, value, footprint, symbol, is_fitted, fields } = copy part
  others = (symbols + [""]).filter(other => other != symbol)
  [
    Component { ..part, value: value + "1" },
    Component { ..part, footprint: footprint + "1" },
    Component { ..part, symbol: others[rng.below(others.size)] },
    Component { ..part, is_fitted: not is_fitted },
    Component { ..part, fields: fields.map(field => Field { ..field, text: "b" }) },
  ]
}

test "a change to anything that's read of a part, but its name, is reported" (seed: u32)
    with scenarios {
  set_time_limit(120s)
  var rng = random.new(seed)
  before = drawn_netlist(edit rng)
  changes = each_change_to(copy before.components[0], edit rng)
  with_tool(() => {
    for changed in changes {
      var after = copy before
      after.components[0] = changed
      expect compare(before, after, "--field MPN").exit_code == 1
    }
  })
}
