// Which parts are plain, and what --plain adds to them.
import server/scenarios { CommandResult, run_command, write_file }
import ./accounts { notice }
import ./board { Board }
import ./command { expect_case, pump_a, with_tool }
import ./kind { Classifier }
import ./netlist { Netlist }
import ./sketch { board_of }

fn is_plain(symbol: Str, footprint: Str, also_plain: [Text] = []) -> Bool {
  components: List<Component> = [Component { reference: "R1", value: "1k", footprint, symbol }]
  listed = Netlist { components, nets: [] }
  Board.of(listed, Classifier.of(listed, listed, also_plain)).parts[0].kind.is_plain
}

test "a resistor is known by its symbol, or else by its footprint, and never by its name" {
  expect is_plain(each("R", "R_Small", "R_US", "R_Small_US"), "Plant:0603")
  expect is_plain("", each("Resistor_SMD:R_0603_1608Metric", "R_0603"))
  expect not is_plain(each("D", "LED", "C", "R_Potentiometer"), "Resistor_SMD:R_0603")
  expect not is_plain("", each("", "0603", "Diode_SMD:D_SOD-123"))
}

test "the user can name other symbols and footprints as plain" {
  expect is_plain("C", "Plant:C_0603", [each("C", "C_0603", "Plant:C_0603")])
  expect not is_plain("C_Polarized", "Plant:CP_5mm", ["C"])
}

test "a local copy of a symbol is plain wherever that symbol would be" {
  suffix = each("_1", "_12", "_007", "_1_2", "_99999999999999999999")
  expect is_plain(each("R", "R_Small", "R_US", "R_Small_US", "C") + suffix, "", ["C"])
  expect not is_plain(each("D", "R_Photo", "C", "") + suffix, "R_0603")
}

test "any drawing of a symbol is plain if another drawing of it is" {
  expect is_plain(each("R_US_Small", "R_1_Small", "C", "C_Small"), "", [each("C", "C_US")])
}

test "a footprint that's named as plain says nothing of the symbol that its name begins with" {
  expect not is_plain("C", "C_0805", ["C_0603"])
}

test "only a symbol's name, an underscore and digits make a local copy" {
  expect not is_plain(each("R_", "R1", "R__1", "R_1a", "R_+1", "R_1_", "XR_1"), "")
  expect not is_plain("C", "", ["C_1"])
  expect not is_plain(each("", "LED"), "C_0603", ["C"])
}

test "a part with a third pin isn't plain" {
  expect not board_of("RN1 1k R_Array A B A; J1 plug XH A B").parts[1].kind.is_plain
}

test "a name with a number stands for a symbol only if a part is drawn by it" {
  expect symbol_named(each("C", "C_Small", "C_US_Small"), []) == Symbol.of("C")
  expect symbol_named("C_1", [each("C_1", "C_1_2", "C_1_Small")]) == Symbol.of("C")
  expect symbol_named(each("C_0603", "C_1", "C_1_US"), ["C", "C_12", "C_1_Polarized"]) is none
}

test "a plain part whose symbol becomes a local copy is unchanged, whichever way it faces" {
  expect notice(
    "J1 Plug - @Conn A B C D; R1 10k - @R A B; R2 1k - @R_Small_2 B C; C1 100n - @C C D",
    "J1 Plug - @Conn A B C D; R1 10k - @R_1 B A; R2 1k - @R_Small_12 C B; C1 100n - @C_1 D C",
    ["C"],
  ) == "The circuit is unchanged.\n"
}

test "a local copy of a diode keeps its direction" {
  expect notice(
    "J1 Plug - @Conn A B C; D1 1N4148 - @D A B; R1 GL5528 - @R_Photo B C",
    "J1 Plug - @Conn A B C; D1 1N4148 - @D_1 B A; R1 GL5528 - @R_Photo B C",
  ) == """
    The circuit has changed.

    Moved pins (2)
      D1 -> D1: pin 1 moves from A to B, as the part is reversed
      D1 -> D1: pin 2 moves from B to A, as the part is reversed

    """
}

test "a capacitor that was turned around is reported, unless it's declared plain" with scenarios {
  with_tool(() => {
    write_file("a", pump_a)
    turned = pump_a.replace(`"C1" pin="1"`, "FIRST").replace(`"C1" pin="2"`, `"C1" pin="1"`)
    write_file("b", turned.replace("FIRST", `"C1" pin="2"`))
    expect run_command("a b").stdout.contains("as the part is reversed")
    expect run_command("--plain L --plain C a b").exit_code == 0
  })
}

test "--plain covers the footprint or the symbol that it names, and no other footprint"
    with scenarios {
  expected = """
    The circuit has changed.

    Moved pins (2)
      C2 -> C2: pin 1 moves from S2 to GND, as the part is reversed
      C2 -> C2: pin 2 moves from GND to S2, as the part is reversed

    """
  expect_case("plain", "--plain C_0603 --plain L", CommandResult { exit_code: 1, stdout: expected })
}
