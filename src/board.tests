import ./netlist { Net, Terminal }
import ./sketch { board_of, netlist_of }

test "parts are sorted by name, and each pin knows its net" {
  board = board_of("R10 1k R_0603 A B; R2 1k R_0603 B A")
  expect board.parts.map(part => part.reference) == ["R2", "R10"]
  expect board.nets == ["A", "B"]
  expect board.parts[0].pins == Map.of_pairs([("1", 1), ("2", 0)])
}

test "a pin that's alone on its net is unconnected" {
  expect board_of("J1 plug XH A LONELY; J2 plug XH A") == board_of("J1 plug XH A -; J2 plug XH A")
}

fn is_plain(symbol: Str, footprint: Str, also_plain: [Text] = []) -> Bool {
  components: List<Component> = [Component { reference: "R1", value: "1k", footprint, symbol }]
  listed = Netlist { components, nets: [] }
  Board.of(listed, Rules.of(listed, listed, also_plain)).parts[0].kind.is_plain
}

test "a resistor is known by its symbol, or else by its footprint, and never by its name" {
  expect is_plain(each("R", "R_Small", "R_US", "R_Small_US"), "Plant:0603")
  expect is_plain("", each("Resistor_SMD:R_0603_1608Metric", "R_0603"))
  expect not is_plain(each("D", "LED", "C", "R_Potentiometer"), "Resistor_SMD:R_0603")
  expect not is_plain("", each("", "0603", "Diode_SMD:D_SOD-123"))
}

test "the user can name other symbols and footprints as plain" {
  expect is_plain("C", "Plant:C_0603", [each("C", "C_0603", "Plant:C_0603")])
  expect not is_plain("C_Polarized", "Plant:CP_5mm", ["C"])
}

test "a local copy of a symbol is plain wherever that symbol would be" {
  suffix = each("_1", "_12", "_007", "_1_2", "_99999999999999999999")
  expect is_plain(each("R", "R_Small", "R_US", "R_Small_US", "C") + suffix, "", ["C"])
  expect not is_plain(each("D", "R_Photo", "C", "") + suffix, "R_0603")
}

test "so is any other drawing of it" {
  expect is_plain(each("R_US_Small", "R_1_Small", "C", "C_Small"), "", [each("C", "C_US")])
}

test "a footprint that's named as plain says nothing of the symbol that its name begins with" {
  expect not is_plain("C", "C_0805", ["C_0603"])
}

test "only a symbol's name, an underscore and digits make a local copy" {
  expect not is_plain(each("R_", "R1", "R__1", "R_1a", "R_+1", "R_1_", "XR_1"), "")
  expect not is_plain("C", "", ["C_1"])
  expect not is_plain(each("", "LED"), "C_0603", ["C"])
}

test "a part with a third pin isn't plain" {
  expect not board_of("RN1 1k R_Array A B A; J1 plug XH A B").parts[1].kind.is_plain
}

fn with_net(terminals: [(Str, Str)]) -> Board {
  var listed = netlist_of("R1 1k R_0603 A; R2 1k R_0603 A")
  listed.nets.push(Net {
    name: "B",
    terminals: terminals.map(((reference, pin)) => Terminal { reference, pin }),
  })

  Board.of(listed)
}

test "a netlist that contradicts itself is refused" {
  expect Board.of(netlist_of("R1 1k R_0603; R1 2k R_0603")) fails :repeated_part("R1")
  expect with_net([("R3", "1")]) fails :unknown_part("B", "R3")
  expect with_net([("R1", "")]) fails :unnamed_pin("B", "R1")
  expect with_net([("R1", "1")]) fails :pin_on_two_nets("R1", "1")

  var unnamed = netlist_of("R1 1k R_0603")
  unnamed.components[0].reference = ""
  expect Board.of(unnamed) fails :unnamed_part
}

test "a pin that's listed twice on one net counts once" {
  expect with_net([("R1", "2"), ("R1", "2")]).nets == ["A"]
}

test "a part may give a field twice, but not with two texts" {
  expect board_of("R1 1k R_0603 MPN=a MPN=a").parts[0].fields == Map.of_pairs([("MPN", "a")])
  expect Board.of(
    netlist_of("R1 1k R_0603 MPN=a Voltage=5 " + each("MPN=A", "MPN="))
  ) fails :field_with_two_texts("R1", "MPN")
}
