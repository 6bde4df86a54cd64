import ./netlist { Net, Terminal }
import ./sketch { board_of, lone_board, netlist_of }

test "parts are sorted by name, and each pin knows its net" {
  board = board_of("R10 1k R_0603 A B; R2 1k R_0603 B A")
  expect board.parts.map(part => part.reference) == ["R2", "R10"]
  expect board.nets == ["A", "B"]
  expect board.parts[0].pins == Map.of_pairs([("1", 1), ("2", 0)])
}

test "a pin that's alone on its net is unconnected" {
  expect board_of("J1 plug XH A LONELY; J2 plug XH A") == board_of("J1 plug XH A -; J2 plug XH A")
}

fn with_net(terminals: [(Str, Str)]) -> Board {
  var listed = netlist_of("R1 1k R_0603 A; R2 1k R_0603 A")
  listed.nets.push(Net {
    name: "B",
    terminals: terminals.map(((reference, pin)) => Terminal { reference, pin }),
  })

  lone_board(listed)
}

test "a netlist that contradicts itself is refused" {
  expect lone_board(netlist_of("R1 1k R_0603; R1 2k R_0603")) fails :repeated_part("R1")
  expect with_net([("R3", "1")]) fails :unknown_part("B", "R3")
  expect with_net([("R1", "")]) fails :unnamed_pin("B", "R1")
  expect with_net([("R1", "1")]) fails :pin_on_two_nets("R1", "1")

  var unnamed = netlist_of("R1 1k R_0603")
  unnamed.components[0].reference = ""
  expect lone_board(unnamed) fails :unnamed_part
}

test "a pin that's listed twice on one net counts once" {
  expect with_net([("R1", "2"), ("R1", "2")]).nets == ["A"]
}

test "a part may give a field twice, but not with two texts" {
  expect board_of("R1 1k R_0603 MPN=a MPN=a").parts[0].fields == Map.of_pairs([("MPN", "a")])
  expect lone_board(
    netlist_of("R1 1k R_0603 MPN=a Voltage=5 " + each("MPN=A", "MPN="))
  ) fails :field_with_two_texts("R1", "MPN")
}
