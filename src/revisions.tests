// Whole notices for revisions that the owner has given, along with the right answers.
import ./board { Board }
import ./netlist { Component }
import ./notice { Notice }
import ./sketch { netlist_of }

// These sketches give each part's symbol in place of its footprint.
fn board_with_symbols(sketch: Str, also_plain: [Text]) -> Board {
  var listed = netlist_of(sketch)
  for edit part in listed.components {
    part = Component { ..part, symbol: part.footprint, footprint: "" }
  }

  Board.of(listed, also_plain)
}

fn notice(before: Str, after: Str, also_plain: [Text] = []) -> Text {
  Notice.between(board_with_symbols(before, also_plain), board_with_symbols(after, also_plain))
    .text()
}

test "a plain part whose symbol becomes a local copy is unchanged, whichever way it faces" {
  expect notice(
    "J1 Plug Conn A B C D; R1 10k R A B; R2 1k R_Small_2 B C; C1 100n C C D",
    "J1 Plug Conn A B C D; R1 10k R_1 B A; R2 1k R_Small_12 C B; C1 100n C_1 D C",
    ["C"],
  ) == "The circuit is unchanged.\n"
}

test "a local copy of a diode keeps its direction" {
  expect notice(
    "J1 Plug Conn A B C; D1 1N4148 D A B; R1 GL5528 R_Photo B C",
    "J1 Plug Conn A B C; D1 1N4148 D_1 B A; R1 GL5528 R_Photo B C",
  ) == """
    The circuit has changed.

    Moved pins (2)
      D1 -> D1: pin 1 moves from A to B, as the part is reversed
      D1 -> D1: pin 2 moves from B to A, as the part is reversed

    """
}
