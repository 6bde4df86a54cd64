// Whole notices for revisions that the owner has given, along with the right answers.
import ./board { Board }
import ./netlist { Component }
import ./notice { Notice }
import ./sketch { netlist_of }

// These sketches give each part's symbol in place of its footprint.
fn board_with_symbols(sketch: Str, also_plain: [Text]) -> Board {
  var listed = netlist_of(sketch)
  for edit part in listed.components {
    part = Component { ..part, symbol: part.footprint, footprint: "" }
  }

  Board.of(listed, also_plain)
}

fn notice(before: Str, after: Str, also_plain: [Text] = []) -> Text {
  Notice.between(board_with_symbols(before, also_plain), board_with_symbols(after, also_plain))
    .text()
}

test "a plain part whose symbol becomes a local copy is unchanged, whichever way it faces" {
  expect notice(
    "J1 Plug Conn A B C D; R1 10k R A B; R2 1k R_Small_2 B C; C1 100n C C D",
    "J1 Plug Conn A B C D; R1 10k R_1 B A; R2 1k R_Small_12 C B; C1 100n C_1 D C",
    ["C"],
  ) == "The circuit is unchanged.\n"
}

test "a local copy of a diode keeps its direction" {
  expect notice(
    "J1 Plug Conn A B C; D1 1N4148 D A B; R1 GL5528 R_Photo B C",
    "J1 Plug Conn A B C; D1 1N4148 D_1 B A; R1 GL5528 R_Photo B C",
  ) == """
    The circuit has changed.

    Moved pins (2)
      D1 -> D1: pin 1 moves from A to B, as the part is reversed
      D1 -> D1: pin 2 moves from B to A, as the part is reversed

    """
}

// Five rows and five columns of red LEDs, with a like pad on each.
fn led_matrix() -> Text {
  leds = List.filled_by(25, at => "D{at + 1} Red LED ROW{at / 5 + 1} COL{at % 5 + 1}")
  rows = List.filled_by(5, at => "TP{at + 1} Pad TestPoint ROW{at + 1}")
  columns = List.filled_by(5, at => "TP{at + 6} Pad TestPoint COL{at + 1}")
  (leds + rows + columns).join("; ")
}

fn bare_keypad() -> Text {
  List
    .filled_by(64, at => "SW{at} Push SW ROW{at / 8} KEY{at}; D{at} 1N4148 D KEY{at} COL{at % 8}")
    .join("; ")
}

// The headings over the lines of change, if every connection is renamed too.
fn headings(before: Str, after: Str) -> List<Text> {
  renamed = after.replace("ROW", "X").replace("COL", "Y").replace("KEY", "Z")
  notice(before, renamed)
    .lines()
    .filter(
      line => ["Substituted", "Added", "Removed", "Moved"].any(word => line.starts_with(word))
    )
    .map(line => Text(line))
}

test "one LED of a matrix that changes color is one substitution, whatever the nets are called" {
  expect headings(led_matrix(), led_matrix().replace("D7 Red", "D7 Green"))
    == ["Substituted parts (1)"]
}

// The search's standard order depends on the values, so these try several.
test "one LED of a matrix that's reversed is two moved pins" {
  leds = led_matrix().replace("Red", each("Red", "Green", "Blue", "Amber"))
  expect headings(leds, leds.replace("ROW2 COL2", "COL2 ROW2")) == ["Moved pins (2)"]
}

test "so is one diode of a keypad with nothing attached" {
  keys = bare_keypad().replace("1N4148", each("1N4148", "BAT54", "BAS16", "1N914"))
  expect headings(keys, keys.replace("KEY9 COL1", "COL1 KEY9")) == ["Moved pins (2)"]
}
