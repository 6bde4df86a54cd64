// Matrices and keypads, in which any row looks like any other.
import ./accounts { notice }
import ./fixtures { headings }

// Five rows and five columns of red LEDs, with a like pad on each.
fn led_matrix() -> Text {
  leds = List.filled_by(25, at => "D{at + 1} Red - @LED ROW{at / 5 + 1} COL{at % 5 + 1}")
  rows = List.filled_by(5, at => "TP{at + 1} Pad - @TestPoint ROW{at + 1}")
  columns = List.filled_by(5, at => "TP{at + 6} Pad - @TestPoint COL{at + 1}")
  (leds + rows + columns).join("; ")
}

fn bare_keypad() -> Text {
  List
    .filled_by(
      64,
      at => "SW{at} Push - @SW ROW{at / 8} KEY{at}; D{at} 1N4148 - @D KEY{at} COL{at % 8}",
    )
    .join("; ")
}

test "one LED of a matrix that changes color is one substitution, whatever the nets are called" {
  expect headings(led_matrix(), led_matrix().replace("D7 Red", "D7 Green"))
    == ["Substituted parts (1)"]
}

// The search's standard order depends on the values, so these try several.
test "one LED of a matrix that's reversed is two moved pins" {
  leds = led_matrix().replace("Red", each("Red", "Green", "Blue", "Amber"))
  expect headings(leds, leds.replace("ROW2 COL2", "COL2 ROW2")) == ["Moved pins (2)"]
}

test "one diode that's reversed in a keypad with nothing attached is two moved pins" {
  keys = bare_keypad().replace("1N4148", each("1N4148", "BAT54", "BAS16", "1N914"))
  expect headings(keys, keys.replace("KEY9 COL1", "COL1 KEY9")) == ["Moved pins (2)"]
}

test "in a labeled matrix, an LED that changes color keeps its place, and is still ambiguous" {
  leds = List.filled_by(25, at => "D{at + 1}").join(", ")
  expect notice(led_matrix(), led_matrix().replace("D7 Red", "D7 Green")) == """
    The circuit has changed.

    Substituted parts (1)
      D7 -> D7 (ambiguous): Red becomes Green

    Groups of ambiguous parts (3)
      {leds} -> {leds}: Red or Green
      TP1, TP2, TP3, TP4, TP5 -> TP1, TP2, TP3, TP4, TP5: Pad
      TP6, TP7, TP8, TP9, TP10 -> TP6, TP7, TP8, TP9, TP10: Pad

    """
}

// Fourteen rows and columns on like pads. Sixteen of the LEDs are odd ones, two in each of the
// first eight rows, and they form loops of this many rows.
fn patterned_matrix(loop_size: Int, odd: Str) -> Text {
  leds = List.filled_by(14 * 14, at => {
    (row, column) = (at / 14, at % 14)
    next = row / loop_size * loop_size + (row + 1) % loop_size
    is_odd = row < 8 and (column == row or column == next)
    "D{at + 1} {if is_odd { odd } else { "Red" }} - @LED ROW{row} COL{column}"
  })

  rows = List.filled_by(14, at => "TP{at + 1} Pad - @TestPoint ROW{at}")
  columns = List.filled_by(14, at => "TP{at + 15} Pad - @TestPoint COL{at}")
  (leds + rows + columns).join("; ")
}

// One loop of eight rows looks like two of four, after any number of rounds.
test "four changes of fitting in a regular pattern are found in good time" {
  set_time_limit(120s)
  text = notice(patterned_matrix(8, "Red dnp"), patterned_matrix(4, "Red dnp"))
  expect text.starts_with("""
    The circuit has changed.

    Changed fitting (4)
      D43 -> D43 (ambiguous): Red is no longer fitted
      D47 -> D47 (ambiguous): Red is now fitted
      D99 -> D99 (ambiguous): Red is now fitted
      D103 -> D103 (ambiguous): Red is no longer fitted

    Groups of ambiguous parts (8)

    """)
}

// The parts list hasn't changed, so moved pins are likelier than as many substitutions.
test "four changes of color in a regular pattern are found in good time" {
  set_time_limit(120s)
  expect notice(patterned_matrix(8, "Green"), patterned_matrix(4, "Green"))
    .starts_with("The circuit has changed.\n\nMoved pins (4)\n")
}

test "new switches in a keypad don't move the controller's pins" {
  var keypad = "U1 drv QFN R0 R1 R2 C0 C1 C2"
  for key in 0..9 {
    keypad.add("; S{key} sw SW R{key / 3} K{key}; D{key} d SOD K{key} C{key % 3}")
  }

  text = notice(keypad, keypad.replace(" sw ", " swx "))
  expect text.contains("Substituted parts (9)") and not text.contains("Moved pins")
}
