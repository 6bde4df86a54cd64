// Whole notices for revisions that the owner has given, along with the right answers.
import ./accounts { notice }
import ./fixtures { headings, relays }

// Five rows and five columns of red LEDs, with a like pad on each.
fn led_matrix() -> Text {
  leds = List.filled_by(25, at => "D{at + 1} Red - @LED ROW{at / 5 + 1} COL{at % 5 + 1}")
  rows = List.filled_by(5, at => "TP{at + 1} Pad - @TestPoint ROW{at + 1}")
  columns = List.filled_by(5, at => "TP{at + 6} Pad - @TestPoint COL{at + 1}")
  (leds + rows + columns).join("; ")
}

fn bare_keypad() -> Text {
  List
    .filled_by(
      64,
      at => "SW{at} Push - @SW ROW{at / 8} KEY{at}; D{at} 1N4148 - @D KEY{at} COL{at % 8}",
    )
    .join("; ")
}

test "one LED of a matrix that changes color is one substitution, whatever the nets are called" {
  expect headings(led_matrix(), led_matrix().replace("D7 Red", "D7 Green"))
    == ["Substituted parts (1)"]
}

// The search's standard order depends on the values, so these try several.
test "one LED of a matrix that's reversed is two moved pins" {
  leds = led_matrix().replace("Red", each("Red", "Green", "Blue", "Amber"))
  expect headings(leds, leds.replace("ROW2 COL2", "COL2 ROW2")) == ["Moved pins (2)"]
}

test "one diode that's reversed in a keypad with nothing attached is two moved pins" {
  keys = bare_keypad().replace("1N4148", each("1N4148", "BAT54", "BAS16", "1N914"))
  expect headings(keys, keys.replace("KEY9 COL1", "COL1 KEY9")) == ["Moved pins (2)"]
}

test "in a labeled matrix, an LED that changes color keeps its place, and is still ambiguous" {
  leds = List.filled_by(25, at => "D{at + 1}").join(", ")
  expect notice(led_matrix(), led_matrix().replace("D7 Red", "D7 Green")) == """
    The circuit has changed.

    Substituted parts (1)
      D7 -> D7 (ambiguous): Red becomes Green

    Groups of ambiguous parts (3)
      {leds} -> {leds}: Red or Green
      TP1, TP2, TP3, TP4, TP5 -> TP1, TP2, TP3, TP4, TP5: Pad
      TP6, TP7, TP8, TP9, TP10 -> TP6, TP7, TP8, TP9, TP10: Pad

    """
}

const panel = """
  J1 Power - @Conn +5V GND; BZ1 Buzzer - @Buzzer BUZZ GND; TH1 NTC - @Thermistor TEMP GND
  D1 Red - @LED GND LAMP
  R1 10k - @R +5V START; SW1 Push - @SW_Push START GND
  R2 10k - @R +5V STOP; SW2 Push - @SW_Push STOP GND
  """

test "a new processor beside a debug header doesn't cross two like buttons" {
  expect notice(
    "{panel}; U1 RL78 - @RL78 +5V GND START STOP BUZZ TEMP LAMP",
    "{panel}; U1 STM32 - @STM32 STOP GND START TEMP +5V BUZZ LAMP; J2 Debug - @Conn +5V GND START",
  ) == """
    The circuit has changed.

    Substituted parts (1)
      U1 -> U1: RL78 becomes STM32

    Added parts (1)
      J2: Debug, pin 1 on +5V, pin 2 on GND, pin 3 on START

    Moved pins (4)
      U1 -> U1: pin 1 moves from +5V to STOP
      U1 -> U1: pin 4 moves from STOP to TEMP
      U1 -> U1: pin 5 moves from BUZZ to +5V
      U1 -> U1: pin 6 moves from TEMP to BUZZ

    """
}

fn revised_relays() -> Text {
  relays.replace("Q1 BC817 - @Q_NPN B1 GND COIL1", "R5 47k - @R B2 GND")
}

test "a transistor that one channel loses isn't taken for a resistor that the other gains" {
  expect notice(relays, revised_relays()) == """
    The circuit has changed.

    Added parts (1)
      R5: 47k, pin 1 on B2, pin 2 on GND

    Removed parts (1)
      Q1: BC817, pin 1 on B1, pin 2 on GND, pin 3 on COIL1

    """
}

test "a loss and a gain in renumbered channels are kept apart by labels on the processor's pins" {
  before = relays
    .replace("B1", "Net-(Q1-B)")
    .replace("B2", "Net-(Q2-B)")
    .replace("COIL1", "Net-(D1-A)")
    .replace("COIL2", "Net-(D2-A)")
  after = """
    J1 Harness - @Conn +12V GND; U1 RL78 - @RL78 +12V GND IO1 IO2
    R2 1k - @R IO1 Net-(R2-Pad2); R5 10k - @R Net-(R2-Pad2) GND
    K1 G5Q - @Relay +12V Net-(D2-A); D2 1N4148 - @D +12V Net-(D2-A)
    R1 1k - @R IO2 Net-(Q1-B); R4 10k - @R Net-(Q1-B) GND
    Q1 BC817 - @Q_NPN Net-(Q1-B) GND Net-(D1-A)
    K2 G5Q - @Relay +12V Net-(D1-A); D1 1N4148 - @D +12V Net-(D1-A); R3 47k - @R Net-(Q1-B) GND
    """
  expect notice(before, after) == """
    The circuit has changed.

    Added parts (1)
      R3: 47k, pin 1 on Net-(Q1-B), pin 2 on GND

    Removed parts (1)
      Q1: BC817, pin 1 on Net-(Q1-B), pin 2 on GND, pin 3 on Net-(D1-A)

    Renamed parts (6)
      D1 -> D2: 1N4148
      D2 -> D1: 1N4148
      Q2 -> Q1: BC817
      R1 -> R2: 1k
      R2 -> R1: 1k
      R3 -> R5: 10k

    """
}

test "a loss and a gain in like channels are kept apart with no label that both boards share" {
  renamed = revised_relays().replace("IO", "P").replace("B1", "X1").replace("B2", "X2")
  expect headings(relays, renamed.replace("COIL", "Y")) == ["Added parts (1)", "Removed parts (1)"]
}

// Fourteen rows and columns on like pads. Sixteen of the LEDs are odd ones, two in each of the
// first eight rows, and they form loops of this many rows.
fn patterned_matrix(loop_size: Int, odd: Str) -> Text {
  leds = List.filled_by(14 * 14, at => {
    (row, column) = (at / 14, at % 14)
    next = row / loop_size * loop_size + (row + 1) % loop_size
    is_odd = row < 8 and (column == row or column == next)
    "D{at + 1} {if is_odd { odd } else { "Red" }} - @LED ROW{row} COL{column}"
  })

  rows = List.filled_by(14, at => "TP{at + 1} Pad - @TestPoint ROW{at}")
  columns = List.filled_by(14, at => "TP{at + 15} Pad - @TestPoint COL{at}")
  (leds + rows + columns).join("; ")
}

// One loop of eight rows looks like two of four, after any number of rounds.
test "four changes of fitting in a regular pattern are found in good time" {
  set_time_limit(120s)
  text = notice(patterned_matrix(8, "Red dnp"), patterned_matrix(4, "Red dnp"))
  expect text.starts_with("""
    The circuit has changed.

    Changed fitting (4)
      D43 -> D43 (ambiguous): Red is no longer fitted
      D47 -> D47 (ambiguous): Red is now fitted
      D99 -> D99 (ambiguous): Red is now fitted
      D103 -> D103 (ambiguous): Red is no longer fitted

    Groups of ambiguous parts (8)

    """)
}

// The parts list hasn't changed, so moved pins are likelier than as many substitutions.
test "four changes of color in a regular pattern are found in good time" {
  set_time_limit(120s)
  expect notice(patterned_matrix(8, "Green"), patterned_matrix(4, "Green"))
    .starts_with("The circuit has changed.\n\nMoved pins (4)\n")
}
