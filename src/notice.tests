import ./accounts { notice }
import ./fixtures { after_edit, driver, lamp }
import ./sketch { board_of }

test "a board is the same as itself" { expect notice(lamp, lamp) == "The circuit is unchanged.\n" }

test "renames are listed, apart from the net names that KiCad made up" {
  expect notice(lamp, "J1 plug XH +5V GND; R7 1k R_0603 Net-(D4-A) +5V; D4 red LED GND Net-(D4-A)")
    == """
      The circuit is unchanged.

      Renamed parts (2)
        D1 -> D4: red [LED]
        R1 -> R7: 1k [R_0603]

      Renamed connections (1)
        VCC -> +5V

      """
}

test "added and removed parts are listed with their wiring" {
  expect notice("{lamp}; H1 hole M3", "{lamp}; J2 in PH A B; J3 out PH B A") == """
    The circuit has changed.

    Added parts (2)
      J2: in [PH], pin 1 on A, pin 2 on B
      J3: out [PH], pin 1 on B, pin 2 on A

    Removed parts (1)
      H1: hole [M3]

    """
}

test "a line break in a name can't forge a line" {
  var forged = board_of("H1 hole M3")
  forged.parts[0].written_value = "a\nb"
  expect Notice.between(board_of(""), forged).text().ends_with("(1)\n  H1: a\u{fffd}b [M3]\n")
}

test "a substitute is known by its neighbors" {
  expect after_edit("R2 10k R_0603", "R9 4k7 R_0805")
    == ["R2 -> R9: 10k [R_0603] becomes 4k7 [R_0805]"]
  expect after_edit("R1 1k R_0603", "D2 1N4148 SOD")
    == ["R1 -> D2: 1k [R_0603] becomes 1N4148 [SOD], which has a direction"]
  expect after_edit("C2 100n", "C2 220n") == ["C2 -> C2 (ambiguous): 100n [C] becomes 220n [C]"]
}

test "a reversed diode is reported, and a turned resistor isn't" {
  expect after_edit("D1 1N4148 SOD V LOAD", "D7 1N4148 SOD LOAD V") == [
    "D1 -> D7: pin 1 moves from V to LOAD, as the part is reversed",
    "D1 -> D7: pin 2 moves from LOAD to V, as the part is reversed",
  ]
  expect after_edit("R_0603 DRIVE BASE", "R_0603 BASE DRIVE") == []
}

test "a pin that moves is reported" {
  expect after_edit("R_0603 V PROBE", "R_0603 PROBE G") == ["R2 -> R2: pin 2 moves from V to G"]
  expect after_edit("DRIVE SENSE -", "DRIVE - SENSE") == [
    "U1 -> U1: pin 4 moves from SENSE to no connection",
    "U1 -> U1: pin 5 moves from no connection to SENSE",
  ]
}

test "a move says which old net it means" {
  expect after_edit("SENSE -; J1", "SENSE PULL; R4 47k R_0603 PULL V; J1") == [
    "R4: 47k [R_0603], pin 1 on PULL, pin 2 on V",
    "U1 -> U1: pin 5 moves from no connection to PULL (new)",
  ]
  revised = driver.replace("R_0603 V PROBE", "R_0603 G PROBE").replace(" G", " 0V")
  expect notice(driver, revised).contains("pin 1 moves from V to 0V (was G)\n")
}

test "a part with too little in common is removed, and another added" {
  expect after_edit("R2 10k R_0603 V PROBE", "R9 10k R_0603 G BASE") == [
    "R9: 10k [R_0603], pin 1 on G, pin 2 on BASE",
    "R2: 10k [R_0603], pin 1 on V, pin 2 on PROBE",
  ]
  expect after_edit("R2 10k R_0603 V PROBE", "R9 4k7 R_0603 V BASE").size == 2
}

test "the only part of its kind is followed wherever it goes" {
  expect after_edit("SOD V LOAD", "SOD G BASE")
    == ["D1 -> D1: pin 1 moves from V to G", "D1 -> D1: pin 2 moves from LOAD to BASE"]
}

test "when two like channels trade pins, the notice blames the fewest" {
  relays = """
    U1 mcu QFN V G P1 P2; J1 plug XH V G C1 N1 C2 N2
    R1 1k R_0603 P1 B1; Q1 npn SOT B1 G K1; D1 diode SOD V K1; K1 relay G5Q V K1 C1 N1
    R2 1k R_0603 P2 B2; Q2 npn SOT B2 G K2; D2 diode SOD V K2; K2 relay G5Q V K2 C2 N2
    """
  expect notice(relays, relays.replace("G P1 P2", "G P2 P1")) == """
    The circuit has changed.

    Moved pins (2)
      U1 -> U1: pin 3 moves from P1 to P2
      U1 -> U1: pin 4 moves from P2 to P1

    """
}

test "a new part of the old value doesn't hide a substitution" {
  expect after_edit("R2 10k R_0603 V PROBE", "R2 4k7 R_0603 V PROBE; R4 10k R_0603 V BASE") == [
    "R2 -> R2: 10k [R_0603] becomes 4k7 [R_0603]",
    "R4: 10k [R_0603], pin 1 on V, pin 2 on BASE",
  ]
}

test "side by side, substitutes are told apart by their footprints" {
  expect notice(
    "J1 plug XH V G; C1 1n C_0603 V G; C2 1u C_0805 V G",
    "J1 plug XH V G; C3 2u C_0805 V G; C4 2n C_0603 V G",
  ).contains("\n  C1 -> C4: 1n [C_0603] becomes 2n [C_0603]\n")
}

test "a diode that's replaced and reversed is reported, and its neighbors aren't blamed" {
  coil = "J1 plug XH A B C; K1 relay G5Q A B C; D1 1N4007 SOD A B"
  expect notice(coil, coil.replace("1N4007 SOD A B", "1N4004 SOD B A")) == """
    The circuit has changed.

    Substituted parts (1)
      D1 -> D1: 1N4007 [SOD] becomes 1N4004 [SOD]

    Moved pins (2)
      D1 -> D1: pin 1 moves from A to B, as the part is reversed
      D1 -> D1: pin 2 moves from B to A, as the part is reversed

    """
}

test "a substitute with two pins swapped is blamed for them" {
  expect after_edit("mcu QFN V G DRIVE SENSE", "mcu2 QFN V G SENSE DRIVE") == [
    "U1 -> U1: mcu [QFN] becomes mcu2 [QFN]",
    "U1 -> U1: pin 3 moves from DRIVE to SENSE",
    "U1 -> U1: pin 4 moves from SENSE to DRIVE",
  ]
}

test "new switches in a keypad don't move the controller's pins" {
  var keypad = "U1 drv QFN R0 R1 R2 C0 C1 C2"
  for key in 0..9 {
    keypad.add("; S{key} sw SW R{key / 3} K{key}; D{key} d SOD K{key} C{key % 3}")
  }

  text = notice(keypad, keypad.replace(" sw ", " swx "))
  expect text.contains("Substituted parts (9)") and not text.contains("Moved pins")
}

test "a reversed diode between two like resistors is reported, though its nets have no labels" {
  input = """
    U1 mcu QFN V G; J1 plug XH V G Net-(1) Net-(2)
    R1 47k R_0603 Net-(1) Net-(3); R2 47k R_0603 Net-(2) Net-(4); D1 1N4007 SOD Net-(3) Net-(4)
    """
  expect notice(input, input.replace("SOD Net-(3) Net-(4)", "SOD Net-(4) Net-(3)"))
    .contains("Moved pins (2)\n  D1 -> D1: pin 1 moves")
}

test "a resistor's end isn't taken for the third pin of another part" {
  expect after_edit("R2 10k R_0603 V PROBE", "Q9 pnp SOT-23 G V PROBE") == [
    "Q9: pnp [SOT-23], pin 1 on G, pin 2 on V, pin 3 on PROBE",
    "R2: 10k [R_0603], pin 1 on V, pin 2 on PROBE",
  ]
}

test "the only part of its kind is followed even between boards with little in common" {
  expect notice(
    "J1 plug XH D F A B; Q1 npn SOT B D E; C1 100n C E A; J2 plug XH B D A F",
    "C1 100n C F B; R1 1k R_0603 E D; J1 plug XH C A E D; K1 relay G5 C D; K2 relay G5 C E",
  ).contains("  C1 -> C1: pin 1 moves")
}
