import ./sketch { board_of }

fn notice(before: Str, after: Str) -> Text {
  Notice.between(board_of(before), board_of(after)).text()
}

const lamp = "J1 plug XH VCC GND; R1 1k R_0603 VCC Net-(D1-A); D1 red LED GND Net-(D1-A)"

test "a board is the same as itself" { expect notice(lamp, lamp) == "The circuit is unchanged.\n" }

test "renames are listed, apart from the net names that KiCad made up" {
  expect notice(lamp, "J1 plug XH +5V GND; R7 1k R_0603 Net-(D4-A) +5V; D4 red LED GND Net-(D4-A)")
    == """
      The circuit is unchanged.

      Renamed parts (2)
        D1 -> D4: red [LED]
        R1 -> R7: 1k [R_0603]

      Renamed connections (1)
        VCC -> +5V

      """
}

test "added and removed parts are listed with their wiring" {
  expect notice("{lamp}; H1 hole M3", "{lamp}; J2 in PH A B; J3 out PH B A") == """
    The circuit has changed.

    Added parts (2)
      J2: in [PH], pin 1 on A, pin 2 on B
      J3: out [PH], pin 1 on B, pin 2 on A

    Removed parts (1)
      H1: hole [M3]

    """
}

test "a line break in a name can't forge a line" {
  var forged = board_of("H1 hole M3")
  forged.parts[0].kind.value = "a\nb"
  expect Notice.between(board_of(""), forged).text().ends_with("(1)\n  H1: a\u{fffd}b [M3]\n")
}

test "parts that can't be told apart are listed together, and not as renames" {
  expect notice(
    "J1 plug XH V G; C1 100n C V G; C2 100n C V G; C3 10u C V G",
    "J1 plug XH V G; C4 100n C V G; C5 10u C V G; C6 100n C V G",
  ) == """
    The circuit is unchanged.

    Ambiguous parts (1)
      C1, C2 -> C4, C6: 100n [C]

    Renamed parts (1)
      C3 -> C5: 10u [C]

    """
}

test "look-alike connections are listed only if their names differ" {
  lamps = "J1 plug XH V; R1 1k R_0603 V A; D1 red LED A; R2 1k R_0603 V B; D2 red LED B"
  expect not notice(lamps, lamps.replace(" A", " t").replace(" B", " A").replace(" t", " B"))
    .contains("connections")
  expect notice(lamps, lamps.replace(" B", " C"))
    .ends_with("Renamed connections (1)\n  A, B -> A, C (ambiguous)\n")
}

test "look-alikes that are all new aren't ambiguous" {
  expect not notice(lamp, "{lamp}; H1 hole M3; H2 hole M3").lower_ascii().contains("ambiguous")
  expect notice("H1 hole M3", "H1 hole M3; H2 hole M3").contains("H2 (ambiguous): hole [M3]")
}
