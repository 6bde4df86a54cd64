import ./sketch { board_of }

fn notice(before: Str, after: Str) -> Text {
  Notice.between(board_of(before), board_of(after)).text()
}

const lamp = "J1 plug XH VCC GND; R1 1k R_0603 VCC Net-(D1-A); D1 red LED GND Net-(D1-A)"

test "a board is the same as itself" { expect notice(lamp, lamp) == "The circuit is unchanged.\n" }

test "renames are listed, apart from the net names that KiCad made up" {
  expect notice(lamp, "J1 plug XH +5V GND; R7 1k R_0603 Net-(D4-A) +5V; D4 red LED GND Net-(D4-A)")
    == """
      The circuit is unchanged.

      Renamed parts (2)
        D1 -> D4: red [LED]
        R1 -> R7: 1k [R_0603]

      Renamed connections (1)
        VCC -> +5V

      """
}

test "added and removed parts are listed with their wiring" {
  expect notice("{lamp}; H1 hole M3", "{lamp}; J2 in PH A B; J3 out PH B A") == """
    The circuit has changed.

    Added parts (2)
      J2: in [PH], pin 1 on A, pin 2 on B
      J3: out [PH], pin 1 on B, pin 2 on A

    Removed parts (1)
      H1: hole [M3]

    """
}

test "a line break in a name can't forge a line" {
  var forged = board_of("H1 hole M3")
  forged.parts[0].kind.value = "a\nb"
  expect Notice.between(board_of(""), forged).text().ends_with("(1)\n  H1: a\u{fffd}b [M3]\n")
}
