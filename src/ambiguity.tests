// How the notice lists what can't be told apart. matcher.tests tries the groups on generated
// boards.
import server/scenarios { CommandResult }
import ./accounts { notice }
import ./command { expect_case }
import ./fixtures { lamp }

test "parts that can't be told apart are listed together, and not as renames" {
  expect notice(
    "J1 plug XH V G; C1 100n C V G; C2 100n C V G; C3 10u C V G",
    "J1 plug XH V G; C4 100n C V G; C5 10u C V G; C6 100n C V G",
  ) == """
    The circuit is unchanged.

    Groups of ambiguous parts (1)
      C1, C2 -> C4, C6: 100n [C]

    Renamed parts (1)
      C3 -> C5: 10u [C]

    """
}

test "look-alike connections are listed only if their names differ" {
  lamps = "J1 plug XH V; R1 1k R_0603 V A; D1 red LED A; R2 1k R_0603 V B; D2 red LED B"
  expect not notice(lamps, lamps.replace(" A", " t").replace(" B", " A").replace(" t", " B"))
    .contains("connections")
  expect notice(lamps, lamps.replace(" B", " C"))
    .ends_with("Renamed connections (1)\n  A, B -> A, C (ambiguous)\n")
}

test "a renamed connection that has a look-alike is listed with it, as ambiguous" with scenarios {
  expected = """
    The circuit is unchanged.

    Groups of ambiguous parts (2)
      D1, D2 -> D1, D2: Red
      R1, R2 -> R1, R2: 1k

    Renamed connections (1)
      LEFT, RIGHT -> LEFT, REAR (ambiguous)

    """
  expect_case("like-nets", "", CommandResult { exit_code: 0, stdout: expected })
}

test "look-alikes that are all new aren't ambiguous" {
  expect not notice(lamp, "{lamp}; H1 hole M3; H2 hole M3").lower_ascii().contains("ambiguous")
  expect notice("H1 hole M3", "H1 hole M3; H2 hole M3").contains("H2 (ambiguous): hole [M3]")
}

test "two parts that could equally have become one are ambiguous" {
  frame = "J1 plug XH A B C G; J2 plug PH A B C G"
  expect notice("{frame}; R1 1k R_0603 A G; R2 1k R_0603 B G", "{frame}; R9 1k R_0603 C G")
    .contains("Groups of ambiguous parts (1)\n  R1, R2 -> R9: 1k [R_0603]\n")
  expect notice("{frame}; R1 1k R_0603 A G; C1 1n C A G", "{frame}; L1 1u L A G")
    .contains("Groups of ambiguous parts (1)\n  C1, R1 -> L1: 1n [C] or 1k [R_0603] or 1u [L]\n")
}

test "crossed channels are ambiguous if either end could have been the one that changed" {
  channels = "U1 mcu QFN P1 P2 G; R1 1k R_0603 P1 X1; R2 1k R_0603 P2 X2; J1 plug XH X1 X2 G"
  expect notice(channels, channels.replace("QFN P1 P2", "QFN P2 P1")) == """
    The circuit has changed.

    Moved pins (2)
      U1 -> U1: pin 1 moves from P1 to P2
      U1 -> U1: pin 2 moves from P2 to P1

    Groups of ambiguous parts (1)
      R1, R2 -> R1, R2: 1k [R_0603]

    """
}

test "side by side, two substitutes can't be told apart" {
  expect notice(
    "J1 plug XH V G; C1 1n C V G; C2 1u C V G",
    "J1 plug XH V G; C3 2n C V G; C4 2u C V G",
  ).contains("\n  C1, C2 -> C3, C4: ")
}
