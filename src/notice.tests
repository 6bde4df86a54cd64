// The notice's headings and the wording of its lines.
import server/scenarios { CommandResult }
import ./accounts { notice }
import ./command { expect_case }
import ./fixtures { after_edit, driver, lamp }
import ./sketch { board_of }

test "a board is the same as itself" { expect notice(lamp, lamp) == "The circuit is unchanged.\n" }

test "renames are listed, apart from the net names that KiCad made up" {
  expect notice(lamp, "J1 plug XH +5V GND; R7 1k R_0603 Net-(D4-A) +5V; D4 red LED GND Net-(D4-A)")
    == """
      The circuit is unchanged.

      Renamed parts (2)
        D1 -> D4: red [LED]
        R1 -> R7: 1k [R_0603]

      Renamed connections (1)
        VCC -> +5V

      """
}

test "added and removed parts are listed with their wiring" {
  expect notice("{lamp}; H1 hole M3", "{lamp}; J2 in PH A B; J3 out PH B A") == """
    The circuit has changed.

    Added parts (2)
      J2: in [PH], pin 1 on A, pin 2 on B
      J3: out [PH], pin 1 on B, pin 2 on A

    Removed parts (1)
      H1: hole [M3]

    """
}

test "a line break in a name can't forge a line" {
  var forged = board_of("H1 hole M3")
  forged.parts[0].written_value = "a\nb"
  expect Notice.between(board_of(""), forged).text().ends_with("(1)\n  H1: a\u{fffd}b [M3]\n")
}

test "a reversed diode is reported, and a turned resistor isn't" {
  expect after_edit("D1 1N4148 SOD V LOAD", "D7 1N4148 SOD LOAD V") == [
    "D1 -> D7: pin 1 moves from V to LOAD, as the part is reversed",
    "D1 -> D7: pin 2 moves from LOAD to V, as the part is reversed",
  ]
  expect after_edit("R_0603 DRIVE BASE", "R_0603 BASE DRIVE") == []
}

test "a pin that moves is reported" {
  expect after_edit("R_0603 V PROBE", "R_0603 PROBE G") == ["R2 -> R2: pin 2 moves from V to G"]
  expect after_edit("DRIVE SENSE -", "DRIVE - SENSE") == [
    "U1 -> U1: pin 4 moves from SENSE to no connection",
    "U1 -> U1: pin 5 moves from no connection to SENSE",
  ]
}

test "a move says which old net it means" {
  expect after_edit("SENSE -; J1", "SENSE PULL; R4 47k R_0603 PULL V; J1") == [
    "R4: 47k [R_0603], pin 1 on PULL, pin 2 on V",
    "U1 -> U1: pin 5 moves from no connection to PULL (new)",
  ]
  revised = driver.replace("R_0603 V PROBE", "R_0603 G PROBE").replace(" G", " 0V")
  expect notice(driver, revised).contains("pin 1 moves from V to 0V (was G)\n")
}

test "a moved pin says whether its connection is new, or what it used to be called" with scenarios {
  expected = """
    The circuit has changed.

    Added parts (1)
      R3: 47k, pin 1 on PULL, pin 2 on VCC

    Moved pins (2)
      R2 -> R2: pin 2 moves from VCC to 0V (was GND)
      U1 -> U1: pin 5 moves from no connection to PULL (new)

    Renamed connections (1)
      GND -> 0V

    """
  expect_case("moves", "", CommandResult { exit_code: 1, stdout: expected })
}
