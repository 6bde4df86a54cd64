// Sketches of the boards that tests of several subjects edit.
import ./accounts { notice }

pub const lamp = "J1 plug XH VCC GND; R1 1k R_0603 VCC Net-(D1-A); D1 red LED GND Net-(D1-A)"

pub const plugs = "J1 plug XH A B C G; J2 plug PH A B C G"

pub const driver = """
  U1 mcu QFN V G DRIVE SENSE -; J1 plug XH V G LOAD PROBE
  R1 1k R_0603 DRIVE BASE; Q1 npn SOT-23 BASE G LOAD; D1 1N4148 SOD V LOAD
  R2 10k R_0603 V PROBE; R3 10k R_0603 PROBE SENSE; C1 100n C V G; C2 100n C V G
  """

// The lines about real changes, after one edit to the driver board.
pub fn after_edit(from: Str, to: Str) -> List<Text> {
  notice(driver, driver.replace(from, to))
    .lines()
    .filter(line => line.starts_with("  ") and not line.starts_with("  C1, C2 ->"))
    .map(line => Text(line.trim()))
}

pub const relays = """
  J1 Harness - @Conn +12V GND; U1 RL78 - @RL78 +12V GND IO1 IO2
  R1 1k - @R IO1 B1; R3 10k - @R B1 GND; Q1 BC817 - @Q_NPN B1 GND COIL1
  K1 G5Q - @Relay +12V COIL1; D1 1N4148 - @D +12V COIL1
  R2 1k - @R IO2 B2; R4 10k - @R B2 GND; Q2 BC817 - @Q_NPN B2 GND COIL2
  K2 G5Q - @Relay +12V COIL2; D2 1N4148 - @D +12V COIL2
  """

// The headings over the lines of change, if every connection is renamed too.
pub fn headings(before: Str, after: Str) -> List<Text> {
  renamed = after.replace("ROW", "X").replace("COL", "Y").replace("KEY", "Z")
  notice(before, renamed)
    .lines()
    .filter(
      line => ["Substituted", "Added", "Removed", "Moved"].any(word => line.starts_with(word))
    )
    .map(line => Text(line))
}
