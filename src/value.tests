// When two values are the same. How they're typed decides nothing but how the notice writes them.
import random { Rng }
import server/scenarios { CommandResult }
import ./accounts { notice, renumbered_notice }
import ./appliance { appliance, apply_random_edits }
import ./command { expect_case }
import ./notice as notices { Notice }
import ./samples { jumble, matrix, mesh, renumbered, retyped, untyped, with_details }

fn are_same(first: Str, second: Str) -> Bool { Value.of(first) == Value.of(second) }

test "capitals and spaces don't count in a value" {
  expect are_same("100nF", each("100NF", "100 nF", "100  n f"))
  expect are_same("BC817", "bc817") and are_same("G5Q 12V", "G5Q12v") and are_same("", " ")
}

test "a tab, a line break, or a no-break or thin space doesn't count in a value" {
  expect are_same("10k", "10" + each("\t", "\r\n", "\u{a0}", "\u{2009}", "\u{202f}") + "k")
}

test "other ways of writing one quantity differ" {
  expect not are_same("4k7", each("4.7k", "4700", "47k"))
  expect not are_same("100n", each("100nF", "0.1u", "100-n", "100_n", ""))
}

test "only A to Z have capitals" {
  expect not are_same("10Ω", "10ω") and not are_same("Grün", "GRÜN")
  expect not are_same("10k", "10\u{212a}")  // the kelvin sign
  expect are_same("Grün 10µF", "GRüN 10µf")
}

test "milliohms aren't megohms" {
  milli = each(
    "10m",
    "0.5m",
    "4,7 m",
    "2m2",
    "10mR",
    "10mΩ",
    "10 mOhm",
    "1m 1%",
    "10m/2W",
    "10m shunt",
    "1m Film",
    "1me g",
    "Shunt 10m",
    "Shunt 10mΩ",
    "Shunt 10m\u{2126}",
    "PTC 50 m ohms",
  )
  at = milli.find('m') else panic("each has an m")
  expect not are_same(milli, milli[..at] + "M" + milli[at + 1..])
}

test "around an m that keeps its case, the rest of a value may be retyped" {
  expect are_same("1M", "1 M") and are_same("2m2", "2 m 2")
  expect are_same("10mOhm", "10 m OHM") and are_same("Trim 1MΩ", "TRIM1 M Ω")
}

test "a part number's m keeps its case after a digit" {
  value = each("78M05", "LM35M", "LM358M", "LM2596M-5.0", "ATmega328-20MU")
  expect not are_same(value, value.lower_ascii()) and are_same(value, value.replace("L", "l"))
}

test "an m that begins a unit, or follows no digit, may be retyped" {
  value = each(
    "500mA",
    "4Mbit",
    "1Meg",
    "1mF",
    "16MHz",
    "10 mH",
    "100mil",
    "5mm Red",
    "50mV",
    "250mW",
    "M3",
    "LM358MA",
    "600R@100MHz",
    "10 Ohm",
  )
  expect are_same(value, value.upper_ascii()) and are_same(value, value.lower_ascii())
}

// What may stand before or after a quantity in a value.
fn some_words(edit rng: Rng) -> Text {
  words = ["Shunt", "Wirewound", "film", "HV", "Axial", "Bourns", "metal", "1/4W", "5%", "16MHz"]
  rng.sample(words, rng.below(3)).join(" ")
}

fn some_space(edit rng: Rng) -> Text { [" ", "  ", "\t", "\u{a0}", " \u{2009}"][rng.below(5)] }

test "no words around a resistance can hide that it has changed" (seed: u32) {
  var rng = random.new(seed)
  (head, tail) = (some_words(edit rng), some_space(edit rng) + some_words(edit rng))
  number = "{rng.below(1000)}" + if rng.chance(0.5) { some_space(edit rng) } else { "" }
  unit = ["", "2", "R", "Ω", "ohm", "/2W", "E", "I"][rng.below(8)]
  expect not are_same("{head} {number}m{unit}{tail}", "{head} {number}M{unit}{tail}")
}

test "two numbers are never taken for one, however they're spaced" (seed: u32) {
  var rng = random.new(seed)
  (head, tail) =
    (some_words(edit rng) + " {rng.below(100)}", "{rng.below(100)}" + some_words(edit rng))
  expect not are_same(head + some_space(edit rng) + tail, head + tail)
  expect are_same(head + some_space(edit rng) + tail, head + some_space(edit rng) + tail)
}

test "a board whose values were only retyped is unchanged" with scenarios {
  expected = """
    The circuit is unchanged.

    Renamed parts (3)
      C1 -> C7: 100nF
      R1 -> R2: 1k
      R2 -> R1: 10k

    """
  expect_case("retyped", "", CommandResult { exit_code: 0, stdout: expected })
}

test "real changes stand out among retyped values" with scenarios {
  expected = """
    The circuit has changed.

    Substituted parts (1)
      R2 -> R5: 10k becomes 47 K

    Moved pins (2)
      D1 -> D3: pin 1 moves from +12V to COIL, as the part is reversed
      D1 -> D3: pin 2 moves from COIL to +12V, as the part is reversed

    """
  expect_case("retyped-edits", "", CommandResult { exit_code: 1, stdout: expected })
}

test "a retyped part is followed when its pin moves" with scenarios {
  expected = """
    The circuit has changed.

    Moved pins (1)
      R1 -> R4: pin 1 moves from +5V to GND

    """
  expect_case("retyped-move", "", CommandResult { exit_code: 1, stdout: expected })
}

test "parts that differ only in how their value is typed are look-alikes" with scenarios {
  expected = """
    The circuit is unchanged.

    Groups of ambiguous parts (1)
      C1, C2 -> C4, C6: 100 nF

    Renamed parts (1)
      C3 -> C5: 10uF

    """
  expect_case("retyped-group", "", CommandResult { exit_code: 0, stdout: expected })
}

test "a group gives each value once, as its first part writes it" with scenarios {
  expected = """
    The circuit has changed.

    Substituted parts (1)
      C2 -> C2 (ambiguous): 100n becomes 220N

    Groups of ambiguous parts (1)
      C1, C2 -> C1, C2: 100n or 220N

    """
  expect_case("retyped-substitute", "", CommandResult { exit_code: 1, stdout: expected })
}

test "a group writes a value one way, even in two footprints" {
  expect notice(
    "J1 plug XH V G; C1 100n C V G; C2 100N C V G",
    "J1 plug XH V G; C1 100N C V G; C2 100N CP V G",
  ) == """
    The circuit has changed.

    Substituted parts (1)
      C2 -> C2 (ambiguous): 100N [C] becomes 100N [CP]

    Groups of ambiguous parts (1)
      C1, C2 -> C1, C2: 100n [C] or 100n [CP]

    """
}

test "a fitting line has the fitted part's value, and fields are compared exactly" with scenarios {
  expected = """
    The circuit has changed.

    Added parts (1)
      D1: Bzx84 c5v1, pin 1 on KEY, pin 2 on GND

    Changed fitting (2)
      R1 -> R1: 1k is no longer fitted
      R2 -> R2: 10 K is now fitted

    Changed fields (1)
      C1 -> C1: Voltage changes from "50V" to "50v"

    """
  expect_case("retyped-details", "--field Voltage", CommandResult {
    exit_code: 1,
    stdout: expected,
  })
}

test "another way of writing a quantity, or a footprint, is a substitution" with scenarios {
  expected = """
    The circuit has changed.

    Substituted parts (4)
      C1 -> C1: 100n becomes 100nF
      D1 -> D1: Red [LED_0603] becomes Red [led_0603]
      R1 -> R1: 4k7 becomes 4.7k
      R2 -> R2: 10k [R_0603] becomes 10K [R_0805]

    """
  expect_case("quantities", "", CommandResult { exit_code: 1, stdout: expected })
}

test "an m that changes case, or a space that leaves two digits, is a substitution" with scenarios {
  expected = """
    The circuit has changed.

    Substituted parts (6)
      R1 -> R1: 10m Wirewound becomes 10M Wirewound
      R2 -> R2: Shunt 10m becomes Shunt 10M
      R3 -> R3: 1 M HV becomes 1 m HV
      R4 -> R4: 47 1/4W becomes 471/4W
      R5 -> R5: 10 0.1% becomes 100 .1%
      U1 -> U1: LM35M becomes lm35m

    """
  expect_case("values", "", CommandResult { exit_code: 1, stdout: expected })
}

test "10MW is the same value as 10m W, and not as 10M W" with scenarios {
  expected = """
    The circuit has changed.

    Substituted parts (2)
      D1 -> R3: 1N4148 becomes 0R, which has no direction
      R2 -> R2: 10M W becomes 10MW

    """
  expect_case("watts", "", CommandResult { exit_code: 1, stdout: expected })
}

test "a shunt that goes from milliohms to megohms is substituted" {
  expect notice("J1 plug XH A B; R1 10m R_2512 A B", "J1 PLUG XH A B; R1 10M R_2512 A B")
    == "The circuit has changed.\n\nSubstituted parts (1)\n  R1 -> R1: 10m [R_2512] becomes 10M [R_2512]\n"
}

test "retyping values is never a change, however the parts are renumbered" (seed: u32) {
  set_time_limit(120s)
  var rng = random.new(seed)
  items = match rng.below(4) {
    0 => appliance(rng.between(1, 6), edit rng)
    1 => with_details(jumble(rng.below(20), 6, edit rng), rng.float(), edit rng)
    2 => mesh(6, 3, edit rng)
    else => matrix(edit rng)
  }

  before = renumbered(retyped(copy items, edit rng), edit rng)
  after = renumbered(retyped(items, edit rng), edit rng)
  expect not Notice.between(before, after).has_changes()
}

test "a changed board gets the same notice however its values are typed" (seed: u32) {
  set_time_limit(120s)
  var rng = random.new(seed)
  items = if rng.chance(0.5) { appliance(3, edit rng) } else { jumble(8, 4, edit rng) }
  original = with_details(items, rng.float(), edit rng)
  var revised = with_details(copy original, 0.1, edit rng)
  apply_random_edits(rng.below(5), edit revised, edit rng)
  typed = renumbered_notice(retyped(copy original, edit rng), retyped(copy revised, edit rng), seed)
  expect untyped(typed) == untyped(renumbered_notice(original, revised, seed))
}
