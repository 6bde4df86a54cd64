import random { Rng }

fn are_same(first: Str, second: Str) -> Bool { Value.of(first) == Value.of(second) }

test "capitals and spaces don't count in a value" {
  expect are_same("100nF", each("100NF", "100 nF", "100  n f"))
  expect are_same("BC817", "bc817") and are_same("G5Q 12V", "G5Q12v") and are_same("", " ")
}

test "a tab, a line break, or a no-break or thin space doesn't count in a value" {
  expect are_same("10k", "10" + each("\t", "\r\n", "\u{a0}", "\u{2009}", "\u{202f}") + "k")
}

test "other ways of writing one quantity differ" {
  expect not are_same("4k7", each("4.7k", "4700", "47k"))
  expect not are_same("100n", each("100nF", "0.1u", "100-n", "100_n", ""))
}

test "only A to Z have capitals" {
  expect not are_same("10Ω", "10ω") and not are_same("Grün", "GRÜN")
  expect not are_same("10k", "10\u{212a}")  // the kelvin sign
  expect are_same("Grün 10µF", "GRüN 10µf")
}

test "milliohms aren't megohms" {
  milli = each(
    "10m",
    "0.5m",
    "4,7 m",
    "2m2",
    "10mR",
    "10mΩ",
    "10 mOhm",
    "1m 1%",
    "10m/2W",
    "10m shunt",
    "1m Film",
    "1me g",
    "Shunt 10m",
    "Shunt 10mΩ",
    "Shunt 10m\u{2126}",
    "PTC 50 m ohms",
  )
  at = milli.find('m') else panic("each has an m")
  expect not are_same(milli, milli[..at] + "M" + milli[at + 1..])
}

test "around an m that keeps its case, the rest of a value may be retyped" {
  expect are_same("1M", "1 M") and are_same("2m2", "2 m 2")
  expect are_same("10mOhm", "10 m OHM") and are_same("Trim 1MΩ", "TRIM1 M Ω")
}

test "a part number's m keeps its case after a digit" {
  value = each("78M05", "LM35M", "LM358M", "LM2596M-5.0", "ATmega328-20MU")
  expect not are_same(value, value.lower_ascii()) and are_same(value, value.replace("L", "l"))
}

test "an m that begins a unit, or follows no digit, may be retyped" {
  value = each(
    "500mA",
    "4Mbit",
    "1Meg",
    "1mF",
    "16MHz",
    "10 mH",
    "100mil",
    "5mm Red",
    "50mV",
    "250mW",
    "M3",
    "LM358MA",
    "600R@100MHz",
    "10 Ohm",
  )
  expect are_same(value, value.upper_ascii()) and are_same(value, value.lower_ascii())
}

// What may stand before or after a quantity in a value.
fn some_words(edit rng: Rng) -> Text {
  words = ["Shunt", "Wirewound", "film", "HV", "Axial", "Bourns", "metal", "1/4W", "5%", "16MHz"]
  rng.sample(words, rng.below(3)).join(" ")
}

fn some_space(edit rng: Rng) -> Text { [" ", "  ", "\t", "\u{a0}", " \u{2009}"][rng.below(5)] }

test "no words around a resistance can hide that it has changed" (seed: u32) {
  var rng = random.new(seed)
  (head, tail) = (some_words(edit rng), some_space(edit rng) + some_words(edit rng))
  number = "{rng.below(1000)}" + if rng.chance(0.5) { some_space(edit rng) } else { "" }
  unit = ["", "2", "R", "Ω", "ohm", "/2W", "E", "I"][rng.below(8)]
  expect not are_same("{head} {number}m{unit}{tail}", "{head} {number}M{unit}{tail}")
}

test "two numbers are never taken for one, however they're spaced" (seed: u32) {
  var rng = random.new(seed)
  (head, tail) =
    (some_words(edit rng) + " {rng.below(100)}", "{rng.below(100)}" + some_words(edit rng))
  expect not are_same(head + some_space(edit rng) + tail, head + tail)
  expect are_same(head + some_space(edit rng) + tail, head + some_space(edit rng) + tail)
}
