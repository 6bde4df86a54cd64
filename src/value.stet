// When two parts have the same value, however each was typed.

// Equal for all ways of typing one value. The key is for comparing and never for showing, since it
// may be in a form that no file has.
pub type Value { pub readonly key: List<Char> }

// Drops the spaces and the capitals of A to Z, apart from an M that may mean megohms. In lowercase
// that would be milliohms, which is a real change.
pub fn Value.of(written: Str) -> Value {
  packed = written.char_list().filter(c => not c.is_space())
  lower = packed.map(c => c.lower_ascii())
  number_end = lower.find_where(c => c is not ('0'..='9' | '.' | ',')) else lower.size
  key = List.filled_by(packed.size, at => {
    if packed[at] == 'M' and may_scale_ohms(lower, at, number_end) { 'M' } else { lower[at] }
  })

  Value { key }
}

// Unicode has both a Greek omega and an ohm sign.
const ohms: List<Text> = ["ohm", "\u{3a9}", "\u{2126}"]

// What follows the m in 500mA, 4Mbit, 1Meg, 1mF, 16MHz, 100mil, 5mm, 50mV and 250mW. Nobody could
// take those for a resistance of the other size.
const other_units: List<Text> = ["a", "b", "eg", "f", "h", "il", "m", "v", "w"]

// Whether the m at this position follows a number that may be a resistance. One with no unit has to
// begin the value, or it would be found in part numbers such as LM358M.
fn may_scale_ohms(lower: [Char], at: Size, number_end: Size) -> Bool {
  if at == 0 or not lower[at - 1].is_digit() { return false }
  if goes_on_with(lower[at + 1..], ohms) { return true }
  at == number_end and not goes_on_with(lower[at + 1..], other_units)
}

fn goes_on_with(rest: [Char], units: [Text]) -> Bool {
  units.any(unit => rest.first_items(unit.char_count()) == unit.char_list())
}

spec fn unspaced(written: Str) -> [Char] { written.chars.remaining().filter(c => not c.is_space()) }

// What's left of a value without its spaces, and with A to Z in lowercase.
spec fn letters(written: Str) -> [Char] { unspaced(written).map(c => c.lower_ascii()) }

// The harm of a rule that's too loose: two values that differ in any other way would pass as one.
pub proof fn only_capitals_and_spaces_are_ignored(first: Str, second: Str) {
  claim if Value.of(first) == Value.of(second) { letters(first) == letters(second) }
}

// No space matters, and no capital but an M after a digit.
pub proof fn retyping_keeps_the_value(first: Str, second: Str) {
  require letters(first) == letters(second)
  require every at in 1..unspaced(first).size {
    if letters(first)[at] == 'm' and letters(first)[at - 1].is_digit() {
      unspaced(first)[at] == unspaced(second)[at]
    }
  }

  claim Value.of(first) == Value.of(second)

  // The two keys agree letter by letter.
  prove every at in 0..letters(first).size { Value.of(first).key[at] == Value.of(second).key[at] }
}
