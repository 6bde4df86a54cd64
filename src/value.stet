// When two parts have the same value, however each was typed.

// A character other than a space, and whether any space comes just before it.
pub data Letter { char: Char, follows_space: Bool }

// Equal for all ways of typing one value. The key is for comparing and never for showing, since it
// may be in a form that no file has.
pub type Value { pub readonly key: List<Letter> }

// Drops the spaces, apart from those between two digits, and the capitals of A to Z, apart from an
// M that may mean megohms. In lowercase that would be milliohms, which is a real change.
pub fn Value.of(written: Str) -> Value {
  letters = letters_of(written)
  key = List.filled_by(letters.size, at => {
    Letter { char, follows_space } = letters[at]
    follows_digit = at > 0 and letters[at - 1].char.is_digit()
    may_be_megohms = char == 'M' and follows_digit and not begins_with_unit(letters[at + 1..])
    Letter {
      char: if may_be_megohms { char } else { char.lower_ascii() },
      follows_space: follows_space and follows_digit and char.is_digit(),
    }
  })

  Value { key }
}

fn letters_of(written: Str) -> List<Letter> {
  claim result.map(letter => letter.char) == unspaced(written)

  chars = written.char_list()
  var letters = List<Letter>()
  for at, char in chars {
    if char.is_space() { continue }
    letters.push(Letter { char, follows_space: at > 0 and chars[at - 1].is_space() })
  }

  letters
}

// Whether this is what follows the m in 500mA, 4Mbit, 1mF, 16MHz, 5mm, 50mV, 250mW, 1Meg or 100mil.
// After a space it may be another word, as in "10m Wirewound".
fn begins_with_unit(rest: [Letter]) -> Bool {
  match joined_letter(rest, 0) {
    some('a' | 'b' | 'f' | 'h' | 'm' | 'v' | 'w') => true
    some('e') => joined_letter(rest, 1) == 'g'
    some('i') => joined_letter(rest, 1) == 'l'
    else => false
  }
}

// In lowercase, or none after a space.
fn joined_letter(letters: [Letter], at: Size) -> Char? {
  letter = try letters.get(at)
  if letter.follows_space { none } else { letter.char.lower_ascii() }
}

// The key as one text, for hashing.
pub fn Value.key_text(self) -> Text {
  var text = ""
  for letter in @key {
    if letter.follows_space { text.push(' ') }
    text.push_char(letter.char)
  }

  text
}

spec fn unspaced(written: Str) -> [Char] { written.chars.remaining().filter(c => not c.is_space()) }

// What's left of a value without its spaces, and with A to Z in lowercase.
spec fn lowered(written: Str) -> [Char] { unspaced(written).map(c => c.lower_ascii()) }

// The harm of a rule that's too loose: two values that differ in any other way would pass as one.
pub proof fn only_capitals_and_spaces_are_ignored(first: Str, second: Str) {
  claim if Value.of(first) == Value.of(second) { lowered(first) == lowered(second) }
}

// Nor may two numbers pass for one, as in "47 1/4W", or milliohms for megohms at the end of a word.
pub proof fn no_quantity_is_misread(first: Str, second: Str, at: Size) {
  require Value.of(first) == Value.of(second)

  spec a = letters_of(first)
  spec b = letters_of(second)
  claim if 0 < at < a.size and a[at - 1].char.is_digit() and a[at].char.is_digit() {
    a[at].follows_space == b[at].follows_space
  }

  claim if 0 < at < a.size and a[at - 1].char.is_digit() and a[at].char == 'M' {
    if at + 1 == a.size or a[at + 1].follows_space { b[at].char == 'M' }
  }
}

// No capital matters but an M after a digit, and no space but one between two digits, or one that
// parts such an M from a unit.
pub proof fn retyping_keeps_the_value(first: Str, second: Str) {
  spec a = letters_of(first)
  spec b = letters_of(second)

  require lowered(first) == lowered(second)
  require every at in 1..a.size {
    if a[at - 1].char.is_digit() and a[at].char.is_digit() {
      a[at].follows_space == b[at].follows_space
    }
  }

  require every at in 1..a.size {
    if a[at - 1].char.is_digit() and (a[at].char == 'M' or b[at].char == 'M') {
      a[at].char == b[at].char and every next in at + 1..min(at + 3, a.size) {
        if a[next].char.lower_ascii() is 'a' | 'b' | 'e'..='i' | 'l' | 'm' | 'v' | 'w' {
          a[next].follows_space == b[next].follows_space
        }
      }
    }
  }

  claim Value.of(first) == Value.of(second)

  // The two keys agree letter by letter.
  prove every at in 0..a.size { Value.of(first).key[at] == Value.of(second).key[at] }
}
