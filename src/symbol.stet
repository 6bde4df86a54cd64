// When two parts have the same schematic symbol, however each is drawn.

// Equal for all drawings of one symbol. The name is for comparing, and never for showing.
pub type Symbol { pub readonly name: Text }

// Drops the endings that only say how a symbol is drawn, so R_Small_US_2 is R.
pub fn Symbol.of(written: Str) -> Symbol {
  var name = written
  loop {
    (rest, some(ending)) = name.cut_last('_') else break
    if ending != "Small" and ending != "US" and not is_number(ending) { break }
    name = rest
  }

  Symbol { name }
}

// Whether a number is among the endings that `Symbol.of` drops.
pub fn is_local_copy(written: Str) -> Bool {
  written[Symbol.of(written).name.size..].split('_').any(ending => is_number(ending))
}

// A local copy of a symbol has its name, then "_" and digits.
fn is_number(ending: Str) -> Bool {
  not ending.is_empty() and ending.bytes.all(byte => byte.is_digit())
}
