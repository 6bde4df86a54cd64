// When two parts have the same schematic symbol, however each is drawn.

// Equal for all drawings of one symbol. The name is for comparing, and never for showing.
pub type Symbol { pub readonly name: Text }

// Drops the endings that only say how a symbol is drawn, so R_Small_US_2 is R.
pub fn Symbol.of(written: Str) -> Symbol {
  var name = written
  loop {
    (rest, some(ending)) = name.cut_last('_') else break
    if ending != "Small" and ending != "US" and not is_number(ending) { break }
    name = rest
  }

  Symbol { name }
}

// A local copy of a symbol has its name, then "_" and digits.
fn is_number(ending: Str) -> Bool {
  not ending.is_empty() and ending.bytes.all(byte => byte.is_digit())
}

// The symbol that a name given to --plain stands for. With a number at its end it may well be a
// footprint's, and C_0603 mustn't make every C plain. So then one of the `written` symbols has to
// be drawn by that name.
pub fn Symbol.named(name: Str, written: [Text]) -> Symbol? {
  symbol = Symbol.of(name)
  has_number = name[symbol.name.size..].split('_').any(ending => is_number(ending))
  is_drawn = written.any(other => Symbol.of(other) == symbol and "{other}_".starts_with("{name}_"))
  if has_number and not is_drawn { none } else { symbol }
}
