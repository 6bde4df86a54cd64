// Which parts are plain: those with no direction, whose pins 1 and 2 can be swapped.
import ./netlist { Component }
import ./symbol { Symbol, is_local_copy }

// Resistors, and whatever --plain names. Each of its `names` may be a footprint's, and `symbols`
// has those that they may stand for too.
pub type PlainParts { names: List<Text>, symbols: List<Symbol> }

// `written_symbols` has the symbols of both files, as they write them.
pub fn PlainParts.of(names: [Text], written_symbols: [Text]) -> PlainParts {
  PlainParts { names, symbols: names.filter_map(name => symbol_named(name, written_symbols)) }
}

// A name with a number at its end may well be a footprint's, and C_0603 mustn't make every C plain.
// So it only stands for a symbol if a part is drawn by that name.
fn symbol_named(name: Str, written_symbols: [Text]) -> Symbol? {
  symbol = Symbol.of(name)
  is_drawn =
    written_symbols.any(other => Symbol.of(other) == symbol and "{other}_".starts_with("{name}_"))
  if is_local_copy(name) and not is_drawn { none } else { symbol }
}

// This mustn't look at the reference, as in "R12", or a rename could change the answer.
pub fn PlainParts.has(self, component: Component, pins: Map<Text, Size>) -> Bool {
  if not has_only_ends(pins) { return false }

  (_, after_library) = component.footprint.cut_last(':')
  package = after_library else component.footprint
  if @names.any(name => name == component.footprint or name == package) { return true }

  // A diode may be drawn on a resistor's pads, so the footprint only counts if there's no symbol.
  if component.symbol.is_empty() { return package.starts_with("R_") }
  symbol = Symbol.of(component.symbol)
  symbol.name == "R" or @symbols.has(symbol)
}

// Only a part with no other pins connected can be turned around.
pub fn has_only_ends(pins: Map<Text, Size>) -> Bool {
  pins.all((pin, _) => pin == "1" or pin == "2")
}
