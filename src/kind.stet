// The kinds of parts. A part whose counterpart is of another kind has been substituted.
import ./netlist { Component, Netlist }
import ./plain { PlainParts }
import ./symbol { Symbol }
import ./value { Value }

// What a part is, apart from its name and its wiring. A plain part has no direction, so its pins
// 1 and 2 can be swapped.
pub data Kind { value: Value, footprint: Text, symbol: Symbol, is_plain: Bool }

// Gives each part its kind. Both files share one, so that their kinds can be compared.
pub data Classifier { compares_symbols: Bool, plain: PlainParts }

// `also_plain` names more symbols or footprints that have no direction.
pub fn Classifier.of(first: Netlist, second: Netlist, also_plain: [Text]) -> Classifier {
  claim result.compares_symbols
    == ((any part in first.components { not part.symbol.is_empty() })
      and any part in second.components { not part.symbol.is_empty() })

  (old_symbols, new_symbols) = (symbols_in(first), symbols_in(second))
  Classifier {
    compares_symbols: not old_symbols.is_empty() and not new_symbols.is_empty(),
    plain: PlainParts.of(also_plain, old_symbols + new_symbols),
  }
}

fn symbols_in(netlist: Netlist) -> List<Text> {
  netlist.components.map(part => part.symbol).filter(symbol => not symbol.is_empty())
}

pub fn Classifier.kind_of(self, component: Component, pins: Map<Text, Size>) -> Kind {
  Kind {
    value: Value.of(component.value),
    footprint: component.footprint,
    symbol: Symbol.of(if @compares_symbols { component.symbol } else { "" }),
    is_plain: @plain.has(component, pins),
  }
}
