// A short way to write boards in tests. "R1 10k R_0603 VCC OUT; D1 red LED_0603 OUT GND" has two
// parts, each with its reference, value and footprint, and then the nets of its pins 1, 2 and so
// on. A dash is an unconnected pin, or no footprint. The word "dnp" marks a part that isn't fitted,
// one such as "MPN=GRM188" gives a field, and one such as "@D_Zener" a symbol.
import ./board { Board }
import ./changes { Matching }
import ./kind { Classifier }
import ./netlist { Component, Field, Net, Netlist, Terminal }
import ./pairing { Pairing }
import ./plain { PlainParts }

pub fn netlist_of(sketch: Str) -> Netlist {
  var components = List<Component>(), nets = Map<Text, List<Terminal>>()
  for line in sketch.replace("\n", ";").split(';') {
    words = line.words().filter(word => word != "dnp" and not word.has('=') and not word.has('@'))
    [reference, value, package, ..] = words else continue
    footprint = if package == "-" { "" } else { package }
    is_fitted = not line.words().has("dnp")
    fields = line.words().filter_map(word => {
      (name, text) = word.cut('=')
      Field { name, text: try text }
    })

    symbol = line.words().filter_map(word => word.strip_prefix("@")).first() else ""
    components.push(Component { reference, value, footprint, symbol, is_fitted, fields })
    for at, net in words[3..] {
      if net != "-" {
        nets.get_or_insert(net, []).push(Terminal { reference, pin: "{at + 1}" })
      }
    }
  }

  Netlist { components, nets: nets.map((name, terminals) => Net { name, terminals }) }
}

// A board by itself keeps its symbols, and only its resistors are plain.
pub fn lone_board(listed: Netlist) -> Board {
  Board.of(listed, Classifier { compares_symbols: true, plain: PlainParts.of([], []) })
}

pub fn board_of(sketch: Str) -> Board {
  lone_board(netlist_of(sketch)) catch e { panic("the sketch is wrong: {e}") }
}

fn escaped(text: Str) -> Text {
  text.replace("&", "&amp;").replace("<", "&lt;").replace(`"`, "&quot;")
}

pub fn xml_of(netlist: Netlist) -> Text {
  var text = "<export><components>"
  for part in netlist.components {
    text.add("<comp ref=\"{escaped(part.reference)}\"><value>{escaped(part.value)}</value>")
    text.add("<footprint>{escaped(part.footprint)}</footprint>")
    text.add("<libsource part=\"{escaped(part.symbol)}\"/>")
    if not part.is_fitted { text.add(`<property name="dnp"/>`) }
    for field in part.fields {
      text.add("<fields><field name=\"{field.name}\">{escaped(field.text)}</field></fields>")
    }

    text.add("</comp>\n")
  }

  text.add("</components><nets>")
  for net in netlist.nets {
    text.add("<net name=\"{escaped(net.name)}\">")
    for terminal in net.terminals {
      text.add("<node ref=\"{escaped(terminal.reference)}\" pin=\"{escaped(terminal.pin)}\"/>")
    }

    text.add("</net>\n")
  }

  text + "</nets></export>"
}

fn by_name(before: [Text], after: [Text]) -> Pairing {
  var pairing = Pairing(before.size, after.size)
  for a, name in before {
    if after.find(name) is some(b) { pairing.add(a, b) }
  }

  pairing
}

pub fn match_by_name(before: Board, after: Board) -> Matching {
  Matching {
    parts: by_name(
      before.parts.map(part => part.reference),
      after.parts.map(part => part.reference),
    ),
    nets: by_name(before.nets, after.nets),
  }
}
