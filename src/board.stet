// A circuit board: its parts, and the connection ("net") that each pin is wired to.
import ./kind { Classifier, Kind }
import ./names { natural_order }
import ./netlist { Component, Field, Net, Netlist, Terminal }
import ./symbol { Symbol }
import ./value { Value }

// `pins` gives the position in `Board.nets` for each pin number. It leaves out unconnected pins.
// `fields` has the text of each named field that the part gives, even an empty one.
pub data Part {
  reference: Text,
  written_value: Text,  // as the file writes it, which is how the notice shows it
  written_symbol: Text,
  kind: Kind,
  pins: Map<Text, Size>,
  is_fitted: Bool,
  fields: Map<Text, Text>,
}

// A missing field counts as empty.
pub fn Part.field(self, name: Str) -> Str {
  claim if @fields.get(name) is some(text) { result == text } else { result.is_empty() }

  @fields.get(name) else ""
}

pub data Board { parts: List<Part>, nets: List<Text> }

pub fn Board.gives_field(self, name: Str) -> Bool {
  claim result == any part in @parts { part.fields.get(name) is not none }

  @parts.any(part => part.fields.has(name))
}

pub type Contradiction =
  | unnamed_part
  | repeated_part(Text)
  | unknown_part(net: Text, reference: Text)
  | unnamed_pin(net: Text, reference: Text)
  | pin_on_two_nets(reference: Text, pin: Text)
  | field_with_two_texts(reference: Text, name: Text)

pub Contradiction is Shown {
  fn text(self) -> Text {
    match self {
      :unnamed_part => "a part has no ref"
      :repeated_part(reference) => "two parts are named {reference}"
      :unknown_part(net, reference) => "connection {net} names the unknown part \"{reference}\""
      :unnamed_pin(net, reference) => "connection {net} doesn't say which pin of {reference}"
      :pin_on_two_nets(reference, pin) => "pin {pin} of {reference} is on two connections"
      :field_with_two_texts(reference, name) => "{reference} gives the field {name} two texts"
    }
  }
}

spec fn has_distinct_names(components: [Component]) -> Bool {
  every component in components {
    not component.reference.is_empty()
      and components.count(other => other.reference == component.reference) == 1
  }
}

spec fn names_real_pins(nets: [Net], components: [Component]) -> Bool {
  every net in nets {
    every terminal in net.terminals {
      not terminal.pin.is_empty()
        and any part in components { part.reference == terminal.reference }
    }
  }
}

spec fn share_no_pin(nets: [Net]) -> Bool {
  every j in 0..nets.size {
    every i in 0..j {
      every terminal in nets[j].terminals { not nets[i].terminals.has(terminal) }
    }
  }
}

spec fn has_one_text_each(fields: [Field]) -> Bool {
  every first in fields {
    every second in fields { first.name != second.name or first.text == second.text }
  }
}

spec fn has_just(texts: Map<Text, Text>, fields: [Field]) -> Bool {
  (every field in fields { texts.get(field.name) == field.text }) and every name, _ in texts {
    any field in fields { field.name == name }
  }
}

spec fn is_made_from(part: Part, component: Component, classifier: Classifier) -> Bool {
  part.reference == component.reference
    and part.written_value == component.value
    and part.kind.value == Value.of(component.value)
    and part.kind.footprint == component.footprint
    and part.written_symbol == component.symbol
    and part.kind.symbol
      == Symbol.of(if classifier.compares_symbols { component.symbol } else { "" })
    and part.is_fitted == component.is_fitted
    and has_just(part.fields, component.fields)
}

spec fn joins(nets: [Net], first: Terminal, second: Terminal) -> Bool {
  any net in nets { net.terminals.has(first) and net.terminals.has(second) }
}

pub spec fn are_joined(first: Size?, second: Size?) -> Bool {
  first is not none and first == second
}

pub fn Board.of(netlist: Netlist, classifier: Classifier) -> Board {
  // A netlist is refused exactly if it contradicts itself.
  claim succeeds
    == (has_distinct_names(netlist.components)
      and names_real_pins(netlist.nets, netlist.components)
      and share_no_pin(netlist.nets)
      and every component in netlist.components { has_one_text_each(component.fields) })

  // The board has the netlist's parts, and no others.
  claim if succeeds {
    result.parts.size == netlist.components.size and every component in netlist.components {
      any part in result.parts { is_made_from(part, component, classifier) }
    }
  }

  // Two pins are joined on the board exactly if the netlist has them on one net.
  claim if succeeds {
    every a in result.parts {
      every b in result.parts {
        every p: Text {
          every q: Text {
            if a.reference != b.reference or p != q {
              are_joined(a.pins.get(p), b.pins.get(q)) == joins(
                netlist.nets,
                Terminal { reference: a.reference, pin: p },
                Terminal { reference: b.reference, pin: q },
              )
            }
          }
        }
      }
    }
  }

  components = netlist.components.sorted_by(component => natural_order(component.reference))
  references = references_of(components)
  Connections { names, net_of } = connections_of(netlist.nets, references)
  pins = pins_by_part(net_of)
  parts = components.map(
    component => part_of(component, pins.get(component.reference) else Map(), classifier)
  )
  Board { parts, nets: names }
}

fn references_of(components: [Component]) -> Set<Text> {
  claim succeeds == has_distinct_names(components)
  claim if succeeds {
    every name: Text {
      result.has(name) == any part in components { part.reference == name }
    }
  }

  var references = Set<Text>()
  for at, component in components {
    invariant every name: Text {
      components[..at].count(other => other.reference == name)
        == if references.has(name) { 1 } else { 0 }
    }

    if component.reference.is_empty() { fail Contradiction.unnamed_part }
    if references.has(component.reference) { fail Contradiction.repeated_part(component.reference) }
    references.add(component.reference)
  }

  references
}

// The nets that join two pins or more, and the position among them of each such pin's net.
data Connections { names: List<Text>, net_of: Map<Terminal, Size> }

spec fn is_known(terminal: Terminal, references: Set<Text>) -> Bool {
  references.has(terminal.reference) and not terminal.pin.is_empty()
}

fn connections_of(nets: [Net], references: Set<Text>) -> Connections {
  claim succeeds
    == (share_no_pin(nets) and every net in nets {
      every terminal in net.terminals { is_known(terminal, references) }
    })

  claim if succeeds {
    every first: Terminal {
      every second: Terminal {
        if first != second {
          are_joined(result.net_of.get(first), result.net_of.get(second))
            == joins(nets, first, second)
        }
      }
    }
  }

  var names = List<Text>(), net_of = Map<Terminal, Size>(), wired = Set<Terminal>()
  for at, net in nets {
    invariant share_no_pin(nets[..at])
    invariant every done in nets[..at] {
      every terminal in done.terminals { is_known(terminal, references) }
    }

    invariant every terminal: Terminal {
      wired.has(terminal) == any done in nets[..at] { done.terminals.has(terminal) }
    }

    invariant every terminal, position in net_of { wired.has(terminal) and position < names.size }
    invariant every first: Terminal {
      every second: Terminal {
        if first != second {
          are_joined(net_of.get(first), net_of.get(second)) == joins(nets[..at], first, second)
        }
      }
    }

    members = members_of(net, references, wired)
    wired.add_all(members)

    // Some exports give each unconnected pin a net of its own, and others leave it out.
    if members.size < 2 { continue }
    put_on_net(edit net_of, members, names.size)
    names.push(net.name)
  }

  Connections { names, net_of }
}

fn put_on_net(edit net_of: Map<Terminal, Size>, members: Set<Terminal>, net: Size) {
  claim every terminal: Terminal {
    net_of.get(terminal)
      == if members.has(terminal) { some(net) } else { (old net_of).get(terminal) }
  }

  for terminal in members { net_of[terminal] = net }
}

// `wired` has the pins of the earlier nets.
fn members_of(net: Net, references: Set<Text>, wired: Set<Terminal>) -> Set<Terminal> {
  claim succeeds == every terminal in net.terminals {
    is_known(terminal, references) and not wired.has(terminal)
  }

  claim if succeeds {
    every terminal: Terminal { result.has(terminal) == net.terminals.has(terminal) }
  }

  for terminal in net.terminals {
    reference = terminal.reference
    if not references.has(reference) { fail Contradiction.unknown_part(net.name, reference) }
    if terminal.pin.is_empty() { fail Contradiction.unnamed_pin(net.name, reference) }
    if wired.has(terminal) { fail Contradiction.pin_on_two_nets(reference, terminal.pin) }
  }

  Set.of(net.terminals)
}

fn pins_by_part(net_of: Map<Terminal, Size>) -> Map<Text, Map<Text, Size>> {
  claim every terminal: Terminal {
    result.get(terminal.reference)?.get(terminal.pin) == net_of.get(terminal)
  }

  var pins = Map<Text, Map<Text, Size>>()
  for terminal, net in net_of {
    invariant every other: Terminal {
      pins.get(other.reference)?.get(other.pin)
        == if _rest.has(other) { none } else { net_of.get(other) }
    }

    pins.get_or_insert(terminal.reference, Map())[terminal.pin] = net
  }

  pins
}

fn part_of(component: Component, pins: Map<Text, Size>, classifier: Classifier) -> Part {
  claim succeeds == has_one_text_each(component.fields)
  claim if succeeds {
    is_made_from(result, component, classifier) and identical(result.pins, pins)
  }

  Part {
    reference: component.reference,
    written_value: component.value,
    written_symbol: component.symbol,
    kind: classifier.kind_of(component, pins),
    pins,
    is_fitted: component.is_fitted,
    fields: fields_of(component),
  }
}

fn fields_of(component: Component) -> Map<Text, Text> {
  claim succeeds == has_one_text_each(component.fields)
  claim if succeeds { has_just(result, component.fields) }

  var texts = Map<Text, Text>()
  for field in component.fields {
    if texts.get(field.name) is some(text) and text != field.text {
      fail Contradiction.field_with_two_texts(component.reference, field.name)
    }

    texts[field.name] = field.text
  }

  texts
}
