// A circuit board: its parts, and the connection ("net") that each pin is wired to.
import ./netlist { Component, Netlist }

// What a part is, apart from its name and its wiring. A plain part has no direction, so its pins
// 1 and 2 can be swapped.
pub data Kind { value: Text, footprint: Text, is_plain: Bool }

// `pins` gives the position in `Board.nets` for each pin number. It leaves out unconnected pins.
pub data Part { reference: Text, kind: Kind, pins: Map<Text, Size> }

pub data Board { parts: List<Part>, nets: List<Text> }

pub type Contradiction =
  | unnamed_part
  | repeated_part(Text)
  | unknown_part(net: Text, reference: Text)
  | unnamed_pin(net: Text, reference: Text)
  | pin_on_two_nets(reference: Text, pin: Text)

pub Contradiction is Shown {
  fn text(self) -> Text {
    match self {
      :unnamed_part => "a part has no ref"
      :repeated_part(reference) => "two parts are named {reference}"
      :unknown_part(net, reference) => "connection {net} names the unknown part \"{reference}\""
      :unnamed_pin(net, reference) => "connection {net} doesn't say which pin of {reference}"
      :pin_on_two_nets(reference, pin) => "pin {pin} of {reference} is on two connections"
    }
  }
}

// `also_plain` names more symbols or footprints that have no direction, besides resistors.
pub fn Board.of(netlist: Netlist, also_plain: [Text] = []) -> Board {
  components = netlist.components.sorted_by(component => natural_order(component.reference))
  var positions = Map<Text, Size>()
  for at, component in components {
    if component.reference.is_empty() { fail Contradiction.unnamed_part }
    if positions.has(component.reference) { fail Contradiction.repeated_part(component.reference) }
    positions[component.reference] = at
  }

  var nets = List<Text>(), wired = Set<(Size, Text)>()
  var pins = List.filled(components.size, Map<Text, Size>())
  for net in netlist.nets {
    var members = Set<(Size, Text)>()
    for terminal in net.terminals {
      reference = terminal.reference
      at = positions.get(reference) else fail Contradiction.unknown_part(net.name, reference)
      if terminal.pin.is_empty() { fail Contradiction.unnamed_pin(net.name, reference) }
      if wired.has((at, terminal.pin)) {
        fail Contradiction.pin_on_two_nets(reference, terminal.pin)
      }

      members.add((at, terminal.pin))
    }

    wired.add_all(members)

    // Some exports give each unconnected pin a net of its own, and others leave it out.
    if members.size < 2 { continue }
    for (at, pin) in members { pins[at][pin] = nets.size }
    nets.push(net.name)
  }

  parts = List.filled_by(components.size, at => part_of(components[at], pins[at], also_plain))
  Board { parts, nets }
}

fn part_of(component: Component, pins: Map<Text, Size>, also_plain: [Text]) -> Part {
  is_plain = has_only_ends(pins) and has_no_direction(component, also_plain)
  kind = Kind { value: component.value, footprint: component.footprint, is_plain }
  Part { reference: component.reference, kind, pins }
}

pub fn has_only_ends(pins: Map<Text, Size>) -> Bool {
  pins.all((pin, _) => pin == "1" or pin == "2")
}

const resistor_symbols: List<Text> = ["R", "R_Small", "R_US", "R_Small_US"]

// This mustn't look at the reference, as in "R12", or a rename could change the answer.
fn has_no_direction(component: Component, also_plain: [Text]) -> Bool {
  (_, after_library) = component.footprint.cut_last(':')
  package = after_library else component.footprint
  if also_plain.any(name => name == component.footprint or name == package) { return true }

  // A diode may be drawn on a resistor's pads, so the footprint only counts if there's no symbol.
  if component.symbol.is_empty() { return package.starts_with("R_") }
  resistor_symbols.has(component.symbol) or also_plain.has(component.symbol)
}

// KiCad names a net that has no label after one of its pins, as in "Net-(R1-Pad2)".
pub fn is_automatic(net: Str) -> Bool { net.starts_with("Net-(") }

// A sort key that puts R2 before R10.
pub fn natural_order(name: Str) -> (List<u8>, Int, Text) {
  prefix = name.bytes[..name.bytes.find_where(byte => byte.is_digit()) else name.size]
  (prefix, name.size, name)
}
