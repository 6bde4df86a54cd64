// A board as a graph in which every pin has a net, even if it's the only pin there. Moving a pin
// then changes one edge and nothing else, though it may leave another pin unconnected.
import ./draft { Draft }
import ./region { Color, Edge, Region, mix, mix_text }
import ./wiring { Node, Version, Wiring, either_end, landmark, net_color }

pub data Pin { part: Size, net: Size, color: Color }

pub data Pinned {
  nodes: List<Size?> = [],  // each node's number in the Wiring, unless it was added here
  colors: List<Color> = [],
  pins: List<Pin> = [],  // a part's are together, with the connected ones first
}

// The pins that any part of a kind has connected, on either board, by the kind's color.
pub type Pinouts = Map<Color, Set<Text>>

pub fn pinouts_of(wiring: Wiring) -> Pinouts {
  var pinouts = Map<Color, Set<Text>>()
  for node in wiring.nodes {
    if node.is_part() {
      pinouts.get_or_insert(node.color, Set()).extend(connected_pins(node))
    }
  }

  pinouts
}

fn connected_pins(part: Node) -> List<Text> { part.links.flat_map(link => link.pins) }

fn unconnected_pins(part: Node, pinouts: Pinouts) -> List<Text> {
  if part.kind?.is_plain == true { return List.filled(2 - part.pin_count, either_end) }
  pinouts[part.color].difference(Set.of(connected_pins(part))).keys()
}

// Two nets that the draft holds together have a color of their own.
pub fn Pinned.of(
  draft: Draft,
  version: Version,
  pinouts: Pinouts,
  color_of: fn(Node) -> Color,
) -> Pinned {
  wiring = draft.wiring
  (first, end) = wiring.span(version)
  held = draft.held_partners()
  var board = Pinned {}
  for at in first..end {
    node = wiring.nodes[at]
    color = if node.is_part() { color_of(node) } else { net_color }
    board.nodes.push(at)
    board.colors.push(landmark(held, at).map(mark => mix(1, mark)) else color)
  }

  for part, node in wiring.nodes[first..end] {
    if not node.is_part() { continue }
    for link in node.links {
      for name in link.pins { board.add_pin(part, link.to - first, name) }
    }

    for name in unconnected_pins(node, pinouts) {
      net = board.add_node(net_color)
      board.add_pin(part, net, name)
    }
  }

  board
}

fn Pinned.add_pin(edit self, part: Size, net: Size, name: Str) {
  @pins.push(Pin { part, net, color: mix_text(0, name) })
}

pub fn Pinned.add_node(edit self, color: Color) -> Size {
  @nodes.push(none)
  @colors.push(color)
  @nodes.size - 1
}

// The graph without the pins at these positions.
pub fn Pinned.region(self, colors: [Color], hidden: [Size] = []) -> Region {
  var is_hidden = List.filled(@pins.size, false), edges = List.filled(colors.size, List<Edge>())
  for at in hidden { is_hidden[at] = true }
  for at, pin in @pins {
    if is_hidden[at] { continue }
    edges[pin.part].push(Edge { to: pin.net, color: pin.color })
    edges[pin.net].push(Edge { to: pin.part, color: pin.color })
  }

  Region { ids: List.filled_by(colors.size, node => node), colors, edges }
}
