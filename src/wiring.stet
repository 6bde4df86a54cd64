// Both boards as one graph. Parts and nets are its nodes, in this order: old
// parts, old nets, new parts, new nets. A link joins a part to a net that it has pins on.
import ./board { Board, Part }
import ./kind { Kind }
import ./names { is_automatic }
import ./plain { has_only_ends }
import ./region { Color, Edge, Region, mix, mix_text }
import ./symbol { Symbol }
import ./symmetry { Shape, shape_of }
import ./value { Value }

// Links have the same color if they have the same pins. Both pins of a plain part are `either_end`.
// `is_end` says that the part has no pins but 1 and 2, so that it can be turned around.
pub data Link { to: Size, pins: List<Text>, color: Color, is_end: Bool }

pub const either_end: Text = ""

pub data Node {
  color: Color,    // the same for all parts of one kind, and for all nets
  family: Color,   // like `color`, but may be shared by kinds of one value that only one board has
  position: Size,  // in the board's parts or nets
  kind: Kind? = none,
  pin_count: Size = 0,        // how many of a part's pins are connected
  net_name: Text? = none,     // a net's label, and so none if its name is automatic
  details: List<Color> = [],  // a part's fitting and each field, if the wiring `has_details`
  links: List<Link> = [],     // sorted by `to`
}

pub const net_color: Color = 0

pub fn Node.is_part(self) -> Bool { @color != net_color }

pub fn Node.with_details(self, color: Color) -> Color {
  var mixed = color
  for detail in @details { mixed = mix(mixed, detail) }
  mixed
}

pub type Wiring {
  pub readonly nodes: List<Node>,
  pub readonly first_new: Size,
  pub readonly has_details: Bool,  // whether any part isn't fitted, or gives a named field
}

// What it takes to color the kinds on two boards.
data Kinds {
  on_both_boards: Set<Kind>,
  symbols: Map<Value, Set<Symbol>>,
  kept_symbols: Set<(Value, Symbol)>,  // those that a value comes with on both boards
}

fn Kinds.of(before: Board, after: Board) -> Kinds {
  (old_kinds, new_kinds) = (kinds_on(before), kinds_on(after))
  var symbols = Map<Value, Set<Symbol>>()
  for kind in old_kinds.union(new_kinds) {
    symbols.get_or_insert(kind.value, Set()).add(kind.symbol)
  }

  kept_symbols = symbols_of(old_kinds).intersection(symbols_of(new_kinds))
  Kinds { on_both_boards: old_kinds.intersection(new_kinds), symbols, kept_symbols }
}

fn symbols_of(kinds: Set<Kind>) -> Set<(Value, Symbol)> {
  Set.of(kinds.map(kind => (kind.value, kind.symbol)))
}

// A color is a hash, since a number given out in turn would depend on which part came first. A
// part's is odd, so it's never a net's. Colors settle the search's ties, so a symbol is left out if
// its value comes with no other. Symbols that tell no parts apart then don't affect the notice.
fn Kinds.color(self, kind: Kind, is_family: Bool = false) -> Color {
  flags = mix(if kind.is_plain { 1 } else { 0 }, if is_family { 1 } else { 0 })
  var color = mix_text(mix_text(flags, kind.value.key_text()), kind.footprint)
  if @symbols[kind.value].size > 1 { color = mix_text(color, kind.symbol.name) }
  color | 1
}

// This lets the rounds see through a change of footprint or symbol, even one that every part has
// had.
fn Kinds.family(self, kind: Kind) -> Color {
  if @on_both_boards.has(kind) { return @color(kind) }
  symbol = if @kept_symbols.has((kind.value, kind.symbol)) { kind.symbol } else { Symbol.of("") }
  @color(Kind { ..kind, footprint: "", symbol }, is_family: true)
}

fn kinds_on(board: Board) -> Set<Kind> { Set.of(board.parts.map(part => part.kind)) }

pub fn Wiring.of(before: Board, after: Board) -> Wiring {
  var nodes = List<Node>()
  kinds = Kinds.of(before, after)
  add_board(edit nodes, before, kinds)
  first_new = nodes.size
  add_board(edit nodes, after, kinds)

  has_details = [before, after].any(
    board => board.parts.any(part => not part.is_fitted or not part.fields.is_empty())
  )
  if has_details {
    names = field_names(before).union(field_names(after)).keys().sorted()
    for at, part in before.parts { nodes[at].details = details_of(part, names) }
    for at, part in after.parts { nodes[first_new + at].details = details_of(part, names) }
  }

  Wiring { nodes, first_new, has_details }
}

fn field_names(board: Board) -> Set<Text> {
  Set.of(board.parts.flat_map(part => part.fields.keys()))
}

fn details_of(part: Part, field_names: [Text]) -> List<Color> {
  fitting: Color = if part.is_fitted { 1 } else { 0 }
  [fitting] + field_names.map(name => mix_text(0, part.field(name)))
}

fn add_board(edit nodes: List<Node>, board: Board, kinds: Kinds) {
  first_part = nodes.size
  first_net = first_part + board.parts.size
  for position, part in board.parts {
    kind = part.kind
    (color, family) = (kinds.color(kind), kinds.family(kind))
    nodes.push(Node { color, family, position, kind, pin_count: part.pins.size })
  }

  for position, name in board.nets {
    net_name: Text? = if is_automatic(name) { none } else { name }
    nodes.push(Node { color: net_color, family: net_color, position, net_name })
  }

  for at, part in board.parts {
    var by_net = Map<Size, List<Text>>()
    for pin, net in part.pins {
      by_net.get_or_insert(net, []).push(if part.kind.is_plain { either_end } else { pin })
    }

    is_end = has_only_ends(part.pins)
    for net in by_net.keys().sorted() {
      pins = by_net[net].sorted()
      var color: Color = 0
      for pin in pins { color = mix_text(color, pin) }
      nodes[first_part + at].links.push(Link { to: first_net + net, pins, color, is_end })
      nodes[first_net + net].links.push(Link { to: first_part + at, pins, color, is_end })
    }
  }
}

// One of the two boards.
pub type Version = before | after

// The first of a board's nodes, and the end of them.
pub fn Wiring.span(self, version: Version) -> (Size, Size) {
  match version {
    :before => (0, @first_new)
    :after => (@first_new, @nodes.size)
  }
}

pub fn Wiring.is_old(self, node: Size) -> Bool { node < @first_new }

pub fn Wiring.link(self, from: Size, to: Size) -> read Link? {
  links = @nodes[from].links
  link = try links.get(links.partition_point(each => each.to < to))
  if link.to == to { link } else { none }
}

// For each node, its counterpart on the other board, as far as that's been decided.
pub type Partners = List<Size?>

pub fn Wiring.no_partners(self) -> Partners { List.filled(@nodes.size, none) }

// The nodes of one board that have no partner yet. Each pair that has been made is a landmark with
// a color of its own, which is the same on both boards.
pub fn Wiring.unpaired(
  self,
  partners: Partners,
  version: Version,
  color_of: fn(Node) -> Color,
  link_color_of: fn(Link) -> Color,
) -> Region {
  var ids = List<Size>(), positions = List.filled(@nodes.size, Size(0))
  (first, end) = @span(version)
  for node in first..end {
    if partners[node] is none {
      positions[node] = ids.size
      ids.push(node)
    }
  }

  var colors = List<Color>(), edges = List<List<Edge>>()
  for node in ids {
    var landmarks: Color = 0, inside = List<Edge>()
    for link in @nodes[node].links {
      color = link_color_of(link)
      if landmark(partners, link.to) is some(mark) {
        landmarks = landmarks +% mix(color, mark)
      } else {
        inside.push(Edge { to: positions[link.to], color })
      }
    }

    colors.push(mix(color_of(@nodes[node]), landmarks))
    edges.push(inside)
  }

  Region { ids, colors, edges }
}

pub fn landmark(partners: Partners, node: Size) -> Color? {
  partners[node].map(partner => u64(min(node, partner)))
}

// The old board's shape, and then the new one's.
fn Wiring.shapes(self, color_of: fn(Node) -> Color) -> List<Shape> {
  Version.all.map(
    version => shape_of(@unpaired(@no_partners(), version, color_of, link => link.color))
  )
}

// Puts the nodes in an order that depends on the circuits, and not on how the files list or number
// them. The search takes the first of equal choices, so this makes it take the same ones every
// time. Returns the groups of nodes on one board that can't be told apart.
pub fn Wiring.standardize(edit self) -> List<List<Size>> {
  // Only look-alikes keep their order through a later step, so that's all that details and names
  // decide. The search gets the same graph, with the same names, whatever the details are.
  if @has_details {
    _ = @reorder(@shapes(node => node.with_details(node.named_color())))
  }

  _ = @reorder(@shapes(node => node.named_color()))
  shapes = @shapes(node => node.color)
  groups = if @has_details {
    look_alike_groups(@shapes(node => node.with_details(node.color)))
  } else {
    look_alike_groups(shapes)
  }

  numbers = @reorder(shapes)
  groups.map(group => group.map(node => numbers[node]))
}

fn Node.named_color(self) -> Color { mix_text(@color, @net_name else "") }

fn look_alike_groups(shapes: [Shape]) -> List<List<Size>> {
  shapes.flat_map(shape => shape.look_alikes())
}

// Returns each node's new number.
fn Wiring.reorder(edit self, shapes: [Shape]) -> List<Size> {
  order = shapes.flat_map(shape => shape.order.sorted_by(node => not @nodes[node].is_part()))
  var numbers = List.filled(@nodes.size, Size(0))
  for number, node in order { numbers[node] = number }

  blank = Node { color: net_color, family: net_color, position: 0 }
  @nodes = order.map(node => replace(edit @nodes[node], blank))
  for edit node in @nodes {
    for edit link in node.links { link.to = numbers[link.to] }
    node.links.sort_by_int(link => link.to)
  }

  numbers
}
