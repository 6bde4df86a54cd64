// Finds out whether one edit to a two-pin part explains the whole revision. Unlike the rounds and
// the repair, this misses no such edit, however much of the board it seems to turn around.
//
// With the edited pins hidden, the two boards are the same. So all suspects are hidden at first,
// and the colors of what's left sort them into classes. If one class has lost a member to another,
// the rest are innocent. If not, each half of the classes is taken to be innocent in turn. Showing
// the innocent pins makes for finer colors, until few suspects remain.
import ./draft { Draft }
import ./identical { pair_islands }
import ./pinned { Pinned, pinouts_of }
import ./region { Color, Pair, Region, mix, refine_together }
import ./suspects { Edit, Lineup, Suspect }
import ./symmetry { shape_of }
import ./wiring { Node, Partners, Wiring, net_color }

// The shortest first. A pin that's left alone on its net takes a line too.
const rewirings: List<(Edit, Int)> = [(:move_pin, 1), (:reversal, 2), (:move_pin, 2)]
const removals: List<(Edit, Int)> = [(:removal, 1), (:removal, 2), (:removal, 3)]

// Gives the draft the shortest such account, if there's one in at most `max_lines` about wiring. It
// keeps the nets that are held. With `keeps_details`, it has no lines about fitting or fields.
pub fn adopt(edit draft: Draft, max_lines: Int, keeps_details: Bool = false) {
  if shortest_account(draft, max_lines, keeps_details) is some(partners) { draft.restore(partners) }
}

fn shortest_account(draft: Draft, max_lines: Int, keeps_details: Bool) -> Partners? {
  if max_lines < 1 { return none }
  difference = try difference_in_parts(draft.wiring, keeps_details)
  pinouts = pinouts_of(draft.wiring)
  var before = Pinned.of(draft, :before, pinouts, node => color_of(node, keeps_details))
  var after = Pinned.of(draft, :after, pinouts, node => color_of(node, keeps_details))
  pad(edit before, edit after, difference)

  old_lineup = Lineup.of(before, draft, pinouts)
  new_lineup = Lineup.of(after, draft, pinouts)
  for (change, lines) in if difference is :same_parts { rewirings } else { removals } {
    if lines > max_lines { break }
    old_side = Side.of(before, old_lineup.suspects(change, lines))
    new_side = Side.of(after, new_lineup.suspects(change, lines))
    if narrow(change, old_side, new_side) is some(pairs) {
      return partners_of(draft, before, after, pairs)
    }
  }

  none
}

fn color_of(part: Node, keeps_details: Bool) -> Color {
  if keeps_details { part.with_details(part.color) } else { part.color }
}

// How the two boards' lists of parts differ, with the color of a part that only one has.
type Difference = same_parts | removed(Color) | added(Color)

// Returns none if they differ by more than one part.
fn difference_in_parts(wiring: Wiring, keeps_details: Bool) -> Difference? {
  var surplus = Map<Color, Int>()
  for at, node in wiring.nodes {
    if not node.is_part() { continue }
    surplus.get_or_insert(color_of(node, keeps_details), 0) += if wiring.is_old(at) {
      1
    } else {
      -1
    }
  }

  surplus.retain((_, count) => count != 0)
  match surplus.map((color, count) => (color, count)) {
    [] => :same_parts
    [(color, 1)] => :removed(color)
    [(color, -1)] => :added(color)
    else => none
  }
}

// Gives a part that only one board has, and its own nets, stand-ins that nothing is wired to. The
// boards then have as many nodes.
fn pad(edit before: Pinned, edit after: Pinned, difference: Difference) {
  match difference {
    :same_parts => {}
    :removed(color) => _ = after.add_node(color)
    :added(color) => _ = before.add_node(color)
  }

  while before.nodes.size < after.nodes.size { _ = before.add_node(net_color) }
  while after.nodes.size < before.nodes.size { _ = after.add_node(net_color) }
}

fn partners_of(draft: Draft, before: Pinned, after: Pinned, pairs: [Pair]) -> Partners {
  var partners = draft.wiring.no_partners()
  for (from, to) in pairs {
    if (before.nodes[from], after.nodes[to]) is (some(a), some(b)) {
      (partners[a], partners[b]) = (b, a)
    }
  }

  // If a pin leaves one pin for another, it takes a line less to say that it kept its net.
  free_nets = List
    .filled_by(partners.size, node => node)
    .filter(node => partners[node] is none and not draft.wiring.nodes[node].is_part())
  if free_nets is [a, b] and draft.wiring.is_old(a) and not draft.wiring.is_old(b) {
    (partners[a], partners[b]) = (b, a)
  }

  partners
}

// One board, with the suspects that are still hidden.
data Side { board: read Pinned, colors: List<Color>, suspects: List<Suspect> }

fn Side.of(board: Pinned, take suspects: List<Suspect>) -> Side {
  Side { board, colors: board.colors, suspects }
}

fn Side.class_of(self, suspect: Suspect) -> Color {
  var nets: Color = 0
  for at in suspect.pins {
    pin = @board.pins[at]
    nets = nets +% mix(pin.color, @colors[pin.net])
  }

  mix(@colors[suspect.part], nets)
}

fn Side.without_suspects(self) -> Region {
  @board.region(@colors, @suspects.flat_map(suspect => suspect.pins))
}

fn Side.with_only(self, classes: Set<Color>) -> Side {
  Side { ..self, suspects: @suspects.filter(suspect => classes.has(@class_of(suspect))) }
}

// The class that the edited suspect may be in on the old board, and then its class on the new one.
type Lead = (Color, Color)

// Pairs every node of the two boards, if editing one of the suspects is all that it takes.
fn narrow(change: Edit, take before: Side, take after: Side) -> List<Pair>? {
  var old_rest = before.without_suspects(), new_rest = after.without_suspects()
  if not refine_together(edit old_rest, edit new_rest) { return none }
  (before.colors, after.colors) = (take old_rest.colors, take new_rest.colors)

  leads = leads_of(before, after)
  for half in [leads[..leads.size / 2], leads[leads.size / 2..]] {
    if half.is_empty() { continue }
    classes = Set.of(half.flat_map(((from, to)) => [from, to]))
    (old_half, new_half) = (before.with_only(classes), after.with_only(classes))

    // If that clears no suspect, the colors are as fine as they'll get.
    if old_half.suspects.size == before.suspects.size {
      return try_each(change, before, after, half[0])
    }

    if narrow(change, old_half, new_half) is some(pairs) { return pairs }
  }

  none
}

fn leads_of(before: Side, after: Side) -> List<Lead> {
  old_classes = before.suspects.group_by(suspect => before.class_of(suspect))
  new_classes = after.suspects.group_by(suspect => after.class_of(suspect))
  leads: List<Lead> = match (excess(old_classes, new_classes), excess(new_classes, old_classes)) {
    ([from], [to]) => [(from, to)]
    ([], []) => {
      // The pin went between two nets of one color, so they have unequal shares of its class.
      uneven = before.uneven_classes(old_classes).union(after.uneven_classes(new_classes))
      uneven.map(class => (class, class))
    }
    else => []
  }

  leads.filter(((from, to)) => {
    [old_classes[from], new_classes[to]].all(class => class.any(suspect => not suspect.is_excused))
  })
}

type Classes = Map<Color, List<Suspect>>

// A color for each suspect that the first board has more of.
fn excess(first: Classes, second: Classes) -> List<Color> {
  var colors = List<Color>()
  for color, class in first {
    colors.grow_by(max(class.size - (second.get(color)?.size else 0), 0), color)
  }

  colors
}

// The classes whose pins aren't spread equally over the nets of one color.
fn Side.uneven_classes(self, classes: Classes) -> Set<Color> {
  var net_counts = Map<Color, Int>(), uneven = Set<Color>()
  for color in @colors { net_counts.increment(color) }
  for color, class in classes {
    var shares = Map<(Size, Color), Int>()
    for at in class.flat_map(suspect => suspect.pins) {
      shares.increment((@board.pins[at].net, @board.pins[at].color))
    }

    if shares.any(((net, _), share) => share * net_counts[@colors[net]] != class.size) {
      uneven.add(color)
    }
  }

  uneven
}

// Tries the edit on each suspect that's left. A reversal is tried on the old board alone.
fn try_each(change: Edit, before: Side, after: Side, lead: Lead) -> List<Pair>? {
  new_suspects: List<Suspect> = if change is :reversal {
    [Suspect { part: 0, pins: [] }]
  } else {
    after.unlike(lead.1)
  }

  by_glance = new_suspects.group_by(suspect => glance(after.edited(change, suspect)))
  for suspect in before.unlike(lead.0) {
    for other in by_glance.get(glance(before.edited(change, suspect))) else [] {
      var first = before.edited(change, suspect), second = after.edited(change, other)
      if not refine_together(edit first, edit second) { continue }
      pairs = pair_islands(first.islands(), second.islands())
      if pairs.size == first.ids.size { return pairs }
    }
  }

  none
}

// The suspects of one class that aren't excused, and only one part's among look-alikes.
fn Side.unlike(self, class: Color) -> List<Suspect> {
  suspects = @suspects.filter(suspect => not suspect.is_excused and @class_of(suspect) == class)
  if suspects.size == 1 { return suspects }
  repeats = Set.of(shape_of(@board.region(@colors)).look_alikes().flat_map(group => group[1..]))
  suspects.filter(suspect => not repeats.has(suspect.part))
}

// The board with the suspect turned around, or else without its pins.
fn Side.edited(self, change: Edit, suspect: Suspect) -> Region {
  if change is :reversal and suspect.pins is [first, second, ..] {
    var board = copy @board
    (board.pins[first].net, board.pins[second].net) =
      (@board.pins[second].net, @board.pins[first].net)
    return board.region(@colors)
  }

  @board.region(@colors, suspect.pins)
}

// A few rounds tell most wrong suspects apart. All of them could take a thousand, on a long chain.
fn glance(take piece: Region) -> Color {
  for _ in 0..8 { piece.refine_once() }
  piece.fingerprint()
}
