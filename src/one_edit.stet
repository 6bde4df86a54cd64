// Finds out whether one edit to a two-pin part explains the whole revision. Unlike the rounds and
// the repair, this misses no such edit, however much of the board it seems to turn around.
import ./draft { Draft }
import ./narrowing { Side, narrow }
import ./pinned { Pinned, pinouts_of }
import ./region { Color, Pair }
import ./suspects { Edit, Lineup }
import ./wiring { Node, Partners, Wiring, net_color }

// The shortest first. A pin that's left alone on its net takes a line too.
const rewirings: List<(Edit, Int)> = [(:move_pin, 1), (:reversal, 2), (:move_pin, 2)]
const removals: List<(Edit, Int)> = [(:removal, 1), (:removal, 2), (:removal, 3)]

// Gives the draft the shortest such account, if there's one in at most `max_lines` about wiring. It
// keeps the nets that are held. With `keeps_details`, it has no lines about fitting or fields.
pub fn adopt(edit draft: Draft, max_lines: Int, keeps_details: Bool = false) {
  if shortest_account(draft, max_lines, keeps_details) is some(partners) { draft.restore(partners) }
}

fn shortest_account(draft: Draft, max_lines: Int, keeps_details: Bool) -> Partners? {
  if max_lines < 1 { return none }
  difference = try difference_in_parts(draft.wiring, keeps_details)
  pinouts = pinouts_of(draft.wiring)
  var before = Pinned.of(draft, :before, pinouts, node => color_of(node, keeps_details))
  var after = Pinned.of(draft, :after, pinouts, node => color_of(node, keeps_details))
  pad(edit before, edit after, difference)

  old_lineup = Lineup.of(before, draft, pinouts)
  new_lineup = Lineup.of(after, draft, pinouts)
  for (change, lines) in if difference is :same_parts { rewirings } else { removals } {
    if lines > max_lines { break }
    old_side = Side.of(before, old_lineup.suspects(change, lines))
    new_side = Side.of(after, new_lineup.suspects(change, lines))
    if narrow(change, old_side, new_side) is some(pairs) {
      return partners_of(draft, before, after, pairs)
    }
  }

  none
}

fn color_of(part: Node, keeps_details: Bool) -> Color {
  if keeps_details { part.with_details(part.color) } else { part.color }
}

// How the two boards' lists of parts differ, with the color of a part that only one has.
type Difference = same_parts | removed(Color) | added(Color)

// Returns none if they differ by more than one part.
fn difference_in_parts(wiring: Wiring, keeps_details: Bool) -> Difference? {
  var surplus = Map<Color, Int>()
  for at, node in wiring.nodes {
    if not node.is_part() { continue }
    color = color_of(node, keeps_details)
    surplus.get_or_insert(color, 0) += if wiring.is_old(at) { 1 } else { -1 }
  }

  surplus.retain((_, count) => count != 0)
  match surplus.map((color, count) => (color, count)) {
    [] => :same_parts
    [(color, 1)] => :removed(color)
    [(color, -1)] => :added(color)
    else => none
  }
}

// Gives a part that only one board has, and its own nets, stand-ins that nothing is wired to. The
// boards then have as many nodes.
fn pad(edit before: Pinned, edit after: Pinned, difference: Difference) {
  match difference {
    :same_parts => {}
    :removed(color) => _ = after.add_node(color)
    :added(color) => _ = before.add_node(color)
  }

  while before.nodes.size < after.nodes.size { _ = before.add_node(net_color) }
  while after.nodes.size < before.nodes.size { _ = after.add_node(net_color) }
}

fn partners_of(draft: Draft, before: Pinned, after: Pinned, pairs: [Pair]) -> Partners {
  var partners = draft.wiring.no_partners()
  for (from, to) in pairs {
    if (before.nodes[from], after.nodes[to]) is (some(a), some(b)) {
      (partners[a], partners[b]) = (b, a)
    }
  }

  // If a pin leaves one pin for another, it takes a line less to say that it kept its net.
  free_nets = List
    .filled_by(partners.size, node => node)
    .filter(node => partners[node] is none and not draft.wiring.nodes[node].is_part())
  if free_nets is [a, b] and draft.wiring.is_old(a) and not draft.wiring.is_old(b) {
    (partners[a], partners[b]) = (b, a)
  }

  partners
}
