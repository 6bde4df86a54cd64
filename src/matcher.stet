// Decides which parts and nets of the two boards correspond.
import ./ambiguity { Ambiguity, Group }
import ./board { Board }
import ./changes { Changes, Length, Matching }
import ./details
import ./draft { Draft }
import ./labels
import ./one_edit
import ./pairing { Pairing }
import ./repair
import ./rounds
import ./wiring { Partners, Wiring }

pub data Outcome { matching: Matching, ambiguous_parts: Ambiguity, ambiguous_nets: Ambiguity }

// The wiring is matched first. If that account goes against the labels, it's kept only if it's
// shorter than any that's found to follow them.
pub fn match_boards(before: Board, after: Board) -> Outcome {
  var wiring = Wiring.of(before, after)
  look_alikes = wiring.standardize()
  var free = Draft(wiring)
  search(edit free, before, after)
  var found = finished_outcome(free, look_alikes, before, after)

  // If only the details led back to the labels, a search that holds them may yet find less
  // rewiring.
  is_led_by_details = free.wiring.has_details
    and not labels.are_followed(free.wiring, matching_of(free.wiring, free.partners, before, after))
  if labels.are_followed(free.wiring, found.matching) and not is_led_by_details { return found }

  max_lines = wiring_lines(free, before, after)
  labeled = following_labels(free, max_lines, before, after) else return found
  chosen = finished_outcome(labeled, look_alikes, before, after)
  with_labels = chosen.length(before, after)

  // If labels led to a better account, its look-alikes may still fit their details better unheld.
  if free.wiring.has_details and with_labels < found.length(before, after) {
    found = finished_outcome(labeled.released(), look_alikes, before, after)
  }

  without = found.length(before, after)
  if with_labels < without { return chosen }
  if with_labels == without { chosen.with_doubts_of(found) } else { found }
}

fn Outcome.length(self, before: Board, after: Board) -> Length {
  Changes.between(before, after, @matching).length()
}

fn Outcome.with_doubts_of(self, other: Outcome) -> Outcome {
  parts = @ambiguous_parts.groups + other.ambiguous_parts.groups
  nets = @ambiguous_nets.groups + other.ambiguous_nets.groups
  Outcome {
    matching: @matching,
    ambiguous_parts: Ambiguity.of(parts, @matching.parts),
    ambiguous_nets: Ambiguity.of(nets, @matching.nets),
  }
}

fn search(edit draft: Draft, before: Board, after: Board) {
  rounds.match_in_rounds(edit draft)
  draft.tidy()
  repair.improve(edit draft)
  draft.tidy()

  // This isn't tidied, which could turn a pin that's cut loose into a removal and an addition.
  lines = wiring_lines(draft, before, after)
  one_edit.adopt(edit draft, lines - 1)
}

// Looks for an account that follows the labels in at most `max_lines` about wiring.
fn following_labels(free: Draft, max_lines: Int, before: Board, after: Board) -> Draft? {
  // Labels that were all given out anew would make a long search, to no purpose.
  if labels.fewest_lines(free.wiring) > max_lines { return none }

  var fresh = with_labels_held(Draft(free.wiring))
  search(edit fresh, before, after)
  if wiring_lines(fresh, before, after) <= max_lines { return fresh }

  // That search may have been unlucky elsewhere, so this changes only what the labels demand.
  var amended = with_labels_held(free)
  amended.tidy()
  if wiring_lines(amended, before, after) <= max_lines { amended } else { none }
}

fn with_labels_held(take draft: Draft) -> Draft {
  for (a, b) in labels.pairs(draft.wiring) { draft.hold(a, b) }
  draft
}

fn wiring_lines(draft: Draft, before: Board, after: Board) -> Int {
  Changes.between(before, after, matching_of(draft.wiring, draft.partners, before, after))
    .wiring_lines()
}

// Settles what the wiring leaves open, first by details and then by names.
fn finished_outcome(
  take draft: Draft,
  look_alikes: [List<Size>],
  before: Board,
  after: Board,
) -> Outcome {
  doubts = details.shorten(edit draft, other => wiring_lines(other, before, after))
  var ties = repair.ties(edit draft)

  // Labels choose an account, but leave the parts as hard to tell apart as they were.
  if draft.holds_any() {
    var released = draft.released()
    ties += repair.ties(edit released)
  }

  rivals = (doubts + ties.flat_map(tie => tie)).map(((a, b)) => copy [a, b][..])
  found = outcome_of(draft, look_alikes + rivals, before, after)
  if ties.is_empty() { return found }

  repair.settle(edit draft, ties)
  draft.tidy()
  settled = matching_of(draft.wiring, draft.partners, before, after)
  if is_as_good(settled, found, before, after) {
    Outcome { ..found, matching: settled }
  } else {
    found
  }
}

// Each of `doubts` has nodes that could stand in for each other.
fn outcome_of(draft: Draft, doubts: [List<Size>], before: Board, after: Board) -> Outcome {
  wiring = draft.wiring
  matching = matching_of(wiring, draft.partners, before, after)
  var part_doubts = List<Group>(), net_doubts = List<Group>()
  for nodes in doubts {
    edit groups = if wiring.nodes[nodes[0]].is_part() { part_doubts } else { net_doubts }
    groups.push(group_of(wiring, nodes))
  }

  ambiguous_parts = Ambiguity.of(part_doubts, matching.parts)
  ambiguous_nets = Ambiguity.of(net_doubts, matching.nets)
  Outcome { matching, ambiguous_parts, ambiguous_nets }
}

// Settling ties mustn't change the notice's length, or the counterpart of a part that isn't
// ambiguous. An equal score nearly always means that it hasn't.
fn is_as_good(settled: Matching, found: Outcome, before: Board, after: Board) -> Bool {
  for a, partner in found.matching.parts.to_new {
    if not found.ambiguous_parts.has_old(a) and settled.parts.to_new[a] != partner { return false }
  }

  Changes.between(before, after, settled).length()
    == Changes.between(before, after, found.matching).length()
}

fn group_of(wiring: Wiring, nodes: [Size]) -> Group {
  var group = Group {}
  for node in nodes {
    edit side = if wiring.is_old(node) { group.before } else { group.after }
    side.push(wiring.nodes[node].position)
  }

  group
}

fn matching_of(wiring: Wiring, partners: Partners, before: Board, after: Board) -> Matching {
  var parts = Pairing(before.parts.size, after.parts.size)
  var nets = Pairing(before.nets.size, after.nets.size)
  for a in 0..wiring.first_new {
    b = partners[a] else continue
    edit pairs = if wiring.nodes[a].is_part() { parts } else { nets }
    pairs.add(wiring.nodes[a].position, wiring.nodes[b].position)
  }

  Matching { parts, nets }
}
