// Decides which parts and nets of the two boards correspond.
import ./ambiguity { Ambiguity, Group }
import ./board { Board }
import ./changes { Changes, Matching }
import ./draft { Draft }
import ./pairing { Pairing }
import ./repair
import ./rounds
import ./wiring { Partners, Wiring }

pub data Outcome { matching: Matching, ambiguous_parts: Ambiguity, ambiguous_nets: Ambiguity }

pub fn match_boards(before: Board, after: Board) -> Outcome {
  var wiring = Wiring.of(before, after)
  look_alikes = wiring.standardize()
  var draft = Draft(wiring)
  rounds.match_in_rounds(edit draft)
  draft.tidy()
  repair.improve(edit draft)
  draft.tidy()
  ties = repair.ties(edit draft)
  rivals = ties.flat_map(tie => tie.map(((a, b)) => copy [a, b][..]))
  found = outcome_of(draft, look_alikes + rivals, before, after)
  if ties.is_empty() { return found }

  repair.settle(edit draft, ties)
  draft.tidy()
  settled = matching_of(draft.wiring, draft.partners, before, after)
  if is_as_good(settled, found, before, after) {
    Outcome { ..found, matching: settled }
  } else {
    found
  }
}

// Each of `doubts` has nodes that could stand in for each other.
fn outcome_of(draft: Draft, doubts: [List<Size>], before: Board, after: Board) -> Outcome {
  wiring = draft.wiring
  matching = matching_of(wiring, draft.partners, before, after)
  var part_doubts = List<Group>(), net_doubts = List<Group>()
  for nodes in doubts {
    edit groups = if wiring.nodes[nodes[0]].is_part() { part_doubts } else { net_doubts }
    groups.push(group_of(wiring, nodes))
  }

  ambiguous_parts = Ambiguity.of(part_doubts, matching.parts)
  ambiguous_nets = Ambiguity.of(net_doubts, matching.nets)
  Outcome { matching, ambiguous_parts, ambiguous_nets }
}

// Settling ties mustn't change the notice's length, or the counterpart of a part that isn't
// ambiguous. An equal score nearly always means that it hasn't.
fn is_as_good(settled: Matching, found: Outcome, before: Board, after: Board) -> Bool {
  for a, partner in found.matching.parts.to_new {
    if not found.ambiguous_parts.has_old(a) and settled.parts.to_new[a] != partner { return false }
  }

  Changes.between(before, after, settled).line_count()
    == Changes.between(before, after, found.matching).line_count()
}

fn group_of(wiring: Wiring, nodes: [Size]) -> Group {
  var group = Group {}
  for node in nodes {
    edit side = if wiring.is_old(node) { group.before } else { group.after }
    side.push(wiring.nodes[node].position)
  }

  group
}

fn matching_of(wiring: Wiring, partners: Partners, before: Board, after: Board) -> Matching {
  var parts = Pairing(before.parts.size, after.parts.size)
  var nets = Pairing(before.nets.size, after.nets.size)
  for a in 0..wiring.first_new {
    b = partners[a] else continue
    edit pairs = if wiring.nodes[a].is_part() { parts } else { nets }
    pairs.add(wiring.nodes[a].position, wiring.nodes[b].position)
  }

  Matching { parts, nets }
}
