// Decides which parts and nets of the two boards correspond.
import ./ambiguity { Ambiguity, Group }
import ./board { Board }
import ./changes { Matching }
import ./draft { Draft }
import ./pairing { Pairing }
import ./repair
import ./rounds
import ./wiring { Partners, Wiring }

pub data Outcome { matching: Matching, ambiguous_parts: Ambiguity, ambiguous_nets: Ambiguity }

pub fn match_boards(before: Board, after: Board) -> Outcome {
  var draft = Draft(Wiring.of(before, after))
  rounds.match_in_rounds(edit draft)
  draft.drop_weak_pairs()
  repair.improve(edit draft)
  draft.drop_weak_pairs()
  rivals = repair.rivals(edit draft).map(((a, b)) => copy [a, b][..])

  wiring = draft.wiring
  matching = matching_of(wiring, draft.partners, before, after)
  var part_doubts = List<Group>(), net_doubts = List<Group>()
  for nodes in wiring.look_alikes() + rivals {
    edit doubts = if wiring.nodes[nodes[0]].is_part() { part_doubts } else { net_doubts }
    doubts.push(group_of(wiring, nodes))
  }

  ambiguous_parts = Ambiguity.of(part_doubts, matching.parts)
  ambiguous_nets = Ambiguity.of(net_doubts, matching.nets)
  Outcome { matching, ambiguous_parts, ambiguous_nets }
}

fn group_of(wiring: Wiring, nodes: [Size]) -> Group {
  var group = Group {}
  for node in nodes {
    edit side = if wiring.is_old(node) { group.before } else { group.after }
    side.push(wiring.nodes[node].position)
  }

  group
}

fn matching_of(wiring: Wiring, partners: Partners, before: Board, after: Board) -> Matching {
  var parts = Pairing(before.parts.size, after.parts.size)
  var nets = Pairing(before.nets.size, after.nets.size)
  for a in 0..wiring.first_new {
    b = partners[a] else continue
    edit pairs = if wiring.nodes[a].is_part() { parts } else { nets }
    pairs.add(wiring.nodes[a].position, wiring.nodes[b].position)
  }

  Matching { parts, nets }
}
