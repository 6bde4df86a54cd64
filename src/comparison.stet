// Turns a draft, which pairs the nodes of the Wiring, into an outcome in terms of the two boards.
import ./ambiguity { Ambiguity, Group }
import ./board { Board }
import ./changes { Changes, Length, Matching }
import ./details
import ./draft { Draft }
import ./pairing { Pairing }
import ./repair
import ./wiring { Wiring }

pub data Outcome { matching: Matching, ambiguous_parts: Ambiguity, ambiguous_nets: Ambiguity }

pub fn Outcome.with_doubts_of(self, other: Outcome) -> Outcome {
  parts = @ambiguous_parts.groups + other.ambiguous_parts.groups
  nets = @ambiguous_nets.groups + other.ambiguous_nets.groups
  Outcome {
    matching: @matching,
    ambiguous_parts: Ambiguity.of(parts, @matching.parts),
    ambiguous_nets: Ambiguity.of(nets, @matching.nets),
  }
}

// What all drafts have in common. Each group of `look_alikes` has nodes of one board that can't be
// told apart.
pub data Comparison { before: read Board, after: read Board, look_alikes: List<List<Size>> }

pub fn Comparison.matching(self, draft: Draft) -> Matching {
  wiring = draft.wiring
  var parts = Pairing(@before.parts.size, @after.parts.size)
  var nets = Pairing(@before.nets.size, @after.nets.size)
  for a in 0..wiring.first_new {
    b = draft.partners[a] else continue
    edit pairs = if wiring.nodes[a].is_part() { parts } else { nets }
    pairs.add(wiring.nodes[a].position, wiring.nodes[b].position)
  }

  Matching { parts, nets }
}

pub fn Comparison.wiring_lines(self, draft: Draft) -> Int {
  Changes.between(@before, @after, @matching(draft)).wiring_lines()
}

pub fn Comparison.length(self, matching: Matching) -> Length {
  Changes.between(@before, @after, matching).length()
}

// Settles what the wiring leaves open, first by details and then by names.
pub fn Comparison.finish(self, take draft: Draft) -> Outcome {
  doubts = details.shorten(edit draft, other => @wiring_lines(other))
  var ties = repair.ties(edit draft)

  // Labels choose an account, but leave the parts as hard to tell apart as they were.
  if draft.holds_any() {
    var released = draft.released()
    ties += repair.ties(edit released)
  }

  rivals = (doubts + ties.flat_map(tie => tie)).map(((a, b)) => copy [a, b][..])
  unsettled = @outcome(draft, @look_alikes + rivals)
  if ties.is_empty() { return unsettled }

  repair.settle(edit draft, ties)
  draft.tidy()
  settled = @matching(draft)
  if @is_as_good(settled, unsettled) {
    Outcome { ..unsettled, matching: settled }
  } else {
    unsettled
  }
}

// Each of `doubts` has nodes that could stand in for each other.
fn Comparison.outcome(self, draft: Draft, doubts: [List<Size>]) -> Outcome {
  wiring = draft.wiring
  matching = @matching(draft)
  var part_doubts = List<Group>(), net_doubts = List<Group>()
  for nodes in doubts {
    edit groups = if wiring.nodes[nodes[0]].is_part() { part_doubts } else { net_doubts }
    groups.push(group_of(wiring, nodes))
  }

  ambiguous_parts = Ambiguity.of(part_doubts, matching.parts)
  ambiguous_nets = Ambiguity.of(net_doubts, matching.nets)
  Outcome { matching, ambiguous_parts, ambiguous_nets }
}

fn group_of(wiring: Wiring, nodes: [Size]) -> Group {
  var group = Group {}
  for node in nodes {
    edit side = if wiring.is_old(node) { group.before } else { group.after }
    side.push(wiring.nodes[node].position)
  }

  group
}

// Settling ties mustn't change the notice's length, or the counterpart of a part that isn't
// ambiguous. An equal score nearly always means that it hasn't.
fn Comparison.is_as_good(self, settled: Matching, unsettled: Outcome) -> Bool {
  for a, partner in unsettled.matching.parts.to_new {
    if not unsettled.ambiguous_parts.has_old(a) and settled.parts.to_new[a] != partner {
      return false
    }
  }

  @length(settled) == @length(unsettled.matching)
}
