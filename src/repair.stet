// Improves a matching where it claims a change, by trying other partners nearby.
//
// One exchange often only pushes the trouble along, as when two like channels were matched the
// wrong way round. So, as in Kernighan and Lin's method, a chain of exchanges is followed even
// while it loses, and is then cut back to its best point.
import ./ambiguity { Group }
import ./draft { Draft, Exchange, kept_pin }
import ./region { Color, Pair }

// These bound the effort. They affect how short the notice is and which ties are found, but can't
// hide a change.
const max_chain = 24
const max_loss = 12 * kept_pin
const max_starts_per_node = 3
const max_branches = 64
const max_links_in_chain = 64

pub fn improve(edit draft: Draft) {
  var has_improved = true
  while has_improved {
    has_improved = false
    for start in starts(edit draft).promising {
      chain = follow(edit draft, start)
      best = chain.find_max_by(step => step.gain) else continue
      is_better = chain[best].gain > 0
      undo(edit draft, if is_better { chain[best + 1..] } else { chain[..] })
      if is_better { has_improved = true }
    }
  }
}

// Follows the same chains, to matchings with fewer fitting and field lines. The score only
// estimates the lines about wiring, so `accepts` decides whether one is kept.
pub fn save_detail_lines(edit draft: Draft, accepts: fn(edit Draft) -> Bool) {
  found = starts(edit draft)
  saving = found.even.filter(start => tried(edit draft, start).saving > 0)
  for start in saving + found.promising {
    for step in reverse follow(edit draft, start) {
      if step.saving > 0 and accepts(edit draft) { break }
      draft.undo(step.exchange)
    }
  }
}

// Exchanges that lead to another matching with the same score, and as many fitting and field lines,
// when they're made in order.
pub type Tie = List<Pair>

// Two parts may differ on their own board, and yet be equally good candidates for a part on the
// other.
pub fn ties(edit draft: Draft) -> List<Tie> {
  found = starts(edit draft)
  var all: List<Tie> = found.even.map(pair => copy [pair][..])
  if draft.wiring.has_details { all.retain(tie => tried(edit draft, tie[0]).saving == 0) }
  for start in found.promising {
    chain = follow(edit draft, start)
    if chain.find_last_where(step => step.is_even()) is some(last) {
      all.push(chain[..=last].map(step => (step.exchange.a, step.exchange.b)))
    }

    undo(edit draft, chain)
  }

  all
}

// Takes the other side of each tie where that's preferred. That can't change the score, or which
// parts are ambiguous.
pub fn settle(edit draft: Draft, all: [Tie]) {
  var has_improved = true
  while has_improved {
    has_improved = false
    for tie in all {
      var chain = List<Step>(), kept = 0, best = 0
      for (a, b) in tie {
        if draft.partners[a] == b or draft.is_held(a) or draft.is_held(b) { continue }
        step = take_step(edit draft, edit chain, a, b)
        if step.is_even() and step.lean > best { (kept, best) = (chain.size, step.lean) }
      }

      undo(edit draft, chain[kept..])
      if kept > 0 { has_improved = true }
    }
  }
}

// `gain`, `lean` and `saving` are for the whole chain so far.
data Step { exchange: Exchange, gain: Int, lean: Int, saving: Int }

fn Step.is_even(self) -> Bool { @gain == 0 and @saving == 0 }

fn take_step(edit draft: Draft, edit chain: List<Step>, a: Size, b: Size) -> Step {
  exchange = draft.exchange(a, b)
  gain = exchange.gain + (chain.last()?.gain else 0)
  lean = exchange.lean + (chain.last()?.lean else 0)
  saving = exchange.saving + (chain.last()?.saving else 0)
  step = Step { exchange, gain, lean, saving }
  chain.push(step)
  step
}

fn undo(edit draft: Draft, steps: [Step]) {
  for step in reverse steps { draft.undo(step.exchange) }
}

fn follow(edit draft: Draft, start: Pair) -> List<Step> {
  var chain = List<Step>(), options = Set.of([start]), moved = Set<Size>()
  while chain.size < max_chain and (chain.last()?.gain else 0) >= -max_loss {
    options.retain(((a, b)) => not moved.has(a) and not moved.has(b) and draft.partners[a] != b)
    (a, b) = options.keys().max_by(pair => promise_of(edit draft, pair)) else break
    exchange = take_step(edit draft, edit chain, a, b).exchange
    moved.extend([a, b])
    options.extend(branches(draft, a))
    if exchange.displaced_old is some(other) { options.extend(branches(draft, other)) }
  }

  chain
}

// Between exchanges that gain the same, one of two nodes with like neighbors leads further.
fn promise_of(edit draft: Draft, pair: Pair) -> (Int, Bool) {
  (tried(edit draft, pair).gain, draft.have_like_neighbors(pair.0, pair.1))
}

fn tried(edit draft: Draft, pair: Pair) -> Exchange {
  exchange = draft.exchange(pair.0, pair.1)
  draft.undo(exchange)
  exchange
}

// The pairs that might mend a broken link of this old node.
fn branches(draft: Draft, a: Size) -> List<Pair> {
  b = draft.partners[a] else return []
  before = loose_ends(draft, a).filter(node => not is_hub(draft, node))
  after = loose_ends(draft, b).filter(node => not is_hub(draft, node))
  if before.size * after.size > max_branches { return [] }
  before.flat_map(old_end => after.map(new_end => (old_end, new_end)))
}

// The far ends of a node's broken links, apart from those that have to keep their partners.
fn loose_ends(draft: Draft, node: Size) -> List<Size> {
  draft.broken_links(node).filter(end => not draft.is_held(end))
}

// A supply's net, or a controller, is costly to score, and one small part is no reason to give it
// another partner. It can still start a chain.
fn is_hub(draft: Draft, node: Size) -> Bool {
  draft.wiring.nodes[node].links.size > max_links_in_chain
}

// New partners for the nodes around each change. Only the best few for each node are worth a chain,
// but any exchange that leaves the score as it was is a tie.
data Starts { promising: List<Pair> = [], even: List<Pair> = [] }

fn starts(edit draft: Draft) -> Starts {
  is_unsettled = List.filled_by(draft.partners.size, node => draft.is_unsettled(node))
  only_net = List.filled_by(draft.wiring.first_new, node => smallest_net_if_intact(draft, node))
  var candidates = Map<Size, Set<Size>>()
  for node in 0..draft.wiring.first_new {
    partner = draft.partners[node] else continue
    after = suspects(draft, partner, is_unsettled)
    for a in suspects(draft, node, is_unsettled) {
      if only_net[a] is some(net) and net != node { continue }
      candidates.get_or_insert(a, Set()).extend(after.filter(b => draft.partners[a] != b))
    }
  }

  for group in rewired_by_kind(draft) {
    if group.before.size * group.after.size > max_branches { continue }
    for a in group.before {
      candidates.get_or_insert(a, Set()).extend(group.after.filter(b => draft.partners[a] != b))
    }
  }

  var found = Starts {}
  for a, others in candidates {
    ranked = others.map(b => (-tried(edit draft, (a, b)).gain, b)).sorted()
    for (_, b) in ranked.first_items(max_starts_per_node) { found.promising.push((a, b)) }
    for (loss, b) in ranked {
      if loss == 0 { found.even.push((a, b)) }
    }
  }

  found
}

// The parts of each kind that have a broken link. Two of them may trade places, along with their
// channels, even if they have no net in common.
fn rewired_by_kind(draft: Draft) -> List<Group> {
  var groups = Map<Color, Group>()
  for at, node in draft.wiring.nodes {
    if not node.is_part() or not draft.is_rewired(at) { continue }
    edit group = groups.get_or_insert(node.color, Group {})
    if draft.wiring.is_old(at) { group.before.push(at) } else { group.after.push(at) }
  }

  groups.values()
}

// A part suspects the nets that its moved pins are on, and a net suspects any changed part on it.
fn suspects(draft: Draft, node: Size, is_unsettled: [Bool]) -> List<Size> {
  if draft.wiring.nodes[node].is_part() { return loose_ends(draft, node) }
  draft.wiring.nodes[node].links.map(link => link.to).filter(part => is_unsettled[part])
}

// A part with no moved pin can only be rivaled by one on the same nets, so one of them is enough to
// search. Otherwise a board-wide substitution would have every part on GND try every other.
fn smallest_net_if_intact(draft: Draft, node: Size) -> Size? {
  if not draft.wiring.nodes[node].is_part() or draft.is_rewired(node) { return none }

  nets = draft.wiring.nodes[node].links.map(link => link.to)
  nets.min_by(net => draft.wiring.nodes[net].links.size)
}
