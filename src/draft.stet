// A matching that's being worked on, and a score for how well it explains the new board.
import ./wiring { Link, Partners, Wiring, either_end }

pub type Draft { pub readonly wiring: Wiring, pub readonly partners: Partners }

pub fn Draft.new(take wiring: Wiring) -> Draft { Draft { partners: wiring.no_partners(), wiring } }

pub fn Draft.is_free(self, node: Size) -> Bool { @partners[node] is none }

pub fn Draft.pair(edit self, a: Size, b: Size) {
  require @is_free(a) and @is_free(b)

  @partners[a] = b
  @partners[b] = a
}

pub fn Draft.unpair(edit self, node: Size) {
  if @partners[node].take() is some(partner) { @partners[partner] = none }
}

// The weights rank the accounts of a part with two pins: unchanged (20), reversed (16), substituted
// (14), one pin moved (12), both moved (4), removed (0), and substituted with a pin moved (-2). In
// general, a substitute scores above 0 only if more than half of the pins keep their nets.
const same_kind = 4
const kept_pin = 8
const net_on_another_pin = 6
const substitute = -2

// What a node's pairing adds to the score, with all of its links.
pub fn Draft.score(self, node: Size) -> Int {
  partner = @partners[node] else return 0
  var total = @kind_score(node, partner)
  for link in @wiring.nodes[node].links {
    end = @partners[link.to] else continue
    other = @wiring.link(partner, end) else continue
    kept = kept_pins(link, other)
    total += if @is_substituted(node) or @is_substituted(link.to) {
      2 * kept_pin * kept
    } else {
      kept_pin * kept + net_on_another_pin * (min(link.pins.size, other.pins.size) - kept)
    }
  }

  total
}

fn Draft.kind_score(self, node: Size, partner: Size) -> Int {
  if not @wiring.nodes[node].is_part() { return 0 }
  if not @is_substituted(node) { return same_kind }
  substitute - kept_pin * max(@wiring.nodes[node].pin_count(), @wiring.nodes[partner].pin_count())
}

fn Draft.is_substituted(self, node: Size) -> Bool {
  @partners[node] is some(partner) and @wiring.nodes[node].label != @wiring.nodes[partner].label
}

fn kept_pins(link: Link, other: Link) -> Int {
  if link.label == other.label or link.pins.has(either_end) or other.pins.has(either_end) {
    return min(link.pins.size, other.pins.size)
  }

  link.pins.count(pin => other.pins.has(pin))
}

// Undoes the pairs that there's too little evidence for. Parts come before nets in the Wiring, so a
// net is judged by the parts that are still paired.
pub fn Draft.drop_weak_pairs(edit self) {
  var kind_counts = Map<u64, Int>()
  for node in @wiring.nodes { kind_counts.increment(node.label) }
  for a in 0..@wiring.first_new {
    b = @partners[a] else continue
    is_only_one = kind_counts[@wiring.nodes[a].label] == 2
    if @score(a) <= 0 or (@are_strangers(a, b) and not is_only_one) { @unpair(a) }
  }
}

// Whether two parts of one kind are wired, but have no net in common.
fn Draft.are_strangers(self, a: Size, b: Size) -> Bool {
  is_wired = not (@wiring.nodes[a].links.is_empty() and @wiring.nodes[b].links.is_empty())
  is_wired and @score(a) == @kind_score(a, b)
}
