// A matching that's being worked on, and a score for how well it explains the new board.
import ./region { Color, Pair, mix }
import ./wiring { Link, Partners, Wiring, either_end }

pub type Draft {
  pub readonly wiring: Wiring,
  pub readonly partners: Partners,
  held: Set<Size>,  // the nets that have to keep their partners
  quantities: Map<Color, Quantity>,
  neighbors: List<Color>,  // for each node, a hash of its neighbors' kinds and the pins to them
}

// How many nodes with one color each board has.
data Quantity { before: Int = 0, after: Int = 0 }

pub fn Draft.new(take wiring: Wiring) -> Draft {
  var quantities = Map<Color, Quantity>()
  for at, node in wiring.nodes {
    edit quantity = quantities.get_or_insert(node.color, Quantity {})
    if wiring.is_old(at) { quantity.before += 1 } else { quantity.after += 1 }
  }

  neighbors = wiring.nodes.map(node => {
    var color: Color = 0
    for link in node.links {
      color = color +% mix(link.color, wiring.nodes[link.to].family)
    }

    color
  })

  Draft { partners: wiring.no_partners(), wiring, held: Set(), quantities, neighbors }
}

pub fn Draft.have_like_neighbors(self, a: Size, b: Size) -> Bool { @neighbors[a] == @neighbors[b] }

fn Draft.quantity(self, node: Size) -> Quantity { @quantities[@wiring.nodes[node].color] }

pub fn Draft.is_free(self, node: Size) -> Bool { @partners[node] is none }

pub fn Draft.pair(edit self, a: Size, b: Size) {
  require @is_free(a) and @is_free(b)

  @partners[a] = b
  @partners[b] = a
}

pub fn Draft.unpair(edit self, node: Size) {
  if @partners[node].take() is some(partner) { @partners[partner] = none }
}

// Pairs two nets for the rest of the search, even if they have no pin in common.
pub fn Draft.hold(edit self, a: Size, b: Size) {
  if @partners[a] != b { _ = @exchange(a, b) }
  @held.extend([a, b])
}

pub fn Draft.is_held(self, node: Size) -> Bool { @held.has(node) }

pub fn Draft.holds_any(self) -> Bool { not @held.is_empty() }

pub fn Draft.released(self) -> Draft { Draft { ..self, held: Set() } }

// The partners of just the nets that are held.
pub fn Draft.held_partners(self) -> Partners {
  List.filled_by(@partners.size, node => if @is_held(node) { @partners[node] } else { none })
}

pub fn Draft.paired_part_count(self) -> Int {
  var count = 0
  for at, node in @wiring.nodes[..@wiring.first_new] {
    if node.is_part() and not @is_free(at) { count += 1 }
  }

  count
}

pub fn Draft.restore(edit self, take partners: Partners) { @partners = partners }

// Some nodes of one board trade partners. In each pair, the first gets the one that the second had.
pub fn Draft.hand_over(edit self, pairs: [Pair]) {
  handed = pairs.map(((node, place)) => (node, @partners[place]))
  for (node, _) in handed { @unpair(node) }
  for (node, partner) in handed {
    if partner is some(other) { @pair(node, other) }
  }
}

// How many fitting and field lines a node would get if it had the partner of the one at `place`.
pub fn Draft.detail_lines_at(self, node: Size, place: Size) -> Int {
  partner = @partners[place] else return 0
  var lines = 0
  for at, detail in @wiring.nodes[node].details {
    if detail != @wiring.nodes[partner].details[at] { lines += 1 }
  }

  lines
}

pub fn Draft.detail_lines(self, node: Size) -> Int { @detail_lines_at(node, node) }

pub fn Draft.all_detail_lines(self) -> Int {
  var lines = 0
  for node in 0..@wiring.first_new { lines += @detail_lines(node) }
  lines
}

// The weights rank the accounts of a part with two pins: unchanged (200), reversed (158),
// substituted (140), one pin moved (120), substituted and reversed (98), both pins moved (40),
// removed (0), and substituted with a pin moved (-20). A pin is worth the same on a substitute as
// on any other part, or the search would rather blame the substitute's neighbors for its changes.
const same_kind = 40
pub const kept_pin = 80
const substitute = -20

// At 60, four pins that trade places would tie with one that moves, though they take four lines.
const net_on_another_pin = 59

// If the parts list shows no sign of a substitution, one moved pin is the likelier account.
const unlikely_substitute = -60

// Between two substitutes, one that keeps the value or the footprint is the likelier. If that's the
// value, it counts for more with its symbol.
const unrelated_substitute = -10
const value_without_symbol = -5

// Each pin that a substitute has more or fewer takes a line of the notice. If that were free, the
// search would cross two channels to pass a resistor off as a transistor.
const unequal_pin = -30

// How many pins have kept their nets, and how many more of the nets are there on other pins.
data Overlap { kept: Int = 0, shifted: Int = 0 }

fn Overlap.score(self) -> Int { kept_pin * @kept + net_on_another_pin * @shifted }

// Whether a part of another kind has enough in common to be a substitute. Most parts share the
// supply's nets, so nets on other pins only count if nearly all are there.
fn Overlap.suits_a_substitute(self, pin_count: Int) -> Bool {
  2 * @kept > pin_count or 4 * (@kept + @shifted) > 3 * pin_count
}

// What a node's pairing adds to the score, with all of its links.
pub fn Draft.score(self, node: Size) -> Int {
  partner = @partners[node] else return 0
  if @wiring.nodes[node].is_part() {
    return @kind_score(node, partner) + @pins_score(node, @overlap(node))
  }

  @wiring.nodes[node].links.sum(link => @link_score(link.to, @link_overlap(partner, link)))
}

// What one link adds to its part's score. A substitute may depend on it for all of that.
fn Draft.link_score(self, part: Size, share: Overlap) -> Int {
  if share == Overlap {} or not @is_substituted(part) { return share.score() }
  whole = @overlap(part)
  rest = Overlap { kept: whole.kept - share.kept, shifted: whole.shifted - share.shifted }
  @pins_score(part, whole) - @pins_score(part, rest)
}

fn Draft.pins_score(self, part: Size, overlap: Overlap) -> Int {
  if not @is_substituted(part) { return overlap.score() }
  partner = @partners[part] else panic("a substitute has a partner")
  pin_count = max(@wiring.nodes[part].pin_count, @wiring.nodes[partner].pin_count)
  if overlap.suits_a_substitute(pin_count) { overlap.score() } else { 0 }
}

fn Draft.overlap(self, node: Size) -> Overlap {
  var total = Overlap {}
  partner = @partners[node] else return total
  for link in @wiring.nodes[node].links {
    share = @link_overlap(partner, link)
    total.kept += share.kept
    total.shifted += share.shifted
  }

  total
}

fn Draft.link_overlap(self, partner: Size, link: Link) -> Overlap {
  other = @counterpart(partner, link) else return Overlap {}
  kept = kept_pins(link, other)
  Overlap { kept, shifted: min(link.pins.size, other.pins.size) - kept }
}

// The link of a node's partner that corresponds to one of the node's own.
fn Draft.counterpart(self, partner: Size, link: Link) -> read Link? {
  @wiring.link(partner, try @partners[link.to])
}

fn Draft.kind_score(self, part: Size, partner: Size) -> Int {
  if not @is_substituted(part) { return same_kind }
  kind = @wiring.nodes[part].kind else panic("only a part is substituted")
  other = @wiring.nodes[partner].kind else panic("a part's partner is a part")
  (dropped, used) = (@quantity(min(part, partner)), @quantity(max(part, partner)))
  shows_in_list = dropped.after < dropped.before or used.after > used.before
  var total = if shows_in_list { substitute } else { unlikely_substitute }
  if kind.value != other.value and kind.footprint != other.footprint {
    total += unrelated_substitute
  } else if kind.symbol != other.symbol and kind.footprint != other.footprint {
    total += value_without_symbol
  }

  total + unequal_pin * (@wiring.nodes[part].pin_count - @wiring.nodes[partner].pin_count).abs()
}

// Whether this is a substitute with a net on another pin, and most of its pins not yet in place.
pub fn Draft.has_new_pinout(self, node: Size) -> Bool {
  if not @is_substituted(node) { return false }
  overlap = @overlap(node)
  overlap.shifted > 0 and 2 * overlap.kept <= @wiring.nodes[node].pin_count
}

fn Draft.is_substituted(self, node: Size) -> Bool {
  @partners[node] is some(partner) and @wiring.nodes[node].color != @wiring.nodes[partner].color
}

// A plain part's end can stand for pin 1 or 2 of another part, but for no other.
fn kept_pins(link: Link, other: Link) -> Int {
  if link.color == other.color { return link.pins.size }
  if link.pins.has(either_end) or other.pins.has(either_end) {
    return min(end_count(link), end_count(other))
  }

  link.pins.count(pin => other.pins.has(pin))
}

fn end_count(link: Link) -> Int {
  link.pins.count(pin => pin == either_end or pin == "1" or pin == "2")
}

// The far ends of a node's links whose pins aren't all there on the other board.
pub fn Draft.broken_links(self, node: Size) -> List<Size> {
  @wiring.nodes[node].links.filter_map(link => {
    is_whole = @partners[node] is some(partner)
      and @counterpart(partner, link) is some(other)
      and kept_pins(link, other) == link.pins.size
    if is_whole { none } else { link.to }
  })
}

// A pin that was disconnected leaves a broken link on one board only, so this looks at both.
pub fn Draft.is_rewired(self, node: Size) -> Bool {
  not @broken_links(node).is_empty()
    or (@partners[node] is some(partner) and not @broken_links(partner).is_empty())
}

pub fn Draft.is_unsettled(self, node: Size) -> Bool { @is_substituted(node) or @is_rewired(node) }

// `gain` is the change in the score, and `lean` in the preference. `saving` is how many fewer
// fitting and field lines there are.
pub data Exchange {
  a: Size,
  b: Size,
  displaced_old: Size?,
  displaced_new: Size?,
  gain: Int,
  lean: Int,
  saving: Int,
}

// Pairs an old node with a new one. Their former partners are paired too, unless that would lose.
pub fn Draft.exchange(edit self, a: Size, b: Size) -> Exchange {
  require @partners[a] != b

  (displaced_old, displaced_new) = (@partners[b], @partners[a])
  var gain = -@score(a)
  var lean = -@preference(a) - @preference(b)
  var saving = @detail_lines(a) + @detail_lines(b)
  @unpair(a)
  gain -= @score(b)
  @unpair(b)
  @pair(a, b)
  gain += @score(a)
  lean += @preference(a)
  saving -= @detail_lines(a)
  if displaced_old is some(c) and displaced_new is some(d) {
    @pair(c, d)
    score = @score(c)
    if score < 0 { @unpair(c) } else { gain += score }
    lean += @preference(c)
    saving -= @detail_lines(c)
  }

  Exchange { a, b, displaced_old, displaced_new, gain, lean, saving }
}

pub fn Draft.undo(edit self, exchange: Exchange) {
  @unpair(exchange.a)
  if exchange.displaced_old is some(c) {
    @unpair(c)
    @pair(c, exchange.b)
  }

  if exchange.displaced_new is some(d) { @pair(exchange.a, d) }
}

// One name outweighs the reversals on any net.
const same_name = 1_000_000

// What a node's pairing counts for between two matchings with the same score. Nets' names decide
// first. Failing that, a part with two ends was reversed sooner than a larger one had pins swapped.
fn Draft.preference(self, node: Size) -> Int {
  partner = @partners[node] else return 0
  name = @wiring.nodes[node].net_name
  reversed_ends = @wiring.nodes[node].links.sum(link => {
    other = @counterpart(partner, link) else return 0
    if link.is_end and other.is_end { @link_overlap(partner, link).shifted } else { 0 }
  })

  reversed_ends
    + if name is not none and name == @wiring.nodes[partner].net_name { same_name } else { 0 }
}

// Undoes the pairs that there's too little evidence for, and makes those that need none.
pub fn Draft.tidy(edit self) {
  @drop_weak_pairs()
  @pair_only_ones()
}

// Parts come before nets in the Wiring, so a net is judged by the parts that are still paired.
fn Draft.drop_weak_pairs(edit self) {
  for a in 0..@wiring.first_new {
    b = @partners[a] else continue
    if @is_held(a) { continue }
    if @score(a) <= 0 or (@are_strangers(a, b) and not @is_only_one(a)) { @unpair(a) }
  }
}

fn Draft.pair_only_ones(edit self) {
  var waiting = Map<Color, Size>()
  for node in 0..@partners.size {
    if not @is_free(node) or not @is_only_one(node) { continue }
    color = @wiring.nodes[node].color
    if waiting.get(color) is some(a) { @pair(a, node) } else { waiting[color] = node }
  }
}

// Whether each board has just one part of this kind.
pub fn Draft.is_only_one(self, node: Size) -> Bool {
  @wiring.nodes[node].is_part() and @quantity(node) == Quantity { before: 1, after: 1 }
}

// Whether two parts of one kind are wired, but have no net in common.
fn Draft.are_strangers(self, a: Size, b: Size) -> Bool {
  is_wired = not (@wiring.nodes[a].links.is_empty() and @wiring.nodes[b].links.is_empty())
  is_wired and @overlap(a) == Overlap {}
}
