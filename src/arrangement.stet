// The search sees only kinds and wiring, so it pairs look-alikes without regard to their details:
// whether they're fitted, and their named fields. Look-alikes can trade partners without changing
// the lines about wiring. This has them do so, for the fewest lines about details.
import ./assignment { as_cheap, cheapest, impossible }
import ./draft { Draft }
import ./greedy { pair_greedily }
import ./identical { pair_exactly }
import ./region { Color, Pair, Region, mix, refined, singled_out }
import ./resemblance
import ./symmetry { shape_of }
import ./wiring { Version }

// A way to lay some nodes of a board over places on the same board that are wired alike. In each
// pair, the first node takes over the partner of the second. `lines` are about details.
// `doubts` has pairs from other ways that are as short.
data Arrangement { pairs: List<Pair> = [], lines: Int = 0, doubts: List<Pair> = [] }

fn Arrangement.of(draft: Draft, take pairs: List<Pair>) -> Arrangement {
  Arrangement { lines: pairs.sum(((node, place)) => draft.detail_lines_at(node, place)), pairs }
}

fn Arrangement.add(edit self, other: Arrangement) {
  @pairs.extend(other.pairs)
  @lines += other.lines
  @doubts.extend(other.doubts)
}

// How to look for an arrangement that leaves no line. The exact search misses nothing, so it finds
// one if the details are only renumbered. It's too slow to repeat for each of several trials.
type Search = exact | greedy

// `node_count` is about how many nodes may be laid out on trial, for each matrix or ring. This can
// only affect how short the notice is, and which ties are found.
data Effort { search: Search, node_count: Int }

const full_effort = Effort { search: :exact, node_count: 8192 }

// What each of this many trials gets.
fn Effort.shared_by(self, trial_count: Int) -> Effort {
  search: Search = if trial_count == 1 { @search } else { :greedy }
  Effort { search, node_count: @node_count / trial_count }
}

// With `takes_equal`, an arrangement that's only as short is taken too. If none is taken, this
// returns the nodes that could trade partners at no cost.
pub fn rearrange(edit draft: Draft, version: Version, takes_equal: Bool = false) -> List<Pair> {
  var board =
    draft.wiring.unpaired(draft.held_partners(), version, node => node.color, link => link.color)
  board.refine()
  var doubts = List<Pair>()
  for _, islands in Split.of(board).islands {
    nodes = islands.flat_map(island => island.ids)
    lines = nodes.sum(node => draft.detail_lines(node))
    if lines == 0 and not nodes.any(node => draft.is_free(node)) { continue }
    best =
      assign(draft, islands, islands, full_effort) else panic("islands can be laid over themselves")
    if best.lines < lines or (takes_equal and lines > 0 and best.lines == lines) {
      draft.hand_over(best.pairs)
    } else if best.lines == lines {
      doubts += best.pairs + best.doubts
    }
  }

  doubts
}

// The nodes that refinement has told from all others, in the order of their colors, and the islands
// that are left without them, by fingerprint.
data Split { settled: List<Size>, islands: Map<Color, List<Region>> }

fn Split.of(piece: Region) -> Split {
  settled = piece.classes().filter_map((_, class) => if class is [only] { only } else { none })
  Split {
    settled: settled.sorted_by(node => piece.colors[node]).map(node => piece.ids[node]),
    islands: piece.islands(settled).group_by(island => island.fingerprint()),
  }
}

// The region, with each node's details mixed into its color.
fn as_given(draft: Draft, take piece: Region) -> Region {
  for at, id in piece.ids {
    piece.colors[at] = draft.wiring.nodes[id].with_details(piece.colors[at])
  }

  piece
}

// The same, with the details of each node's partner. A part that has none then matches no part.
fn as_wanted(draft: Draft, take piece: Region) -> Region {
  for at, id in piece.ids {
    partner = draft.partners[id] else continue
    piece.colors[at] = draft.wiring.nodes[partner].with_details(piece.colors[at])
  }

  piece
}

// Lays one connected region over another, or returns none if they're wired differently.
fn arrange(draft: Draft, take nodes: Region, take places: Region, effort: Effort) -> Arrangement? {
  (given, wanted) = (as_given(draft, copy nodes), as_wanted(draft, copy places))
  perfect = match effort.search {
    :exact => pair_exactly(given, wanted)
    :greedy => pair_greedily(refined(given), refined(wanted))
  }

  if perfect is some(pairs) { return Arrangement.of(draft, pairs) }

  nodes.refine()
  places.refine()
  if nodes.fingerprint() != places.fingerprint() { return none }
  (from, to) = (Split.of(nodes), Split.of(places))
  if from.settled.is_empty() { return by_trial(draft, nodes, places, effort) }

  pairs = List.filled_by(from.settled.size, at => (from.settled[at], to.settled[at]))
  var whole = Arrangement.of(draft, pairs)
  for fingerprint, islands in from.islands {
    whole.add(try assign(draft, islands, try to.islands.get(fingerprint), effort))
  }

  whole
}

// In a matrix or a ring, every node has a twin. So one is tried at each place that it could take,
// the likeliest first, for as long as the effort lasts.
fn by_trial(draft: Draft, nodes: Region, places: Region, effort: Effort) -> Arrangement? {
  class = nodes.classes().values().min_by(class => class.size) else panic("a region has a node")
  (node, candidates) = resemblance.clearest(
    as_given(draft, copy nodes),
    class,
    as_wanted(draft, copy places),
    try places.classes().get(nodes.colors[class[0]]),
  )

  count = (effort.node_count / nodes.ids.size).clamp(1, candidates.size)
  var found = List<Arrangement>()
  for place in candidates {
    if found.size == count { break }
    (marked, target) = (singled_out(copy nodes, node), singled_out(copy places, place))
    if arrange(draft, marked, target, effort.shared_by(count)) is some(way) { found.push(way) }
  }

  var best = found.remove(try found.find_min_by(way => way.lines))
  for way in found {
    if way.lines == best.lines { best.doubts += way.pairs + way.doubts }
  }

  best
}

// An island and a place for one, with the signatures of what the first has and the second wants.
data Seat { island: Size, place: Size, given: Color, wanted: Color }

// Seats each island at a place that wants exactly what it has, which never makes for more lines,
// and the rest in their order.
fn first_seating(draft: Draft, islands: [Region], places: [Region]) -> List<Seat> {
  given = islands.map(island => shape_of(as_given(draft, copy island)).signature)
  wanted = places.map(place => shape_of(as_wanted(draft, copy place)).signature)
  var waiting = Map<Color, List<Size>>()
  for place, signature in reverse wanted { waiting.get_or_insert(signature, []).push(place) }

  exact = given.map(signature => waiting.get_or_insert(signature, []).pop())
  var spare = waiting.values().flat_map(rest => rest).sorted().reversed()
  List.filled_by(islands.size, island => {
    place = exact[island] else spare.pop() else panic("there are as many places as islands")
    Seat { island, place, given: given[island], wanted: wanted[place] }
  })
}

// Gives each island a place, for the fewest lines in all.
fn assign(draft: Draft, islands: [Region], places: [Region], effort: Effort) -> Arrangement? {
  if islands.size != places.size { return none }
  if (islands, places) is ([island], [place]) {
    return arrange(draft, copy island, copy place, effort)
  }

  // Islands that have the same are look-alikes anyway, so one of them is enough to look for ties.
  var whole = Arrangement {}, seats = List<Seat>(), exact = Set<Color>()
  for seat in first_seating(draft, islands, places) {
    if seat.given != seat.wanted or not exact.has(seat.given) {
      if seat.given == seat.wanted { exact.add(seat.given) }
      seats.push(seat)
    } else {
      whole.add(try arrange(draft, copy islands[seat.island], copy places[seat.place], effort))
    }
  }

  costs = costs_of(draft, seats, islands, places, effort)
  columns = cheapest(costs)
  for from, to in columns {
    whole.add(
      try arrange(draft, copy islands[seats[from].island], copy places[seats[to].place], effort)
    )
  }

  for (from, to) in as_cheap(costs, columns) {
    other =
      try arrange(draft, copy islands[seats[from].island], copy places[seats[to].place], effort)
    whole.doubts += other.pairs + other.doubts
  }

  whole
}

// The lines that each seat's island would take at each seat's place. One exact fit is never tried
// in the place of another.
fn costs_of(
  draft: Draft,
  seats: [Seat],
  islands: [Region],
  places: [Region],
  effort: Effort,
) -> List<List<Int>> {
  var known = Map<(Color, Color), Int>()
  seats.map(from => seats.map(to => {
    if from.given == to.wanted { return 0 }
    if from.given == from.wanted and to.given == to.wanted { return impossible }
    known.get_or_insert_by((from.given, to.wanted), () => {
      arrange(draft, copy islands[from.island], copy places[to.place], effort)?.lines
        else impossible
    })
  }))
}
