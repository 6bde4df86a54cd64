// Matches two boards in rounds. Each pair that's made becomes a landmark, which helps to tell its
// neighbors apart in the next round, and keeps a change on one side of it from blurring the other.
import ./draft { Draft }
import ./identical
import ./outline
import ./region { Color, Pair, Region, mix }
import ./wiring { Version, landmark }

// A round first pairs the pieces that haven't changed. If the boards differ only in their names,
// that's everything, and no guess is ever made.
pub fn match_in_rounds(edit draft: Draft) {
  loop {
    before = draft.wiring.unpaired(draft.partners, :before, node => node.family, link => link.color)
    after = draft.wiring.unpaired(draft.partners, :after, node => node.family, link => link.color)
    old_islands = before.islands()
    new_islands = after.islands()
    var pairs = identical.pair_islands(old_islands, new_islands)
    if pairs.is_empty() { pairs = alike_but_for_pinouts(draft) }
    if pairs.is_empty() {
      clues = shared_clues(draft, before, after)
      pairs = best_supported(clues)
      if pairs.is_empty() {
        guessed = guesses(clues, old_islands + new_islands)
        pairs = outline.next_pairs(draft.wiring, draft.partners, guessed)
      }
    }

    if pairs.is_empty() { return }
    for (a, b) in pairs {
      if draft.is_free(a) and draft.is_free(b) { draft.pair(a, b) }
    }
  }
}

// If a substitute has another pinout, which of its pins a piece is on says nothing about the piece.
fn alike_but_for_pinouts(draft: Draft) -> List<Pair> {
  is_repinned = List.filled_by(draft.partners.size, node => draft.has_new_pinout(node))
  if not is_repinned.has(true) { return [] }
  islands = Version.all.map(version => {
    free = draft.wiring.unpaired(
      draft.partners,
      version,
      node => node.family,
      link => if is_repinned[link.to] { 0 } else { link.color },
    )

    free.islands()
  })

  identical.pair_islands(islands[0], islands[1])
}

// Something that an old node and a new one can have in common.
table Likeness      | weight: Int {
  surroundings      | 6  // its kind, and all that's within some distance of it
  place             | 5  // all of its landmarks, whatever its kind and its pins
  kind_and_landmark | 4  // on any pin, so that it finds a reversed diode
  kind_and_neighbor | 3
  kind              | 2
  neighbor          | 1
}

// How many rounds of refinement the clues look through.
const max_distance = 4

// The nodes that have one thing in common.
data Clue { weight: Int, before: List<Size> = [], after: List<Size> = [] }

fn shared_clues(draft: Draft, before: Region, after: Region) -> List<Clue> {
  var clues = Map<(Likeness, Color), Clue>()
  each_clue(draft, copy before, (node, likeness, distance, color) => {
    clue = Clue { weight: likeness.weight + distance }
    note(edit clues.get_or_insert((likeness, color), clue).before, node)
  })

  each_clue(draft, copy after, (node, likeness, _, color) => {
    if edit clues.get((likeness, color)) is some(clue) { note(edit clue.after, node) }
  })

  clues.filter_map((_, clue) => if clue.after.is_empty() { none } else { clue })
}

// A node's clues come together, so a repeat would be the last entry.
fn note(edit holders: List<Size>, node: Size) {
  if holders.last() != node { holders.push(node) }
}

fn each_clue(draft: Draft, take free: Region, found: fn(Size, Likeness, Int, Color)) {
  for id in free.ids {
    node = draft.wiring.nodes[id]
    var place: Color = 0
    for link in node.links {
      mark = landmark(draft.partners, link.to) else continue
      place = place +% mix(0, mark)
      found(id, :kind_and_landmark, 0, mix(node.family, mark))
      found(id, :kind_and_neighbor, 0, mix(node.family, mix(link.color, mark)))
      found(id, :neighbor, 0, mix(link.color, mark))
    }

    if place != 0 { found(id, :place, 0, place) }
    if node.is_part() { found(id, :kind, 0, node.family) }
  }

  for distance in 0..=max_distance {
    for at, id in free.ids {
      node = draft.wiring.nodes[id]
      if node.is_part() or distance > 0 { found(id, :surroundings, distance, free.colors[at]) }
      for edge in free.edges[at] {
        neighbor = mix(edge.color, free.colors[edge.to])
        found(id, :kind_and_neighbor, 0, mix(node.family, neighbor))
        found(id, :neighbor, 0, neighbor)
      }
    }

    free.refine_once()
  }
}

// A clue that fits just one node on each board is a vote for that pair. The best pairs come first,
// and those with less than half of the top vote wait for a later round.
fn best_supported(clues: [Clue]) -> List<Pair> {
  var votes = Map<Pair, Int>()
  for clue in clues {
    if (clue.before, clue.after) is ([a], [b]) { votes.get_or_insert((a, b), 0) += clue.weight }
  }

  top = votes.values().max() else return []
  votes.keys().filter(pair => 2 * votes[pair] >= top).sorted_by(pair => -votes[pair])
}

// When every clue fits several nodes, this pairs some that share one of the strongest. One guess
// may settle the rest of its island, so no island gets two.
fn guesses(clues: [Clue], islands: [Region]) -> List<Pair> {
  var island_of = Map<Size, Size>()
  for at, island in islands {
    for id in island.ids { island_of[id] = at }
  }

  top = clues.map(clue => clue.weight).max() else return []
  strongest = clues.filter(clue => clue.weight == top)
  var pairs = List<Pair>(), used = Set<Size>()
  for clue in strongest.sorted_by(clue => clue.before.size + clue.after.size) {
    for at in 0..min(clue.before.size, clue.after.size) {
      (a, b) = (clue.before[at], clue.after[at])
      if used.has(island_of[a]) or used.has(island_of[b]) { continue }
      used.extend([island_of[a], island_of[b]])
      pairs.push((a, b))
    }
  }

  pairs
}
