// A quick search for the pairs that show two regions to be copies.
//
// Refinement alone isn't enough for this: a ring of six resistors and two rings of three look the
// same after any number of rounds, and pairing look-alikes freely would make up a wiring change. So
// where rounds stop helping, the search pairs one node, and refines again. If that leads nowhere,
// it doesn't go back on its choices, which could mean trying every order of a matrix's rows.
import ./region { Color, Pair, Region, look_the_same, refined, singled_out }

// Pairs every node of two connected regions that have been refined. It may miss that they're
// copies.
pub fn pair_greedily(before: Region, after: Region) -> List<Pair>? {
  if not look_the_same(before, after) { return none }

  old_classes = before.classes()
  new_classes = after.classes()
  var pairs = List<Pair>(), old_settled = List<Size>(), new_settled = List<Size>()
  for color, class in old_classes {
    [a] = class else continue
    [b] = try new_classes.get(color) else return none
    pairs.push((before.ids[a], after.ids[b]))
    old_settled.push(a)
    new_settled.push(b)
  }

  if pairs.is_empty() {
    smallest = old_classes.values().min_by(class => class.size) else panic("a region has a node")
    a = smallest[0]
    return pair_at_first_fit(before, a, after, try new_classes.get(before.colors[a]))
  }

  pairs += pair_each(before.islands(old_settled), after.islands(new_settled), (a, b) => {
    pair_greedily(refined(copy a), refined(copy b))
  })

  if pairs.size == before.ids.size { pairs } else { none }
}

fn pair_at_first_fit(before: Region, a: Size, after: Region, candidates: [Size]) -> List<Pair>? {
  marked = refined(singled_out(copy before, a))
  for b in candidates {
    other = refined(singled_out(copy after, b))
    if look_the_same(marked, other) { return pair_greedily(marked, other) }
  }

  none
}

// Pairs the nodes of each old island with those of the first new one that `pair_one` accepts.
pub fn pair_each(
  before: [Region],
  after: [Region],
  pair_one: fn(Region, Region) -> List<Pair>?,
) -> List<Pair> {
  var waiting = Map<Color, List<Size>>(), pairs = List<Pair>()
  for at, island in reverse after { waiting.get_or_insert(island.fingerprint(), []).push(at) }
  for island in before {
    edit candidates = waiting.get(island.fingerprint()) else continue
    for position in reverse 0..candidates.size {
      found = pair_one(island, after[candidates[position]]) else continue
      pairs.append(found)
      _ = candidates.remove(position)
      break
    }
  }

  pairs
}
