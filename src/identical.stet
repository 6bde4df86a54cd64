// Finds the pieces of two boards that are exactly the same circuit.
//
// Refinement alone isn't enough for this: a ring of six resistors and two rings of three look the
// same after any number of rounds, and pairing look-alikes freely would make up a wiring change. So
// where rounds stop helping, the search tries each way to pair one node, and refines again.
import ./region { Color, Region, mix }

// An old node and a new one, by their numbers in the Wiring.
pub type Pair = (Size, Size)

// Pairs the nodes of each old island that has an exact copy among the new ones. Copies of one
// island are interchangeable, so a choice among them never has to be taken back.
pub fn pair_islands(before: [Region], after: [Region]) -> List<Pair> {
  var waiting = Map<Color, List<Size>>(), pairs = List<Pair>()
  for at, island in reverse after { waiting.get_or_insert(island.fingerprint(), []).push(at) }
  for island in before {
    edit candidates = waiting.get(island.fingerprint()) else continue
    for position in reverse 0..candidates.size {
      found = pair_exactly(copy island, after[candidates[position]]) else continue
      pairs.append(found)
      _ = candidates.remove(position)
      break
    }
  }

  pairs
}

// Pairs every node of two connected regions, or returns none if they differ.
pub fn pair_exactly(take before: Region, take after: Region) -> List<Pair>? {
  before.refine()
  after.refine()
  if before.ids.size != after.ids.size or before.fingerprint() != after.fingerprint() {
    return none
  }

  old_classes = before.classes()
  new_classes = after.classes()
  var pairs = List<Pair>(), old_settled = List<Size>(), new_settled = List<Size>()
  for color, class in old_classes {
    [a] = class else continue
    [b] = try new_classes.get(color) else return none
    pairs.push((before.ids[a], after.ids[b]))
    old_settled.push(a)
    new_settled.push(b)
  }

  if pairs.is_empty() {
    smallest = old_classes.values().min_by(class => class.size) else panic("a region has a node")
    a = smallest[0]
    return try_each(before, a, after, try new_classes.get(before.colors[a]))
  }

  pairs.append(pair_islands(before.islands(old_settled), after.islands(new_settled)))
  if pairs.size == before.ids.size { pairs } else { none }
}

fn try_each(before: Region, a: Size, after: Region, candidates: [Size]) -> List<Pair>? {
  for b in candidates {
    if pair_exactly(singled_out(copy before, a), singled_out(copy after, b)) is some(pairs) {
      return pairs
    }
  }

  none
}

pub fn singled_out(take piece: Region, node: Size) -> Region {
  piece.colors[node] = mix(piece.colors[node], 1)
  piece
}
