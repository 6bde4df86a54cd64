// Finds the nodes of one board that can trade places without changing the circuit.
//
// Refinement only shows which nodes might. A ring of three resistors and a ring of six have the
// same colors, and yet no renaming takes one to the other. So where rounds stop helping, one node
// is singled out, and each of the others is tried in its place.
import graph { UnionFind }
import ./greedy { pair_greedily }
import ./region { Color, Pair, Region, mix, refined, singled_out }

// Nodes are given by their `ids`.
pub data Shape {
  signature: Color,   // the same for two regions exactly if they're copies, barring a collision
  order: List<Size>,  // all of the nodes, in an order that corresponds from one copy to another
  twins: List<Pair>,  // two nodes can trade places exactly if a chain of these pairs joins them
}

// The nodes that correspond, if two regions are copies.
pub fn Shape.pairs_with(self, other: Shape) -> List<Pair>? {
  if @signature != other.signature { return none }
  List.filled_by(@order.size, at => (@order[at], other.order[at]))
}

pub fn shape_of(take piece: Region) -> Shape {
  piece.refine()
  classes = piece.classes().values().sorted_by(class => (class.size, piece.colors[class[0]]))
  settled = classes.filter_map(class => if class is [only] { only } else { none })
  islands = piece.islands(settled)
  if settled.is_empty() and islands.size == 1 { return shape_by_trial(piece, classes[0]) }

  order = settled.map(node => piece.ids[node])
  var whole = Shape { signature: piece.fingerprint(), order, twins: [] }
  shapes = islands.map(island => shape_of(copy island)).sorted_by(shape => shape.signature)
  for at, shape in shapes {
    whole.signature = mix(whole.signature, shape.signature)
    whole.order.extend(shape.order)
    whole.twins.extend(shape.twins)
    if at > 0 and shapes[at - 1].pairs_with(shape) is some(pairs) { whole.twins.extend(pairs) }
  }

  whole
}

// A node that was singled out, and the fingerprint that its region then had.
data Trial { node: Size, fingerprint: Color }

// `candidates` are nodes of one color. Only one of each set of twins among them is explored, or a
// matrix of lamps would take time exponential in its size. So it would if unlike candidates were
// explored in every order. If there are any, their trials give them new colors instead.
fn shape_by_trial(take piece: Region, candidates: [Size]) -> Shape {
  ids = replace(edit piece.ids, List.filled_by(piece.colors.size, node => node))
  var sets = UnionFind(), twins = List<Pair>(), trials = List<Trial>(), best: Shape? = none
  for node in candidates {
    if trials.any(trial => sets.find(trial.node) == sets.find(node)) { continue }
    marked = refined(singled_out(copy piece, node))
    fingerprint = marked.fingerprint()
    pairs = repeated_trial(piece, marked, trials) else {
      trials.push(Trial { node, fingerprint })
      if fingerprint != trials[0].fingerprint { continue }
      shape = shape_of(marked)

      // Twins that the greedy search missed have the same shape.
      missed = best?.pairs_with(shape) else []
      if shape.signature <= (best?.signature else shape.signature) { best = shape }
      shape.twins + missed
    }

    for (a, b) in pairs {
      if sets.union(a, b) { twins.push((ids[a], ids[b])) }
    }
  }

  if trials.any(trial => trial.fingerprint != trials[0].fingerprint) {
    by_set = Map.of(trials, trial => (sets.find(trial.node), trial.fingerprint))
    for node in candidates { piece.colors[node] = by_set[sets.find(node)] }
    piece.ids = ids
    return shape_of(piece)
  }

  shape = best else panic("the first candidate is always explored")
  Shape { signature: shape.signature, order: shape.order.map(node => ids[node]), twins }
}

// A renaming of the region that takes the node of an earlier trial to the one that's marked.
fn repeated_trial(piece: Region, marked: Region, earlier: [Trial]) -> List<Pair>? {
  fingerprint = marked.fingerprint()
  for other in earlier {
    if other.fingerprint != fingerprint { continue }
    pairs = pair_greedily(refined(singled_out(copy piece, other.node)), marked)
    if pairs is not none { return pairs }
  }

  none
}

// The sets of two or more nodes that can trade places, in the order of their ids.
pub fn Shape.look_alikes(self) -> List<List<Size>> {
  var sets = UnionFind(), groups = Map<Size, List<Size>>()
  for (a, b) in @twins { _ = sets.union(a, b) }
  for node in @order.sorted() { groups.get_or_insert(sets.find(node), []).push(node) }
  groups.values().filter(group => group.size > 1)
}
