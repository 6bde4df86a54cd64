// Finds the pieces of two boards that are exactly the same circuit.
//
// The greedy search is tried first. Where that fails, the pieces' shapes are compared, which is
// slower but misses nothing.
import ./greedy { pair_each, pair_greedily }
import ./region { Pair, Region, look_the_same }
import ./symmetry { shape_of }

// Pairs the nodes of each old island that has an exact copy among the new ones. Copies of one
// island are interchangeable, so a choice among them never has to be taken back.
pub fn pair_islands(before: [Region], after: [Region]) -> List<Pair> {
  pair_each(before, after, (a, b) => pair_exactly(copy a, copy b))
}

// Pairs every node of two connected regions, or returns none if they differ.
pub fn pair_exactly(take before: Region, take after: Region) -> List<Pair>? {
  before.refine()
  after.refine()
  if not look_the_same(before, after) { return none }
  pair_greedily(before, after) else shape_of(before).pairs_with(shape_of(after))
}
