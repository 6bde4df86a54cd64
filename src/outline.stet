// Matches pieces by how they're wired, whatever their kinds. If every key of a keypad has a new
// diode, no clue fits just one switch, and yet each is in the only piece between its row and its
// column.
import ./identical
import ./region { Pair, Region }
import ./wiring { Partners, Version, Wiring }

// Returns the pairs to make next, which are the guesses if no pieces have the same outline.
//
// An outline may fit in several ways, as a matrix's does when its rows are taken for its columns.
// So the pairs that it forces come first. Then the guesses choose among its ways, since they can
// see kinds and directions. Only if they spoil the fit is any one way taken.
pub fn next_pairs(wiring: Wiring, partners: Partners, guesses: [Pair]) -> List<Pair> {
  for may_turn in [false, true] {
    alignment = Alignment.of(wiring, partners, may_turn)
    if alignment.pairs.is_empty() { continue }
    if not alignment.forced.is_empty() { return alignment.forced }

    guessed = with_pairs(partners, guesses)
    rest = Alignment.of(wiring, guessed, may_turn)
    ended = with_pairs(guessed, rest.pairs)
    still_fits = alignment.pairs.all(((a, b)) => ended[a] is not none and ended[b] is not none)
    return if still_fits { guesses + rest.forced } else { alignment.pairs }
  }

  guesses
}

fn with_pairs(take partners: Partners, pairs: [Pair]) -> Partners {
  for (a, b) in pairs { (partners[a], partners[b]) = (b, a) }
  partners
}

// One way to pair the free pieces that have the same outline, and those of its pairs that leave no
// choice.
data Alignment { pairs: List<Pair>, forced: List<Pair> }

// With `may_turn`, a part with two ends may face either way.
fn Alignment.of(wiring: Wiring, partners: Partners, may_turn: Bool) -> Alignment {
  before = outline_of(wiring, partners, :before, may_turn)
  after = outline_of(wiring, partners, :after, may_turn)
  pairs = identical.pair_islands(before.islands(), after.islands())
  if pairs.is_empty() { return Alignment { pairs, forced: [] } }

  distinct = Set.of(distinct_nodes(before) + distinct_nodes(after))
  Alignment { forced: pairs.filter(((a, b)) => distinct.has(a) and distinct.has(b)), pairs }
}

fn outline_of(wiring: Wiring, partners: Partners, version: Version, may_turn: Bool) -> Region {
  wiring.unpaired(
    partners,
    version,
    node => if node.is_part() { 1 } else { 0 },
    link => if may_turn and link.is_end { 0 } else { link.color },
  )
}

// The nodes that refinement tells from all others.
fn distinct_nodes(take free: Region) -> List<Size> {
  free.refine()
  free.classes().values().filter_map(class => if class is [only] { free.ids[only] } else { none })
}
