// Guesses which nodes correspond, in two regions that are wired alike but colored a little
// otherwise.
import ./region { Color, Region, mix }

// How many rounds of refinement are looked through.
const max_distance = 6

// Chooses the one of `nodes` whose likeliest place stands out the most. Returns it with all of the
// `places`, the likeliest first.
pub fn clearest(
  take from: Region,
  nodes: [Size],
  take to: Region,
  places: [Size],
) -> (Size, List<Size>) {
  (own, wanted) = (features_of(from, nodes), features_of(to, places))
  rankings = own.map(features => {
    List.filled_by(places.size, at => (-shared_count(features, wanted[at]), places[at])).sorted()
  })

  at = rankings.find_min_by(ranking => {
    (best, next) = (ranking[0].0, ranking[1].0)
    (best - next, ranking.count(entry => entry.0 == best))
  }) else panic("there are nodes to choose from")

  (nodes[at], rankings[at].map(entry => entry.1))
}

// The colors that each node and its neighbors have in every round, sorted. A change spoils only
// some of them.
fn features_of(take piece: Region, nodes: [Size]) -> List<List<Color>> {
  var features = List.filled(nodes.size, List<Color>())
  for _ in 0..=max_distance {
    for at, node in nodes {
      features[at].push(piece.colors[node])
      for edge in piece.edges[node] { features[at].push(mix(edge.color, piece.colors[edge.to])) }
    }

    piece.refine_once()
  }

  features.map(colors => colors.sorted())
}

fn shared_count(first: [Color], second: [Color]) -> Int {
  var count = 0, at = 0
  for color in first {
    while at < second.size and second[at] < color { at += 1 }
    if second.get(at) == color { (count, at) = (count + 1, at + 1) }
  }

  count
}
