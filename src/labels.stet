// What the labels say about which nets correspond. A label is a net's name that isn't automatic.
import ./changes { Matching }
import ./region { Color, Pair, mix }
import ./wiring { Wiring }

// The two nets of each label that's on just one net of each board.
pub fn pairs(wiring: Wiring) -> List<Pair> {
  var holders = Map<Text, List<Size>>()
  for at, node in wiring.nodes {
    if node.net_name is some(name) { holders.get_or_insert(name, []).push(at) }
  }

  holders.filter_map((_, nets) => {
    [a, b] = nets else return none
    if wiring.is_old(a) and not wiring.is_old(b) { (a, b) } else { none }
  })
}

pub fn are_followed(wiring: Wiring, matching: Matching) -> Bool {
  pairs(wiring)
    .all(((a, b)) => matching.nets.to_new[wiring.nodes[a].position] == wiring.nodes[b].position)
}

// No account that follows the labels has fewer lines than this. Each old part that's left over when
// parts are matched by kind is substituted or removed. Each new part that's left over when they're
// matched by their labeled nets has a moved pin or is added.
pub fn fewest_lines(wiring: Wiring) -> Int {
  var colors = List.filled(wiring.nodes.size, Color(0))
  for (a, b) in pairs(wiring) {
    color = mix(1, u64(a))
    (colors[a], colors[b]) = (color, color)
  }

  var kinds = Map<Color, Int>(), places = Map<Color, Int>()
  for at, node in wiring.nodes {
    if not node.is_part() { continue }
    var place: Color = 0
    for link in node.links { place = place +% colors[link.to] }
    kinds.get_or_insert(node.color, 0) += if wiring.is_old(at) { 1 } else { -1 }
    places.get_or_insert(place, 0) += if wiring.is_old(at) { -1 } else { 1 }
  }

  (kinds.values() + places.values()).sum(surplus => max(surplus, 0))
}
