// Color refinement. Each node of a graph has a color, which is a hash of what's known about it. A
// round mixes in its neighbors' colors, so nodes that keep the same color look the same from
// further and further away. A color never depends on a name or a position, which is why colors can
// be compared between two boards.

pub type Color = u64

pub fn mix(a: Color, b: Color) -> Color { scramble(scramble(a +% 0x9e37_79b9_7f4a_7c15) +% b) }

pub fn mix_text(start: Color, text: Str) -> Color {
  var color = mix(start, u64(text.size))
  for byte in text.bytes { color = scramble(color +% u64(byte)) }
  color
}

// The last step of SplitMix64.
fn scramble(bits: u64) -> u64 {
  first = (bits ^ (bits >> 30)) *% 0xbf58_476d_1ce4_e5b9
  second = (first ^ (first >> 27)) *% 0x94d0_49bb_1331_11eb
  second ^ (second >> 31)
}

pub data Edge { to: Size, color: Color }

// A piece of one board. Its nodes are numbered from 0, and `ids` gives their numbers in the Wiring.
// Edges that leave the piece aren't kept, but have been mixed into the colors.
pub data Region { ids: List<Size>, colors: List<Color>, edges: List<List<Edge>> }

// Two nodes that correspond, by their ids. Between two boards, the old one comes first.
pub type Pair = (Size, Size)

pub fn Region.refine_once(edit self) {
  @colors = List.filled_by(@ids.size, node => {
    var neighbors: Color = 0
    for edge in @edges[node] { neighbors = neighbors +% mix(edge.color, @colors[edge.to]) }
    mix(@colors[node], neighbors)
  })
}

// Refines until a round tells no more nodes apart.
pub fn Region.refine(edit self) {
  var count = Set.of(@colors).size
  loop {
    @refine_once()
    previous = replace(edit count, Set.of(@colors).size)
    if count <= previous { return }
  }
}

pub fn refined(take piece: Region) -> Region {
  piece.refine()
  piece
}

// Gives one node a color of its own, and doesn't refine.
pub fn singled_out(take piece: Region, node: Size) -> Region {
  piece.colors[node] = mix(piece.colors[node], 1)
  piece
}

// Refines two regions by as many rounds. Stops, and returns false, as soon as they differ.
pub fn refine_together(edit first: Region, edit second: Region) -> Bool {
  var previous = 0
  while first.fingerprint() == second.fingerprint() {
    count = Set.of(first.colors).size
    if count <= previous { return true }
    previous = count
    first.refine_once()
    second.refine_once()
  }

  false
}

// The nodes of each color.
pub fn Region.classes(self) -> Map<Color, List<Size>> {
  var classes = Map<Color, List<Size>>()
  for node, color in @colors { classes.get_or_insert(color, []).push(node) }
  classes
}

// Regions with different fingerprints are different. The converse doesn't hold.
pub fn Region.fingerprint(self) -> Color {
  var sum: Color = 0
  for color in @colors { sum = sum +% color }
  sum
}

pub fn look_the_same(before: Region, after: Region) -> Bool {
  before.ids.size == after.ids.size and before.fingerprint() == after.fingerprint()
}

// The connected pieces that are left without the nodes in `skipped`.
pub fn Region.islands(self, skipped: [Size] = []) -> List<Region> {
  var is_skipped = List.filled(@ids.size, false)
  for node in skipped { is_skipped[node] = true }

  var islands = List<Region>(), positions: List<Size?> = List.filled(@ids.size, none)
  for start in 0..@ids.size {
    if is_skipped[start] or positions[start] is not none { continue }
    var members: List<Size> = [start], edges = List<List<Edge>>()
    positions[start] = 0
    while edges.size < members.size {
      var inside = List<Edge>()
      for edge in @edges[members[edges.size]] {
        if is_skipped[edge.to] { continue }
        to = positions[edge.to] else members.size
        if to == members.size {
          positions[edge.to] = to
          members.push(edge.to)
        }

        inside.push(Edge { to, color: edge.color })
      }

      edges.push(inside)
    }

    ids = members.map(node => @ids[node])
    islands.push(Region { ids, colors: members.map(node => @colors[node]), edges })
  }

  islands
}
