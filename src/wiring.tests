import random { Rng }
import ./samples { Item, jumble, mesh, renumbered, rings }
import ./sketch { board_of }

fn look_alikes_in(sketch: Str) -> List<Text> {
  board = board_of(sketch)
  names = board.parts.map(part => part.reference) + board.nets
  var wiring = Wiring.of(board, board_of(""))
  groups = wiring.standardize()
  groups
    .map(group => group.map(at => place(wiring.nodes[at], board)).sorted())
    .sorted()
    .map(group => group.map(at => names[at]).join(" "))
}

// A node's position among a board's parts and then its nets.
fn place(node: Node, board: Board) -> Int {
  if node.is_part() { node.position } else { board.parts.size + node.position }
}

test "parts of one kind, side by side, look alike" {
  expect look_alikes_in("J1 plug XH A B; C1 100n C A B; C2 100n C A B; C3 10u C A B") == ["C1 C2"]
}

test "direction tells diodes apart, but not resistors" {
  expect look_alikes_in("J1 plug XH A B; D1 red LED A B; D2 red LED B A") == []
  expect look_alikes_in("J1 plug XH A B; R1 1k R_0603 A B; R2 1k R_0603 B A") == ["R1 R2"]
}

test "a difference that's several parts away tells two parts apart" {
  chains = """
    J1 plug XH V
    R1 1k R_0603 V A1; R2 1k R_0603 A1 A2; D1 red LED A2
    R3 1k R_0603 V B1; R4 1k R_0603 B1 B2; D2 COLOR LED B2
    """
  expect look_alikes_in(chains.replace("COLOR", "green")) == []
  expect look_alikes_in(chains.replace("COLOR", "red"))
    == ["D1 D2", "R1 R3", "R2 R4", "A1 B1", "A2 B2"]
}

test "a part's color shows which pairs it's wired to, on either board" {
  board = board_of("J1 plug XH A B; R1 1k R_0603 A; R2 1k R_0603 B")
  wiring = Wiring.of(board, board)
  var partners = wiring.no_partners()

  // The old net A is paired with the new net B.
  partners[3] = 9
  partners[9] = 3
  before = wiring.unpaired(partners, :before, node => node.color, link => link.color)
  after = wiring.unpaired(partners, :after, node => node.color, link => link.color)
  expect before.ids == [0, 1, 2, 4] and after.ids == [5, 6, 7, 8]
  expect before.colors[1] == after.colors[2] and before.colors[1] != after.colors[1]
}

// All that the search can see of the boards, apart from the nets' names.
fn as_searched(items: [Item], edit rng: Rng) -> List<(Color, List<Link>)> {
  var wiring = Wiring.of(renumbered(items, edit rng), renumbered(items[1..], edit rng))
  _ = wiring.standardize()
  wiring.nodes.map(node => (node.color, node.links))
}

test "the search is given the same graph under any numbering" (seed: u32) {
  var rng = random.new(seed)
  items = match rng.below(3) {
    0 => jumble(rng.between(1, 20), rng.between(1, 12), edit rng)
    1 => mesh(2 * rng.between(1, 8), rng.between(2, 4), edit rng)
    else => rings(List.filled_by(rng.between(1, 5), _ => rng.between(1, 6)))
  }

  expect as_searched(items, edit rng) == as_searched(items, edit rng)
}
