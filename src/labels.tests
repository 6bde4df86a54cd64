import random
import ./accounts { changes_made, with_fixed_names }
import ./appliance { appliance, apply_random_edits }
import ./samples { jumble }
import ./sketch { board_of }

// The labels that count, if each board has a pair of plugs joined by nets with these names.
fn counted(old_names: [Text], new_names: [Text]) -> List<Text?> {
  var before = board_of("J1 plug XH A B C; J2 plug PH A B C"), after = copy before
  (before.nets, after.nets) = (old_names, new_names)
  wiring = Wiring.of(before, after)
  pairs(wiring).map(((a, b)) => {
    expect wiring.nodes[a].net_name == wiring.nodes[b].net_name
    wiring.nodes[a].net_name
  })
}

test "a label counts only if it's on just one connection in each file" {
  expect counted(["A", "B", "C"], ["C", "D", "A"]) == ["A", "C"]
  expect counted(["A", "A", "C"], ["A", "B", "C"]) == ["C"]
  expect counted(["A", "B", "C"], ["A", "A", "C"]) == ["C"]
  expect counted(["A", "A", "C"], ["B", "B", "C"]) == ["C"]

  automatic: List<Text> = ["Net-(J1-Pad1)", "unconnected-(J1-Pad2)", "#3"]
  expect counted(automatic, automatic) == []
}

// If the bound were too high, an account that follows the labels would be passed over.
test "no account that follows the labels is shorter than the bound" (seed: u32) {
  var rng = random.new(seed)
  original = if rng.chance(0.5) {
    appliance(rng.between(1, 4), edit rng)
  } else {
    jumble(rng.between(3, 8), 6, edit rng)
  }

  var revised = copy original
  apply_random_edits(rng.below(5), edit revised, edit rng)
  (before, after) = (with_fixed_names(original), with_fixed_names(revised))
  expect fewest_lines(Wiring.of(before, after)) <= changes_made(original, revised).wiring_lines()
}
