// The notice never goes against the labels unless that makes it shorter.
import random { Rng }
import ./accounts { changes_made }
import ./appliance { appliance, apply_random_edits }
import ./board { Board }
import ./changes { Changes, Matching }
import ./matcher { match_boards }
import ./samples { Item, draw, item, matrix, net_names, partly_labeled }

fn follows_labels(matching: Matching, before: Board, after: Board) -> Bool {
  for a, name in before.nets {
    is_on_one_each = [before, after].all(board => board.nets.count(other => other == name) == 1)
    if not name.starts_with("Net-(") and is_on_one_each {
      if matching.nets.to_new[a] != after.nets.find(name) { return false }
    }
  }

  true
}

// Labels all of the nets, or about half of them.
fn some_labels(items: [Item], edit rng: Rng) -> List<Text> {
  share = if rng.chance(0.5) { 1.0 } else { 0.5 }
  partly_labeled(items, share, edit rng)
}

type Revision = many_edits | new_controller | larger_controller | gain_and_loss | edited_matrix

// Returns the original and the revised board.
fn drawn(revision: Revision, edit rng: Rng) -> (List<Item>, List<Item>) {
  var original = if revision is :edited_matrix {
    matrix(edit rng)
  } else {
    appliance(rng.between(3, 8), edit rng)
  }

  var revised = copy original
  match revision {
    :many_edits => apply_random_edits(8, edit revised, edit rng)
    :new_controller => {
      revised[0].value = "other"
      rng.shuffle(edit revised[0].nets)
      revised.push(item("debug", "PH", [1, 0, revised[0].nets[2]]))
    }
    :larger_controller => {
      spare = List.filled_by(3, at => net_names(original).size + at)
      revised[0] = item("other", "QFP", original[0].nets + spare)
      count = revised[0].nets.size
      for _ in 0..rng.below(4) { revised[0].nets.swap(rng.below(count), rng.below(count)) }
      revised.push(item("debug", "PH", [1, 0] + spare))
    }
    :gain_and_loss => {
      // Without the connector, only the controller's pins tell like channels apart.
      original[1] = item("", "", [])
      revised[1] = item("", "", [])
      gained = rng.between(2, original.size - 1)
      beside = revised.last_where(part => part.value == revised[gained].value)
        else panic("a part is like itself")
      original.push(item("47k", "R_0603", beside.nets[..2]))
      original[gained] = item("", "", [])
    }
    :edited_matrix => {
      revised[rng.below(original.size)].value = "green"
      revised[rng.below(original.size)].nets.reverse()
    }
  }

  (original, revised)
}

// The search promises no shortest notice, so this uses fixed seeds.
test "a notice that goes against the labels is shorter than the engineer's, which follows them" {
  set_time_limit(120s)
  revision = each(Revision.all)
  for seed in 0..150 {
    var rng = random.new(seed)
    (original, revised) = drawn(revision, edit rng)
    made = changes_made(original, revised)

    names = some_labels(original + revised, edit rng)
    (before, after) = (draw(original, names, edit rng).board, draw(revised, names, edit rng).board)
    matching = match_boards(before, after).matching
    if not follows_labels(matching, before, after) {
      expect Changes.between(before, after, matching).wiring_lines() < made.wiring_lines()
    }
  }
}
