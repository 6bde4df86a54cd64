// An edit to one two-pin part never gets a longer notice than it needs.
import random { Rng }
import ./accounts { changes_found, changes_made }
import ./appliance { appliance }
import ./samples {
  Item, draw, item, jumble, matrix, mesh, net_names, partly_labeled, rings, with_details,
}

// Strings of LEDs side by side from net 0 to net 1, each made of like banks, and perhaps a
// resistor.
fn lighting(edit rng: Rng) -> List<Item> {
  (string_count, width) = [(1, 1), (1, rng.between(2, 5)), (rng.between(2, 4), 1)][rng.below(3)]
  (length, has_resistor) = (rng.between(1, 24 / (string_count * width)), rng.chance(0.3))
  var items = List<Item>()
  for string in 0..string_count {
    nets = [0] + List.filled_by(length - 1, at => 2 + string * length + at) + [1]
    for at in 0..length {
      part = if has_resistor and at == 0 { ("100", "R_0603") } else { ("white", "LED") }
      items.extend(List.filled(width, item(part.0, part.1, nets[at..at + 2])))
    }
  }

  items
}

// The last part is a plug on nets 0 and 1. There may be like tabs too.
fn any_board(edit rng: Rng) -> List<Item> {
  items = match rng.below(10) {
    0 => jumble(rng.between(3, 12), rng.between(2, 12), edit rng)
    1 => mesh(2 * rng.between(2, 6), rng.between(2, 3), edit rng)
    2 => rings([rng.between(3, 8)])
    3 => matrix(edit rng)
    4 => appliance(rng.between(1, 4), edit rng)
    else => lighting(edit rng)
  }

  tab_count = if rng.chance(0.3) { 2 } else { 0 }
  tabs = List.filled_by(tab_count, _ => item("tab", "Faston", [rng.below(net_names(items).size)]))
  items + tabs + [item("plug", "PH", [0, 1])]
}

// Edits the plug, or any other part with two pins. A pin may move to a net that nothing is on.
fn revised(take items: List<Item>, change: Edit, edit rng: Rng) -> List<Item> {
  net = rng.below(net_names(items).size)
  choices = List.filled_by(items.size, at => at).filter(at => items[at].nets.size == 2)
  at = if rng.chance(0.5) { items.size - 1 } else { choices[rng.below(choices.size)] }
  match change {
    :reversal => items[at].nets.reverse()
    :removal => items[at] = item("", "", [])
    :move_pin => items[at].nets[rng.below(2)] = net
  }

  items
}

fn expect_no_longer(original: [Item], revised: [Item], edit rng: Rng) {
  made = changes_made(original, revised)

  share = [0.0, 0.0, 0.3, 1.0][rng.below(4)]
  names = partly_labeled(original + revised, share, edit rng)
  (before, after) = (draw(original, names, edit rng).board, draw(revised, names, edit rng).board)
  found = changes_found(before, after)
  expect found.length() <= made.length()
}

test "reversing, removing, adding or moving a pin of a two-pin part takes no extra line" (
  seed: u32,
) {
  set_time_limit(120s)
  var rng = random.new(seed)
  for change in Edit.all {
    original = with_details(any_board(edit rng), if rng.chance(0.3) { 0.3 } else { 0.0 }, edit rng)
    edited = revised(copy original, change, edit rng)
    expect_no_longer(original, edited, edit rng)
    expect_no_longer(edited, original, edit rng)
  }
}
