import random { Rng }
import ./appliance { Edit, appliance, apply }
import ./board { Board, Part }
import ./changes { Changes, Length }
import ./matcher { match_boards }
import ./samples {
  Item, draw, item, jumble, matrix, mesh, net_names, renumbered, rings, with_details,
}

fn length(before: Board, after: Board) -> Length {
  Changes.between(before, after, match_boards(before, after).matching).length()
}

// Like channels on the same two rails, each with a resistor and some LEDs side by side.
fn lamps(channel_count: Size, led_count: Size) -> List<Item> {
  var items: List<Item> = [item("plug", "XH", [0, 1])]
  for net in 2..2 + channel_count {
    items.push(item("1k", "R_0603", [0, net]))
    items.extend(List.filled(led_count, item("red", "LED", [1, net])))
  }

  items
}

fn any_board(edit rng: Rng) -> List<Item> {
  match rng.below(6) {
    0 => jumble(rng.between(3, 20), rng.between(1, 8), edit rng)
    1 => mesh(2 * rng.between(2, 6), 3, edit rng)
    2 => rings(List.filled_by(rng.between(1, 3), _ => rng.between(2, 6)))
    3 => matrix(edit rng)
    4 => lamps(rng.between(1, 6), rng.between(1, 4))
    else => appliance(rng.between(1, 8), edit rng)
  }
}

test "renaming is never a change, even among look-alikes that differ only in their details" (
  seed: u32,
) {
  set_time_limit(120s)
  var rng = random.new(seed)
  items = with_details(any_board(edit rng), rng.float(), edit rng)
  expect length(renumbered(items, edit rng), renumbered(items, edit rng)) == (0, 0)
}

// How many parts there are of each kind with each set of details.
fn parts_list(board: Board) -> List<(Text, Bool, Text, Text)> {
  board.parts
    .map(
      part => (
        part.kind.value,
        part.is_fitted,
        Text(part.field("MPN")),
        Text(part.field("Voltage")),
      )
    )
    .sorted()
}

test "new details are never hidden, and never show as another kind of change" (seed: u32) {
  set_time_limit(120s)
  var rng = random.new(seed)
  original = with_details(any_board(edit rng), rng.float(), edit rng)
  before = renumbered(original, edit rng)
  after = renumbered(with_details(copy original, rng.float(), edit rng), edit rng)
  (wiring_lines, detail_lines) = length(before, after)
  expect wiring_lines == 0
  expect detail_lines > 0 or parts_list(before) == parts_list(after)
}
