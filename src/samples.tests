// Boards for tests, drawn from a seed.
import random { Rng }
import ./board { Board }
import ./sketch { board_of }

// A line of a sketch, without its reference. A net below 0 is an unconnected pin. `details` has
// words such as "dnp MPN=a".
pub data Item { value: Text, footprint: Text, nets: List<Int>, details: Text = "" }

pub fn item(value: Str, footprint: Str, nets: [Int]) -> Item { Item { value, footprint, nets } }

// A board, with the position in the items of each of its parts.
pub data Drawing { board: Board, item_of: List<Size> }

// Draws the board with new names for its parts, in a new order, and with resistors facing either
// way. Net n is named `names[n]`.
pub fn draw(items: [Item], names: [Text], edit rng: Rng) -> Drawing {
  var order = List.filled_by(items.size, at => at), numbers = copy order
  rng.shuffle(edit order)
  rng.shuffle(edit numbers)

  var sketch = "", positions = Map<Text, Size>()
  for line, at in order {
    entry = items[at]
    var nets = entry.nets.map(net => if net < 0 { "-" } else { names[net] })
    if entry.footprint.starts_with("R_") and rng.chance(0.5) { nets.reverse() }
    sketch.add(
      "X{numbers[line]} {entry.value} {entry.footprint} {nets.join(" ")} {entry.details}\n"
    )
    positions["X{numbers[line]}"] = at
  }

  board = board_of(sketch)
  Drawing { item_of: board.parts.map(part => positions[part.reference]), board }
}

pub fn net_names(items: [Item]) -> List<Text> {
  List.filled_by((items.flat_map(entry => entry.nets).max() else 0) + 2, net => "N{net}")
}

// Names for the nets, of which about this share are labels. The rest are automatic.
pub fn partly_labeled(items: [Item], share: F64, edit rng: Rng) -> List<Text> {
  net_names(items).map(name => if rng.chance(share) { name } else { "Net-({name})" })
}

// Draws the board with new names for the nets too.
pub fn draw_renamed(items: [Item], edit rng: Rng) -> Drawing {
  var names = net_names(items)
  rng.shuffle(edit names)
  draw(items, names, edit rng)
}

pub fn renumbered(items: [Item], edit rng: Rng) -> Board { draw_renamed(items, edit rng).board }

// Identical resistors, with `degree` of their ends on every net. Rounds alone can seldom tell any
// of them apart.
pub fn mesh(net_count: Size, degree: Size, edit rng: Rng) -> List<Item> {
  var ends = List.filled_by(net_count * degree, at => at / degree)
  rng.shuffle(edit ends)
  List.filled_by(ends.size / 2, at => item("1k", "R_0603", ends[2 * at..2 * at + 2]))
}

// Rings of resistors, each of the given size. Every net is also tied to net 0 by a capacitor.
pub fn rings(sizes: [Size]) -> List<Item> {
  var items = List<Item>(), first = 1
  for size in sizes {
    for at in 0..size {
      items.push(item("1k", "R_0603", [first + at, first + (at + 1) % size]))
      items.push(item("1n", "C_0603", [first + at, 0]))
    }

    first += size
  }

  items
}

// Lamps, or keys with their diodes, between rows and columns that nothing else tells apart. It's
// often square. Some rows may be of another value, and each row and column may have a like pad.
pub fn matrix(edit rng: Rng) -> List<Item> {
  row_count = rng.between(2, 6)
  column_count = if rng.chance(0.7) { row_count } else { rng.between(2, 6) }
  (has_keys, odd_rows) = (rng.chance(0.4), rng.below(row_count))
  line_count = row_count + column_count
  var items = List<Item>()
  for at in 0..row_count * column_count {
    (row, column, key) = (at / column_count, row_count + at % column_count, line_count + at)
    value = if row < odd_rows { "blue" } else { "red" }
    if has_keys {
      items.extend([item(value, "Switch", [row, key]), item("BAT54", "SOD", [key, column])])
    } else {
      items.push(item(value, "LED", [row, column]))
    }
  }

  if rng.chance(0.5) {
    items.extend(List.filled_by(line_count, net => item("pad", "TP", [net])))
  }

  items
}

// A few resistors, diodes and transistors, wired at random.
pub fn jumble(part_count: Size, net_count: Int, edit rng: Rng) -> List<Item> {
  List.filled_by(part_count, _ => {
    nets = List.filled_by(3, _ => rng.below(net_count))
    match rng.below(6) {
      0 => item("npn", "SOT-23", nets)
      1 | 2 => item("1N4148", "SOD", nets[..2])
      3 => item("2k", "R_0603", nets[..2])
      else => item("1k", "R_0603", nets[..2])
    }
  })
}

// Draws new details for about this share of the parts, from so few that many parts have the same.
pub fn with_details(take items: List<Item>, share: F64, edit rng: Rng) -> List<Item> {
  for edit entry in items {
    if not rng.chance(share) { continue }
    mark = if rng.chance(0.4) { "dnp" } else { "" }
    entry.details = "{mark} MPN={["", "a", "b"][rng.below(3)]} Voltage={["", "5"][rng.below(2)]}"
  }

  items
}

// Types each part's value anew. The spaces are no-break ones, since a sketch is split at the
// others, and never part two digits. No drawn value has an m after a digit.
pub fn retyped(take items: List<Item>, edit rng: Rng) -> List<Item> {
  for edit entry in items {
    var typed = ""
    for letter in entry.value.chars {
      may_part = typed.bytes.last() is some(last) and not (last.is_digit() and letter.is_digit())
      if may_part and rng.chance(0.2) { typed.add("\u{a0}") }
      typed.add(if rng.chance(0.5) { "{letter}".upper_ascii() } else { "{letter}".lower_ascii() })
    }

    entry.value = typed
  }

  items
}

// Undoes `retyped`, in a value or a whole notice.
pub fn untyped(text: Str) -> Text { text.replace("\u{a0}", "").upper_ascii() }
