// Boards for tests, drawn from a seed.
import random { Rng }
import ./board { Board }
import ./sketch { board_of }

// A line of a sketch, without its reference. A net below 0 is an unconnected pin.
pub data Item { value: Text, footprint: Text, nets: List<Int> }

pub fn item(value: Str, footprint: Str, nets: [Int]) -> Item { Item { value, footprint, nets } }

// Draws the board with new names for everything, in a new order, and with resistors facing either
// way.
pub fn renumbered(items: [Item], edit rng: Rng) -> Board {
  net_count = (items.flat_map(entry => entry.nets).max() else 0) + 2
  var names = List.filled_by(net_count, net => "N{net}"), shuffled = copy items
  var numbers = List.filled_by(items.size, at => at)
  rng.shuffle(edit names)
  rng.shuffle(edit shuffled)
  rng.shuffle(edit numbers)

  var sketch = ""
  for at, entry in shuffled {
    var nets = entry.nets.map(net => if net < 0 { "-" } else { names[net] })
    if entry.footprint.starts_with("R_") and rng.chance(0.5) { nets.reverse() }
    sketch.add("X{numbers[at]} {entry.value} {entry.footprint} {nets.join(" ")}\n")
  }

  board_of(sketch)
}

// Identical resistors, with `degree` of their ends on every net. Rounds alone can seldom tell any
// of them apart.
pub fn mesh(net_count: Size, degree: Size, edit rng: Rng) -> List<Item> {
  var ends = List.filled_by(net_count * degree, at => at / degree)
  rng.shuffle(edit ends)
  List.filled_by(ends.size / 2, at => item("1k", "R_0603", ends[2 * at..2 * at + 2]))
}

// Rings of resistors, each of the given size. Every net is also tied to net 0 by a capacitor.
pub fn rings(sizes: [Size]) -> List<Item> {
  var items = List<Item>(), first = 1
  for size in sizes {
    for at in 0..size {
      items.push(item("1k", "R_0603", [first + at, first + (at + 1) % size]))
      items.push(item("1n", "C_0603", [first + at, 0]))
    }

    first += size
  }

  items
}

// A few resistors, diodes and transistors, wired at random.
pub fn jumble(part_count: Size, net_count: Int, edit rng: Rng) -> List<Item> {
  List.filled_by(part_count, _ => {
    nets = List.filled_by(3, _ => rng.below(net_count))
    match rng.below(6) {
      0 => item("npn", "SOT-23", nets)
      1 | 2 => item("1N4148", "SOD", nets[..2])
      3 => item("2k", "R_0603", nets[..2])
      else => item("1k", "R_0603", nets[..2])
    }
  })
}
