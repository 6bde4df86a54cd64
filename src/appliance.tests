// Boards like an appliance's, and the edits that an engineer makes to them.
import random { Rng }
import ./samples { Item, item }

const ground = 0
const supply = 1

// A controller and a connector, with many channels between them that are copies of a few designs.
pub fn appliance(channel_count: Size, edit rng: Rng) -> List<Item> {
  var controller: List<Int> = [ground, supply], connector: List<Int> = [ground, supply]
  var items = List.filled(rng.between(1, 4), item("100n", "C_0603", [supply, ground]))
  for channel in 0..channel_count {
    pin = 2 + 5 * channel
    controller.push(pin)
    match rng.below(4) {
      0 => {
        (base, coil, common, contact) = (pin + 1, pin + 2, pin + 3, pin + 4)
        items.push(item("1k", "R_0603", [pin, base]))
        items.push(item("10k", "R_0603", [base, ground]))
        items.push(item("BC817", "SOT-23", [base, ground, coil]))
        items.push(item("1N4148", "SOD", [supply, coil]))
        items.push(item("G5Q", "Relay", [supply, coil, common, contact]))
        connector.extend([common, contact])
      }
      1 => {
        items.push(item("1k", "R_0603", [pin, pin + 1]))
        items.push(item("red", "LED", [ground, pin + 1]))
      }
      2 => {
        items.push(item("10k", "R_0603", [supply, pin + 1]))
        items.push(item("1k", "R_0603", [pin + 1, pin]))
        items.push(item("100n", "C_0603", [pin, ground]))
        connector.push(pin + 1)
      }
      else => {
        items.push(item("10k", "R_0603", [supply, pin]))
        items.push(item("tact", "Switch", [pin, ground]))
      }
    }
  }

  [item("mcu", "QFP", controller), item("plug", "XH", connector)] + items
}

// Gives the controller a keypad, with a switch and a diode between each row and each column.
pub fn add_keypad(edit items: List<Item>, row_count: Size, column_count: Size) {
  first_row = (items.flat_map(entry => entry.nets).max() else 0) + 1
  first_column = first_row + row_count
  first_key = first_column + column_count
  for net in first_row..first_key { items[0].nets.push(net) }
  for key in 0..row_count * column_count {
    items.push(item("key", "Switch", [first_row + key / column_count, first_key + key]))
    items.push(item("BAT54", "SOD", [first_key + key, first_column + key % column_count]))
  }
}

pub type Edit = substitute | add | remove | move_pin | turn_around | swap_pins

// A removed part leaves a blank, so that the others keep their positions.
pub fn apply(change: Edit, edit items: List<Item>, edit rng: Rng) {
  nets = items.flat_map(entry => entry.nets)
  (first, second) = (nets[rng.below(nets.size)], nets[rng.below(nets.size)])
  at = rng.between(2, items.size - 1)
  if items[at].nets.is_empty() { return }
  match change {
    :substitute => items[at].value = if rng.chance(0.5) { "10k" } else { "other" }
    :add => items.push(item("10k", "R_0603", [first, second]))
    :remove => items[at] = item("", "", [])
    :move_pin => items[at].nets[rng.below(min(2, items[at].nets.size))] = first
    :turn_around => items[at].nets.reverse()
    :swap_pins => {
      count = items[0].nets.size
      items[0].nets.swap(rng.below(count), rng.below(count))
    }
  }
}

pub fn apply_random_edits(count: Int, edit items: List<Item>, edit rng: Rng) {
  for _ in 0..count {
    apply(Edit.all[rng.below(Edit.all.size)], edit items, edit rng)
  }
}
