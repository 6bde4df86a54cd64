// Lists what one edit to a two-pin part may have touched, on one board.
import ./draft { Draft }
import ./pinned { Pinned, Pinouts }
import ./wiring { net_color }

// A removal from the new board is an addition.
pub type Edit = move_pin | reversal | removal

// A pin that may have moved, or a part with all of its pins. One that `is_excused` can't be the one
// that was edited. It's still hidden with its class, so that both boards hide the same pins.
pub data Suspect { part: Size, pins: List<Size>, is_excused: Bool = false }

pub type Lineup {
  board: read Pinned,
  draft: read Draft,
  pinouts: read Pinouts,
  pins_at: List<List<Size>>,  // the pins of each part, and on each net
}

pub fn Lineup.of(board: Pinned, draft: Draft, pinouts: Pinouts) -> Lineup {
  var pins_at = List.filled(board.nodes.size, List<Size>())
  for at, pin in board.pins {
    pins_at[pin.part].push(at)
    pins_at[pin.net].push(at)
  }

  Lineup { board, draft, pinouts, pins_at }
}

// The suspects for an edit that takes at most `max_lines`.
pub fn Lineup.suspects(self, change: Edit, max_lines: Int) -> List<Suspect> {
  var suspects = List<Suspect>()
  for part in 0..@board.nodes.size {
    for pins in take @pins_to_edit(part, change) {
      is_excused = @is_excused(part, pins, change, max_lines)
      suspects.push(Suspect { part, pins, is_excused })
    }
  }

  suspects
}

// The pins that each such edit to this node would touch. A net can't be edited. The stand-in for a
// part that this board lacks has no pins, which is how the part looks once it's been removed.
fn Lineup.pins_to_edit(self, part: Size, change: Edit) -> List<List<Size>> {
  id = @board.nodes[part] else return if @board.colors[part] == net_color { [] } else { [[]] }
  node = @draft.wiring.nodes[id]
  if not node.is_part() { return [] }
  match change {
    :move_pin => @pins_at[part].map(pin => copy [pin][..])
    :reversal if @pins_at[part].size < 2 or node.kind?.is_plain == true => []
    :reversal | :removal => [@pins_at[part]]
  }
}

fn Lineup.is_excused(self, part: Size, pins: [Size], change: Edit, max_lines: Int) -> Bool {
  id = @board.nodes[part] else return false
  @has_over_two_pins(id)
    or (change is :move_pin and @is_one_of_like_tabs(id))
    or (change is not :reversal and @lines_to_take_away(pins) > max_lines)
}

fn Lineup.has_over_two_pins(self, id: Size) -> Bool { @draft.wiring.nodes[id].pin_count > 2 }

// If such a tab moves, that's a removal and an addition.
fn Lineup.is_one_of_like_tabs(self, id: Size) -> Bool {
  @pinouts[@draft.wiring.nodes[id].color].keys() == ["1"] and not @draft.is_only_one(id)
}

// The edit takes a line, and so does each pin that it leaves alone on its net.
fn Lineup.lines_to_take_away(self, pins: [Size]) -> Int {
  nets = pins.map(pin => @board.pins[pin].net)
  1 + Set.of(nets).count(net => @pins_at[net].size - nets.count(other => other == net) == 1)
}
