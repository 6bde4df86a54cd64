// An edit to one two-pin part never gets a longer notice than it needs.
import random { Rng }
import server/scenarios { CommandResult }
import ./accounts { changes_found, changes_made, notice }
import ./appliance { appliance }
import ./command { expect_case }
import ./fixtures { plugs }
import ./samples {
  Item, draw, item, jumble, matrix, mesh, net_names, partly_labeled, rings, with_details,
}

test "a reversed plug isn't blamed on two banks of LEDs" with scenarios {
  expected = """
    The circuit has changed.

    Moved pins (2)
      J1 -> J1: pin 1 moves from Net-(N0) to Net-(N2), as the part is reversed
      J1 -> J1: pin 2 moves from Net-(N2) to Net-(N0), as the part is reversed

    Groups of ambiguous parts (2)
      D1, D2, D3, D4 -> D1, D2, D3, D4: White
      D5, D6, D7, D8 -> D5, D6, D7, D8: White

    """
  expect_case("plug", "", CommandResult { exit_code: 1, stdout: expected })
}

test "a pin that a removal leaves alone moves to no connection" with scenarios {
  expected = """
    The circuit has changed.

    Removed parts (1)
      R1: 470, pin 1 on RUN, pin 2 on LAMP

    Moved pins (2)
      D1 -> D1: pin 2 moves from LAMP to no connection
      J1 -> J1: pin 1 moves from RUN to no connection

    """
  expect_case("left-alone", "", CommandResult { exit_code: 1, stdout: expected })
}

test "a two-pin part that hangs by one pin is followed when that moves, but a tab isn't" {
  parts = "{plugs}; D1 red LED A G; TP1 pad TP A"
  expect notice("{parts}; D2 red LED B", "{parts}; D2 red LED C")
    .ends_with("changed.\n\nMoved pins (1)\n  D2 -> D2: pin 1 moves from B to C\n")
  expect notice("{parts}; TP2 pad TP B", "{parts}; TP2 pad TP C")
    .ends_with("Removed parts (1)\n  TP2: pad [TP], pin 1 on B\n")
}

// Banks of parallel LEDs, in series from Net-(N0) on.
fn banks(count: Size, width: Size) -> Text {
  List
    .filled_by(
      count * width,
      at => "D{at + 1} White - @LED Net-(N{at / width + 1}) Net-(N{at / width})",
    )
    .join("; ")
}

// Eight strings of eight LEDs and a resistor, from Net-(N0) to Net-(N1).
fn strings() -> Text {
  List
    .filled_by(8, at => {
      leds = banks(8, 1).replace("(N", "(S{at}.").replace("D", "D{at}.").replace("LED{at}.", "LED")
      "{leds.replace("(S{at}.0)", "(N0)")}; R{at} 100 - @R Net-(S{at}.8) Net-(N1)"
    })
    .join("; ")
}

test "a plug that's reversed across strings of LEDs is its two moved pins" {
  set_time_limit(120s)
  (leds, end) = each((banks(16, 1), "Net-(N16)"), (strings(), "Net-(N1)"))
  expect notice("J1 Plug - @Conn Net-(N0) {end}; {leds}", "J1 Plug - @Conn {end} Net-(N0); {leds}")
    .starts_with("""
      The circuit has changed.

      Moved pins (2)
        J1 -> J1: pin 1 moves from Net-(N0) to {end}, as the part is reversed
        J1 -> J1: pin 2 moves from {end} to Net-(N0), as the part is reversed

      """)
}

test "on eight banks of eight, moving a pin of the plug or removing it is one line" {
  set_time_limit(120s)
  (plug, section) = each(
    (
      "J1 Plug - @Conn Net-(N0) Net-(N4)",
      "Moved pins (1)\n  J1 -> J1: pin 2 moves from Net-(N8) to Net-(N4)",
    ),
    ("", "Removed parts (1)\n  J1: Plug, pin 1 on Net-(N0), pin 2 on Net-(N8)"),
  )

  groups = List.filled_by(8, bank => {
    names = List.filled_by(8, at => "D{8 * bank + at + 1}").join(", ")
    "  {names} -> {names}: White\n"
  })

  expect notice("J1 Plug - @Conn Net-(N0) Net-(N8); {banks(8, 8)}", "{plug}; {banks(8, 8)}")
    == "The circuit has changed.\n\n{section}\n\nGroups of ambiguous parts (8)\n{groups.join("")}"
}

// Strings of LEDs side by side from net 0 to net 1, each made of like banks, and perhaps a
// resistor.
fn lighting(edit rng: Rng) -> List<Item> {
  (string_count, width) = [(1, 1), (1, rng.between(2, 5)), (rng.between(2, 4), 1)][rng.below(3)]
  (length, has_resistor) = (rng.between(1, 24 / (string_count * width)), rng.chance(0.3))
  var items = List<Item>()
  for string in 0..string_count {
    nets = [0] + List.filled_by(length - 1, at => 2 + string * length + at) + [1]
    for at in 0..length {
      part = if has_resistor and at == 0 { ("100", "R_0603") } else { ("white", "LED") }
      items.extend(List.filled(width, item(part.0, part.1, nets[at..at + 2])))
    }
  }

  items
}

// The last part is a plug on nets 0 and 1. There may be like tabs too.
fn any_board(edit rng: Rng) -> List<Item> {
  items = match rng.below(10) {
    0 => jumble(rng.between(3, 12), rng.between(2, 12), edit rng)
    1 => mesh(2 * rng.between(2, 6), rng.between(2, 3), edit rng)
    2 => rings([rng.between(3, 8)])
    3 => matrix(edit rng)
    4 => appliance(rng.between(1, 4), edit rng)
    else => lighting(edit rng)
  }

  tab_count = if rng.chance(0.3) { 2 } else { 0 }
  tabs = List.filled_by(tab_count, _ => item("tab", "Faston", [rng.below(net_names(items).size)]))
  items + tabs + [item("plug", "PH", [0, 1])]
}

// Edits the plug, or any other part with two pins. A pin may move to a net that nothing is on.
fn revised(take items: List<Item>, change: Edit, edit rng: Rng) -> List<Item> {
  net = rng.below(net_names(items).size)
  choices = List.filled_by(items.size, at => at).filter(at => items[at].nets.size == 2)
  at = if rng.chance(0.5) { items.size - 1 } else { choices[rng.below(choices.size)] }
  match change {
    :reversal => items[at].nets.reverse()
    :removal => items[at] = item("", "", [])
    :move_pin => items[at].nets[rng.below(2)] = net
  }

  items
}

fn expect_no_longer(original: [Item], revised: [Item], edit rng: Rng) {
  made = changes_made(original, revised)

  share = [0.0, 0.0, 0.3, 1.0][rng.below(4)]
  names = partly_labeled(original + revised, share, edit rng)
  (before, after) = (draw(original, names, edit rng).board, draw(revised, names, edit rng).board)
  found = changes_found(before, after)
  expect found.length() <= made.length()
}

test "reversing, removing, adding or moving a pin of a two-pin part takes no extra line" (
  seed: u32,
) {
  set_time_limit(120s)
  var rng = random.new(seed)
  for change in Edit.all {
    original = with_details(any_board(edit rng), if rng.chance(0.3) { 0.3 } else { 0.0 }, edit rng)
    edited = revised(copy original, change, edit rng)
    expect_no_longer(original, edited, edit rng)
    expect_no_longer(edited, original, edit rng)
  }
}
