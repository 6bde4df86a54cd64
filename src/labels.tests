// Which names are labels, and when the notice follows them or goes against them.
import random { Rng }
import server/scenarios { CommandResult, run_command, write_file }
import ./accounts { changes_made, notice, with_fixed_names }
import ./appliance { appliance, apply_random_edits }
import ./board { Board }
import ./changes { Changes }
import ./command { expect_case, with_tool }
import ./fixtures { relays }
import ./matcher { match_boards }
import ./samples { Item, draw, item, jumble, matrix, net_names, partly_labeled }
import ./sketch { board_of }

// The labels that count, if each board has a pair of plugs joined by nets with these names.
fn counted(old_names: [Text], new_names: [Text]) -> List<Text?> {
  var before = board_of("J1 plug XH A B C; J2 plug PH A B C"), after = copy before
  (before.nets, after.nets) = (old_names, new_names)
  wiring = Wiring.of(before, after)
  pairs(wiring).map(((a, b)) => {
    expect wiring.nodes[a].net_name == wiring.nodes[b].net_name
    wiring.nodes[a].net_name
  })
}

test "a label counts only if it's on just one connection in each file" {
  expect counted(["A", "B", "C"], ["C", "D", "A"]) == ["A", "C"]
  expect counted(["A", "A", "C"], ["A", "B", "C"]) == ["C"]
  expect counted(["A", "B", "C"], ["A", "A", "C"]) == ["C"]
  expect counted(["A", "A", "C"], ["B", "B", "C"]) == ["C"]

  automatic: List<Text> = ["Net-(J1-Pad1)", "unconnected-(J1-Pad2)", "#3"]
  expect counted(automatic, automatic) == []
}

// If the bound were too high, an account that follows the labels would be passed over.
test "no account that follows the labels is shorter than the bound" (seed: u32) {
  var rng = random.new(seed)
  original = if rng.chance(0.5) {
    appliance(rng.between(1, 4), edit rng)
  } else {
    jumble(rng.between(3, 8), 6, edit rng)
  }

  var revised = copy original
  apply_random_edits(rng.below(5), edit revised, edit rng)
  (before, after) = (with_fixed_names(original), with_fixed_names(revised))
  expect fewest_lines(Wiring.of(before, after)) <= changes_made(original, revised).wiring_lines()
}

test "labels that merely trade places are renames" {
  traded = relays.replace("IO1", "T").replace("IO2", "IO1").replace(" T", " IO2")
  renames = "Renamed connections (2)\n  IO1 -> IO2\n  IO2 -> IO1\n"
  expect notice(relays, traded) == "The circuit is unchanged.\n\n{renames}"
  expect notice(relays, traded.replace("R3 10k", "R3 22k"))
    == "The circuit has changed.\n\nSubstituted parts (1)\n  R3 -> R3: 10k becomes 22k\n\n{renames}"
}

test "like channels that trade values are renames" with scenarios {
  expected = """
    The circuit is unchanged.

    Renamed parts (4)
      D1 -> D2: Red
      D2 -> D1: Green
      J1 -> J2: Tab
      J2 -> J1: Tab

    Renamed connections (2)
      RUN -> WAIT
      WAIT -> RUN

    """
  expect_case("colors", "", CommandResult { exit_code: 0, stdout: expected })
}

fn four_plugs(nets: Str) -> Text {
  List.filled_by(4, at => "J{at + 1} plug{at} XH {nets[at..at + 1]} V G").join(";")
}

test "net names decide between two accounts that are equally short" {
  expect notice(four_plugs("AABB"), four_plugs("BAAB"))
    .ends_with("(2)\n  J1 -> J1: pin 1 moves from A to B\n  J3 -> J3: pin 1 moves from B to A\n")
  expect notice(four_plugs("AABB"), four_plugs("ABBA"))
    .ends_with("(2)\n  J2 -> J2: pin 1 moves from A to B\n  J4 -> J4: pin 1 moves from B to A\n")
}

test "of two accounts that are equally short, the labels' wins, even if it's the less likely" {
  wired = "U1 mcu QFN V G A B; J1 plug XH V G; K1 relay G5Q A V G; Q1 npn SOT B V G"
  expect notice(wired, wired.replace("G5Q A", "G5Q B").replace("SOT B", "SOT A"))
    .ends_with("(2)\n  K1 -> K1: pin 1 moves from A to B\n  Q1 -> Q1: pin 1 moves from B to A\n")
}

test "a label is followed even to a connection that has none of its old pins" {
  expect notice(
    "J1 plug XH V G; U1 mcu QFN V G A; TP1 pad TP A",
    "J1 plug XH V G A; U1 mcu QFN V G; D1 red LED G A",
  ).contains("J1 -> J1: pin 3 moves from no connection to A\n")
}

// The second controller keeps just under half of the pins, so it's no substitute.
test "a label isn't given up to make a substitute of a part that has too little in common" {
  nets = ["#1", "#2", "#3", "#4", "#5", "LAMP"]
  loads = List.filled_by(6, at => "D{at} led{at} LED G {nets[at]}").join("; ")
  frame = "J1 plug XH V G; {loads}"
  text = notice(
    "{frame}; U1 mcu QFN V G {nets.join(" ")}",
    "{frame}; U1 mcu2 QFN V G #1 #3 LAMP #4 #5 #6 #2 #7 #8; J2 debug PH G V #7 #6 #8",
  )
  expect text.contains("Added parts (2)") and not text.contains("Moved pins")
}

const two_lamps =
  "J1 plug XH V G; R1 1k R_0603 V RUN; D1 red LED G RUN; R2 1k R_0603 V WAIT; D2 red LED G WAIT"

test "labels that trade places on like channels are renames, even if only one is fitted" {
  expect notice(
    two_lamps.replace("D1 red", "D1 red dnp"),
    two_lamps.replace("D2 red", "D2 red dnp"),
  ).ends_with("Renamed connections (2)\n  RUN -> WAIT\n  WAIT -> RUN\n")
}

test "labels are followed if going against them saves no line about details" {
  before = two_lamps.replace("D1 red", "D1 red MPN=a").replace("D2 red", "D2 red MPN=b")
  text = notice(before, before.replace("MPN=a", "MPN=d").replace("MPN=b", "MPN=c"))
  expect text.contains(`D1 -> D1 (ambiguous): MPN changes from "a" to "d"`)
  expect text.contains(`D2 -> D2 (ambiguous): MPN changes from "b" to "c"`)
}

test "labels aren't followed for fewer lines about details, if that takes more about wiring" {
  before =
    two_lamps.replace("XH V G", "XH V G RUN WAIT").replace("D1 red", "D1 red dnp MPN=a Voltage=5")
  text = notice(before, before.replace("V G RUN WAIT", "V G WAIT RUN"))
  expect text.contains("Changed fields (4)") and not text.contains("Moved pins")
}

test "a name that KiCad made from a part's name decides nothing" {
  names = ["Net-(J1-Pad1)", "Net-(J3-Pad1)"]
  before = four_plugs("AABB").replace(" A ", " {names[0]} ").replace(" B ", " {names[1]} ")
  blamed = [0, 1].map(first => {
    after =
      four_plugs("BAAB").replace(" A ", " {names[first]} ").replace(" B ", " {names[1 - first]} ")
    notice(before, after).contains("J1 -> J1: pin 1 moves")
  })

  expect blamed[0] == blamed[1]
}

fn with_nets(nets: [(Int, Str)]) -> Text {
  parts = ["A", "B", "C", "D"].map(
    name => `<comp ref="NAME"><value>NAME</value></comp>`.replace("NAME", name)
  )
  listed = nets.map(((code, members)) => {
    nodes = members.words().map(name => "<node ref=\"{name}\" pin=\"1\"/>")
    "<net code=\"{code}\" name=\"\">{nodes.join("")}</net>"
  })

  "<export><components>{parts.join("")}</components><nets>{listed.join("")}</nets></export>"
}

test "connections with no names aren't listed as renamed when they're renumbered" with scenarios {
  with_tool(() => {
    write_file("a", with_nets([(1, "A B"), (2, "C D")]))
    write_file("b", with_nets([(2, "A B"), (1, "C D")]))
    expect run_command("a b") == CommandResult { stdout: "The circuit is unchanged.\n" }
  })
}

test "the numbers of connections with no names don't decide which part is blamed" with scenarios {
  with_tool(() => {
    write_file("a", with_nets([(1, "A B"), (2, "C D")]))
    write_file("b", with_nets([(1, "A D"), (2, "C B")]))
    write_file("c", with_nets([(2, "A D"), (1, "C B")]))
    expect run_command("a b").stdout.contains("A -> A")
      == run_command("a c").stdout.contains("A -> A")
  })
}

fn follows_labels(matching: Matching, before: Board, after: Board) -> Bool {
  for a, name in before.nets {
    is_on_one_each = [before, after].all(board => board.nets.count(other => other == name) == 1)
    if not name.starts_with("Net-(") and is_on_one_each {
      if matching.nets.to_new[a] != after.nets.find(name) { return false }
    }
  }

  true
}

// Labels all of the nets, or about half of them.
fn some_labels(items: [Item], edit rng: Rng) -> List<Text> {
  share = if rng.chance(0.5) { 1.0 } else { 0.5 }
  partly_labeled(items, share, edit rng)
}

type Revision = many_edits | new_controller | larger_controller | gain_and_loss | edited_matrix

// Returns the original and the revised board.
fn drawn(revision: Revision, edit rng: Rng) -> (List<Item>, List<Item>) {
  var original = if revision is :edited_matrix {
    matrix(edit rng)
  } else {
    appliance(rng.between(3, 8), edit rng)
  }

  var revised = copy original
  match revision {
    :many_edits => apply_random_edits(8, edit revised, edit rng)
    :new_controller => {
      revised[0].value = "other"
      rng.shuffle(edit revised[0].nets)
      revised.push(item("debug", "PH", [1, 0, revised[0].nets[2]]))
    }
    :larger_controller => {
      spare = List.filled_by(3, at => net_names(original).size + at)
      revised[0] = item("other", "QFP", original[0].nets + spare)
      count = revised[0].nets.size
      for _ in 0..rng.below(4) { revised[0].nets.swap(rng.below(count), rng.below(count)) }
      revised.push(item("debug", "PH", [1, 0] + spare))
    }
    :gain_and_loss => {
      // Without the connector, only the controller's pins tell like channels apart.
      original[1] = item("", "", [])
      revised[1] = item("", "", [])
      gained = rng.between(2, original.size - 1)
      beside = revised.last_where(part => part.value == revised[gained].value)
        else panic("a part is like itself")
      original.push(item("47k", "R_0603", beside.nets[..2]))
      original[gained] = item("", "", [])
    }
    :edited_matrix => {
      revised[rng.below(original.size)].value = "green"
      revised[rng.below(original.size)].nets.reverse()
    }
  }

  (original, revised)
}

// The search promises no shortest notice, so this uses fixed seeds.
test "a notice that goes against the labels is shorter than the engineer's, which follows them" {
  set_time_limit(120s)
  revision = each(Revision.all)
  for seed in 0..150 {
    var rng = random.new(seed)
    (original, revised) = drawn(revision, edit rng)
    made = changes_made(original, revised)

    names = some_labels(original + revised, edit rng)
    (before, after) = (draw(original, names, edit rng).board, draw(revised, names, edit rng).board)
    matching = match_boards(before, after).matching
    if not follows_labels(matching, before, after) {
      expect Changes.between(before, after, matching).wiring_lines() < made.wiring_lines()
    }
  }
}
