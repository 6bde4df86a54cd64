// Fitting and named fields: first on examples, and then on generated boards.
import random { Rng }
import server/scenarios { CommandResult }
import ./accounts { changes_found, changes_made, notice }
import ./appliance { Edit, appliance, apply, apply_random_edits }
import ./board { Board, Part }
import ./changes { Changes, Length }
import ./command { expect_case }
import ./fixtures { after_edit, driver, lamp, plugs }
import ./matcher { match_boards }
import ./samples {
  Item, draw, item, jumble, matrix, mesh, net_names, partly_labeled, renumbered, rings,
  with_details,
}

test "a strap that moves to the other of two pads is two fitting lines" with scenarios {
  expected = """
    The circuit has changed.

    Changed fitting (2)
      R1 -> R4: 0R [R_0603] is no longer fitted
      R2 -> R3: 0R [R_0603] is now fitted

    Renamed parts (1)
      J1 -> J2: Power

    """
  expect_case("strap", "", CommandResult { exit_code: 1, stdout: expected })
}

test "channels that trade fitting get a line for each part, though moved pins would be shorter"
    with scenarios {
  expected = """
    The circuit has changed.

    Changed fitting (6)
      K1 -> K2: G5Q is no longer fitted
      K2 -> K1: G5Q is now fitted
      Q1 -> Q2: BC817 is no longer fitted
      Q2 -> Q1: BC817 is now fitted
      R1 -> R2: 1k is no longer fitted
      R2 -> R1: 1k is now fitted

    """
  expect_case("channels", "", CommandResult { exit_code: 1, stdout: expected })
}

test "named fields are compared, in the order of the options" with scenarios {
  expected = """
    The circuit has changed.

    Changed fields (4)
      C1 -> C5: Voltage changes from "" to "50V"
      C1 -> C5: MPN changes from "GRM188" to "CL10B"
      R1 -> R1: MPN changes from "RC0603-10K" to "ERJ3-10K"
      R10 -> R2: MPN changes from "RC0603-22K" to ""

    Renamed parts (1)
      R2 -> R3: 1k

    """
  expect_case("fields", "--field Voltage --field MPN --field Voltage", CommandResult {
    exit_code: 1,
    stdout: expected,
  })
}

test "fitting and fields are reported beside the other changes" with scenarios {
  expected = """
    The circuit has changed.

    Substituted parts (1)
      R2 -> R5: 4k7 becomes 2k2

    Added parts (1)
      R9: 47k [R_0603], not fitted, MPN "RC0603", pin 1 on BASE, pin 2 on GND

    Removed parts (1)
      D1: BZX84, MPN "BZX84-C5V1", pin 1 on KEY, pin 2 on TEMP

    Moved pins (1)
      R1 -> R1: pin 1 moves from +5V to GND

    Changed fitting (2)
      R1 -> R1: 10k is no longer fitted
      R2 -> R5: 2k2 is now fitted

    Changed fields (1)
      R2 -> R5: MPN changes from "RC0603-4K7" to "RC0603-2K2"

    """
  expect_case("mixed", "--field MPN", CommandResult { exit_code: 1, stdout: expected })
}

test "a fitting line describes whichever of the two parts is fitted" {
  marked = lamp.replace("R1 1k", "R7 2k dnp")
  expect notice(lamp, marked)
    .ends_with("fitting (1)\n  R1 -> R7: 1k [R_0603] is no longer fitted\n")
  expect notice(marked, lamp).ends_with("fitting (1)\n  R7 -> R1: 1k [R_0603] is now fitted\n")
}

test "a part that isn't fitted still has its wiring compared" {
  marked = driver.replace("D1 1N4148", "D1 1N4148 dnp")
  expect notice(marked, marked).starts_with("The circuit is unchanged.")
  expect notice(marked, marked.replace("SOD V LOAD", "SOD LOAD V")).contains("Moved pins (2)")
}

test "an added or removed part says if it's not fitted, and gets no fitting line" {
  expect after_edit("; C1", "; R9 47k R_0603 BASE G dnp; C1")
    == ["R9: 47k [R_0603], not fitted, pin 1 on BASE, pin 2 on G"]
  expect notice("{lamp}; H1 hole M3 dnp", lamp).ends_with("(1)\n  H1: hole [M3], not fitted\n")
}

test "an added part gives its fields that aren't empty, in the order that they were named" {
  expect notice("", "H1 hole M3 Voltage=5 MPN=x").ends_with("[M3], MPN \"x\", Voltage \"5\"\n")
  expect notice("", "H1 hole M3 Voltage=5 MPN=").ends_with("[M3], Voltage \"5\"\n")
}

test "a part with new details and a moved pin is still one part" {
  expect after_edit("R_0603 V PROBE", "R_0603 G PROBE dnp MPN=a") == [
    "R2 -> R2: pin 1 moves from V to G",
    "R2 -> R2: 10k [R_0603] is no longer fitted",
    `R2 -> R2: MPN changes from "" to "a"`,
  ]

  // A removal and an addition would take as many lines about wiring, and none about fitting.
  expect after_edit("SOD V LOAD", each("SOD G BASE dnp", "SOD LOAD V dnp")).last()
    == "D1 -> D1: 1N4148 [SOD] is no longer fitted"
}

test "details decide which of two like parts has moved, and which was removed" {
  (moved, removed, first, second) = each(("R1", "R2", "dnp", ""), ("R2", "R1", "", "dnp"))
  text = notice(
    "{plugs}; R1 1k R_0603 A G {first}; R2 1k R_0603 B G {second}",
    "{plugs}; R9 1k R_0603 C G dnp",
  )
  expect text.contains("\n  {moved} -> R9: pin 1 moves") and text.contains("\n  {removed}: 1k")
  expect not text.contains("ambiguous") and not text.contains("Changed fitting")
}

test "details decide between a substitution and a moved pin, if each takes one line" {
  before = "{plugs}; R1 10k R_0603 A G MPN=a; R2 4k7 R_0603 B G MPN=b"
  expect notice(before, "{plugs}; R9 10k R_0603 B G MPN=a").contains("R1 -> R9: pin 1 moves")
  expect notice(before, "{plugs}; R9 10k R_0603 B G MPN=b").contains("R2 -> R9: 4k7")
}

test "look-alikes that differ in fitting or a named field aren't grouped" with scenarios {
  expected = """
    The circuit is unchanged.

    Groups of ambiguous parts (1)
      C1, C2 -> C3, C4: 100n

    Renamed parts (2)
      C3 -> C1: 100n
      C4 -> C2: 100n

    """
  expect_case("look-alikes", "--field MPN", CommandResult { exit_code: 0, stdout: expected })
}

test "if one of two look-alikes stops being fitted, they're grouped" with scenarios {
  expected = """
    The circuit has changed.

    Changed fitting (1)
      D2 -> D2 (ambiguous): Red is no longer fitted

    Groups of ambiguous parts (2)
      D1, D2 -> D1, D2: Red
      R1, R2 -> R1, R2: 470

    """
  expect_case("lamps", "", CommandResult { exit_code: 1, stdout: expected })
}

// The notice for capacitors side by side, with these details. The old are C1 on, and the new C5 on.
fn side_by_side(before: [Text], after: [Text]) -> Text {
  sketches = [(before, 1), (after, 5)].map(((details, first)) => {
    parts = List.filled_by(details.size, at => "C{first + at} 1n C V G {details[at]}")
    "J1 plug XH V G; {parts.join("; ")}"
  })

  notice(sketches[0], sketches[1])
}

test "a look-alike that changes is grouped only with those that could have been the one" {
  expect side_by_side(["MPN=a", "MPN=b", "MPN=a"], ["MPN=b", "MPN=a", "MPN=c"]) == """
    The circuit has changed.

    Changed fields (1)
      C3 -> C7 (ambiguous): MPN changes from "a" to "c"

    Groups of ambiguous parts (1)
      C1, C3 -> C6, C7: 1n [C]

    Renamed parts (1)
      C2 -> C5: 1n [C]

    """
}

test "look-alikes that all differ are grouped if two accounts of them are as short" {
  group = "Groups of ambiguous parts (1)\n  C1, C2 -> C5, C6: 1n [C]\n"
  expect side_by_side(["MPN=a", "MPN=b"], ["MPN=c", "MPN=d"]).ends_with(group)
  expect side_by_side(["MPN=a", "MPN=b"], ["MPN=a", "MPN=a dnp"]).ends_with(group)
  expect not side_by_side(["MPN=a", "MPN=b"], ["MPN=b dnp", "MPN=a dnp"]).contains("ambiguous")
}

fn length(before: Board, after: Board) -> Length { changes_found(before, after).length() }

// Like channels on the same two rails, each with a resistor and some LEDs side by side.
fn lamps(channel_count: Size, led_count: Size) -> List<Item> {
  var items: List<Item> = [item("plug", "XH", [0, 1])]
  for net in 2..2 + channel_count {
    items.push(item("1k", "R_0603", [0, net]))
    items.extend(List.filled(led_count, item("red", "LED", [1, net])))
  }

  items
}

fn any_board(edit rng: Rng) -> List<Item> {
  match rng.below(6) {
    0 => jumble(rng.between(3, 20), rng.between(1, 8), edit rng)
    1 => mesh(2 * rng.between(2, 6), 3, edit rng)
    2 => rings(List.filled_by(rng.between(1, 3), _ => rng.between(2, 6)))
    3 => matrix(edit rng)
    4 => lamps(rng.between(1, 6), rng.between(1, 4))
    else => appliance(rng.between(1, 8), edit rng)
  }
}

test "renaming is never a change, even among look-alikes that differ only in their details" (
  seed: u32,
) {
  set_time_limit(120s)
  var rng = random.new(seed)
  items = with_details(any_board(edit rng), rng.float(), edit rng)
  expect length(renumbered(items, edit rng), renumbered(items, edit rng))
    == Length { wiring_lines: 0, detail_lines: 0 }
}

// How many parts there are of each kind with each set of details.
fn parts_list(board: Board) -> List<(Text, Bool, Text, Text)> {
  board.parts
    .map(
      part => (
        part.written_value,
        part.is_fitted,
        Text(part.field("MPN")),
        Text(part.field("Voltage")),
      )
    )
    .sorted()
}

test "new details are never hidden, and never show as another kind of change" (seed: u32) {
  set_time_limit(120s)
  var rng = random.new(seed)
  original = with_details(any_board(edit rng), rng.float(), edit rng)
  before = renumbered(original, edit rng)
  after = renumbered(with_details(copy original, rng.float(), edit rng), edit rng)
  Length { wiring_lines, detail_lines } = length(before, after)
  expect wiring_lines == 0
  expect detail_lines > 0 or parts_list(before) == parts_list(after)
}

// The model tries every way to pair the parts of two boards that are wired alike.
data Attempt { parts: List<Size> = [], nets: Map<Size, Size> = Map() }

fn with_part(attempt: Attempt, was: Part, now: Part, at: Size, is_turned: Bool) -> Attempt? {
  if was.kind != now.kind or was.pins.size != now.pins.size { return none }
  var nets = copy attempt.nets
  for pin, net in was.pins {
    other = try now.pins.get(if not is_turned { pin } else if pin == "1" { "2" } else { "1" })
    if nets.any((from, to) => (from == net) != (to == other)) { return none }
    nets[net] = other
  }

  Attempt { parts: attempt.parts + [at], nets }
}

fn pairings(before: Board, after: Board, attempt: Attempt = Attempt {}) -> List<List<Size>> {
  was = before.parts.get(attempt.parts.size) else return [copy attempt.parts]
  var found = List<List<Size>>()
  for at, now in after.parts {
    for is_turned in [false, true] {
      if attempt.parts.has(at) or (is_turned and not was.kind.is_plain) { continue }
      longer = with_part(attempt, was, now, at, is_turned) else continue
      found += pairings(before, after, longer)
    }
  }

  found
}

fn detail_lines(before: Board, after: Board, pairing: [Size]) -> Int {
  var lines = 0
  for a, b in pairing {
    (was, now) = (before.parts[a], after.parts[b])
    lines += ["MPN", "Voltage"].count(name => was.field(name) != now.field(name))
    if was.is_fitted != now.is_fitted { lines += 1 }
  }

  lines
}

fn small_board(edit rng: Rng) -> List<Item> {
  match rng.below(5) {
    0 => jumble(rng.between(3, 7), rng.between(1, 4), edit rng)
    1 => mesh(4, 3, edit rng)
    2 => rings([rng.between(2, 4)])
    3 => List.filled_by(3 * rng.between(2, 3), at => item("red", "LED", [at % 3, 3 + at / 3]))
    else => lamps(rng.between(2, 3), rng.between(1, 2))
  }
}

// The names of these nets are all made up, so they decide nothing.
fn unlabeled(items: [Item], edit rng: Rng) -> Board {
  draw(items, net_names(items).map(name => "Net-({name})"), edit rng).board
}

test "new details take the fewest lines that any pairing gives, and only ties are grouped" (
  seed: u32,
) {
  set_time_limit(120s)
  var rng = random.new(seed)
  original = with_details(small_board(edit rng), rng.float(), edit rng)
  before = unlabeled(original, edit rng)
  after = unlabeled(with_details(copy original, rng.float(), edit rng), edit rng)
  all = pairings(before, after)
  fewest =
    all.map(pairing => detail_lines(before, after, pairing)).min() else panic("they're alike")
  outcome = match_boards(before, after)
  expect Changes.between(before, after, outcome.matching).length()
    == Length { wiring_lines: 0, detail_lines: fewest }

  best = all.filter(pairing => detail_lines(before, after, pairing) == fewest)
  for a in 0..before.parts.size {
    has_choice = best.any(pairing => pairing[a] != best[0][a])
    expect outcome.ambiguous_parts.has_old(a) == has_choice
  }
}

// The search promises no shortest notice here, so this uses fixed seeds.
test "new details in a matrix or a ring aren't reported as more than they were" {
  set_time_limit(120s)
  for seed in 0..80 {
    var rng = random.new(seed)
    items = match seed % 4 {
      0 => rings([rng.between(5, 30)])
      1 => List.filled_by(100, at => item("red", "LED", [at / 10, 10 + at % 10]))
      else => matrix(edit rng)
    }

    share = [0.0, 0.05, 0.2, 1.0][rng.below(4)]
    original = with_details(items, share, edit rng)
    var revised = copy original
    for _ in 0..rng.between(1, 3) {
      at = rng.below(original.size)
      revised[at] = with_details([original[at]], 1.0, edit rng)[0]
    }

    found = length(unlabeled(original, edit rng), unlabeled(revised, edit rng))
    expect found <= changes_made(original, revised).length()
  }
}

// A board with details, and a revision of both its wiring and its details.
fn revision(edit rng: Rng) -> (List<Item>, List<Item>) {
  original = with_details(any_board(edit rng), rng.float(), edit rng)
  var revised = with_details(copy original, rng.float() / 2.0, edit rng)
  apply_random_edits(rng.between(1, 4), edit revised, edit rng)
  (original, revised)
}

fn without_details(items: [Item]) -> List<Item> {
  items.map(entry => Item { ..entry, details: "" })
}

fn expect_no_more_rewiring(seed: u32) {
  var rng = random.new(seed)
  (original, revised) = revision(edit rng)
  share = [0.0, 0.5, 1.0][rng.below(3)]
  names = partly_labeled(original + revised, share, edit rng)
  var new_names = copy names
  if rng.chance(0.3) { rng.shuffle(edit new_names) }
  counts = [(original, revised), (without_details(original), without_details(revised))].map(
    ((was, now)) => {
      length(draw(was, names, edit rng).board, draw(now, new_names, edit rng).board).wiring_lines
    }
  )

  // Details can set off a second search, which follows the labels and may find a shorter account.
  expect if share == 0.0 { counts[0] == counts[1] } else { counts[0] <= counts[1] }
}

test "on a rewired board, details never add to the lines about wiring" (seed: u32) {
  set_time_limit(120s)
  expect_no_more_rewiring(seed)
}

test "details that lead a poor account back to the labels don't add to the lines about wiring" {
  expect_no_more_rewiring(906)
}

// The search promises no shortest notice, so this uses fixed seeds.
test "one edit and some new details are never reported as more than they were" {
  set_time_limit(120s)
  change = each(Edit.all)
  for seed in 0..60 {
    var rng = random.new(seed)
    items = if seed % 2 == 0 { appliance(6, edit rng) } else { lamps(4, 1) }
    original = with_details(items, 0.5, edit rng)
    var revised = with_details(copy original, 0.2, edit rng)
    apply(change, edit revised, edit rng)
    expect length(unlabeled(original, edit rng), unlabeled(revised, edit rng))
      <= changes_made(original, revised).length()
  }
}
