import random { Rng }
import ./accounts { changes_found, changes_made }
import ./appliance { Edit, add_keypad, appliance, apply }
import ./changes { Changes, is_reversed }
import ./samples {
  Item, draw, draw_renamed, item, jumble, matrix, mesh, net_names, renumbered, rings,
}

fn is_same(before: Board, after: Board) -> Bool { changes_found(before, after).is_empty() }

fn survives_renumbering(items: [Item], seed: Int) -> Bool {
  var rng = random.new(seed)
  is_same(renumbered(items, edit rng), renumbered(items, edit rng))
}

test "renumbering a random board changes nothing" (seed: u32) {
  var rng = random.new(seed)
  expect survives_renumbering(jumble(rng.below(30), rng.between(1, 20), edit rng), seed)
}

test "renumbering a mesh, in which everything looks alike, changes nothing" (seed: u32) {
  var rng = random.new(seed)
  expect survives_renumbering(mesh(2 * rng.between(1, 10), rng.between(2, 4), edit rng), seed)
}

test "rings of different sizes aren't mixed up" {
  expect survives_renumbering(rings([3, 6, 3, 4, 6, 5, 3, 4]), each(0..20))
}

test "two rings of three aren't a ring of six, however many other rings there are" {
  var rng = random.new(1)
  others = List.filled(20, Size(4))
  before = renumbered(rings(others + [3, 3]), edit rng)
  expect not is_same(before, renumbered(rings(others + [6]), edit rng))
}

test "renumbering a matrix of lamps changes nothing" {
  lamps = List.filled_by(144, at => item("red", "LED", [at / 12, 12 + at % 12]))
  expect survives_renumbering(lamps, each(0..3))
}

// The model: two boards are the same if some renaming of the nets gives the same list of parts.
fn listing(board: Board, names: [Int]) -> List<(Text, Text, List<Int>)> {
  board.parts.map(part => {
    var nets = ["1", "2", "3"].map(pin => part.pins.get(pin).map(net => names[net]) else -1)
    if part.kind.footprint == "R_0603" { nets.sort() }
    (part.written_value, part.kind.footprint, nets)
  })
}

fn as_they_are(board: Board) -> List<Int> { List.filled_by(board.nets.size, net => net) }

// Tries every renaming that begins with `names`.
fn renamings_that_fit(before: Board, after: Board, names: [Int] = []) -> List<List<Int>> {
  if before.nets.size != after.nets.size { return [] }
  if names.size < before.nets.size {
    unused = as_they_are(after).filter(net => not names.has(net))
    return unused.flat_map(net => renamings_that_fit(before, after, names + [net]))
  }

  fits = listing(before, names).sorted() == listing(after, as_they_are(after)).sorted()
  if fits { [copy names] } else { [] }
}

test "a change is reported exactly when no renaming explains it" (seed: u32) {
  var rng = random.new(seed)
  var items = if rng.chance(0.5) { mesh(4, 3, edit rng) } else { jumble(5, 4, edit rng) }
  before = renumbered(items, edit rng)

  // Two pins trade nets, which is often the same circuit again.
  (first, second) = (rng.below(items.size), rng.below(items.size))
  net = items[first].nets[0]
  items[first].nets[0] = items[second].nets[1]
  items[second].nets[1] = net
  after = renumbered(items, edit rng)
  expect is_same(before, after) == not renamings_that_fit(before, after).is_empty()
}

test "every part that has a twin is ambiguous" (seed: u32) {
  var rng = random.new(seed)
  var items = jumble(rng.between(1, 12), 6, edit rng)
  twin = item("twin", "C_0603", [rng.below(6), rng.below(6)])
  items.extend([twin, twin])
  before = renumbered(items, edit rng)
  outcome = match_boards(before, renumbered(items, edit rng))
  for a, part in before.parts {
    if part.written_value == "twin" { expect outcome.ambiguous_parts.has_old(a) }
  }
}

// A part's group has to be all of the parts that some renaming takes it to, and no others.
fn expect_exact_groups(items: [Item], edit rng: Rng) {
  (before, after) = (renumbered(items, edit rng), renumbered(items, edit rng))
  outcome = match_boards(before, after)
  renamed = renamings_that_fit(before, after).map(names => listing(before, names))
  targets = listing(after, as_they_are(after))
  images = List.filled_by(before.parts.size, a => {
    List.filled_by(targets.size, b => b).filter(b => renamed.any(parts => parts[a] == targets[b]))
  })

  for a, possible in images {
    expect outcome.ambiguous_parts.has_old(a) == (possible.size > 1)
    if outcome.ambiguous_parts.groups.first_where(group => group.before.has(a)) is some(group) {
      expect group.after == possible
      expect group.before == List.filled_by(images.size, c => c).filter(c => images[c] == possible)
    } else {
      expect outcome.matching.parts.to_new[a] == possible[0]
    }
  }
}

test "the ambiguous groups are those that trying every renaming gives" (seed: u32) {
  set_time_limit(120s)
  var rng = random.new(seed)
  items = match rng.below(4) {
    0 => jumble(rng.between(1, 8), rng.between(1, 5), edit rng)
    1 => mesh(rng.between(2, 6), rng.between(2, 4), edit rng)
    2 => mesh(6, 3, edit rng)
    else => rings([rng.between(1, 3), rng.between(1, 2)])
  }

  expect_exact_groups(items, edit rng)
}

test "the rungs of a prism are told from its triangles, which rounds alone can't do" {
  var rng = random.new(each(0..4))
  edges = [[0, 1], [1, 2], [2, 0], [3, 4], [4, 5], [5, 3], [0, 3], [1, 4], [2, 5]]
  expect_exact_groups(edges.map(ends => item("1k", "R_0603", ends)), edit rng)
}

fn group_sizes(items: [Item], seed: Int) -> List<Int> {
  var rng = random.new(seed)
  outcome = match_boards(renumbered(items, edit rng), renumbered(items, edit rng))
  outcome.ambiguous_parts.groups.map(group => group.before.size).sorted()
}

test "rings of different sizes aren't in one group" {
  expect group_sizes(rings([3, 7, 3, 4]), each(0..4)) == [4, 4, 6, 6, 7, 7]
}

// This is the Frucht graph, in which every net has three resistors and yet nothing is symmetric.
test "parts that look alike from nearby aren't ambiguous if the whole board tells them apart" {
  chords =
    [[0, 7], [1, 11], [2, 10], [3, 5], [4, 9], [6, 8]].map(ends => item("1k", "R_0603", ends))
  ring = List.filled_by(12, at => item("1k", "R_0603", [at, (at + 1) % 12]))
  expect group_sizes(ring + chords, each(0..4)) == []
}

// Chang's graphs have a net for each pair of eight points, and a resistor between two pairs that
// share a point, except that this is the other way round if just one of the two is `switched`. All
// nets look the same even with any one singled out, so the greedy search goes astray.
fn chang_graph(switched: [(Int, Int)]) -> List<Item> {
  var pairs = List<(Int, Int)>(), items = List<Item>()
  for high in 0..8 {
    for low in 0..high { pairs.push((low, high)) }
  }

  for second, (c, d) in pairs {
    for first, (a, b) in pairs[..second] {
      share_a_point = a == c or a == d or b == c or b == d
      if share_a_point == (switched.has((a, b)) == switched.has((c, d))) {
        items.push(item("1k", "R_0603", [first, second]))
      }
    }
  }

  items
}

test "boards that mislead the greedy search are still matched exactly, and grouped" {
  set_time_limit(120s)
  seed = each(0..4)
  items = chang_graph([(0, 1), (2, 3), (4, 5), (6, 7)])
  expect survives_renumbering(items, seed)
  expect group_sizes(items, seed) == [24, 48, 96]
}

test "all of the lamps in a matrix are in one group" {
  expect group_sizes(List.filled_by(144, at => item("red", "LED", [at / 12, 12 + at % 12])), 1)
    == [144]
}

fn line_count(changes: Changes) -> Int {
  changes.added.size + changes.counterparts.sum(entry => match entry {
    some(found) => found.moved.size + if found.is_substituted { 1 } else { 0 }
    none => 1
  })
}

// Renumbers everything. Returns how many more lines the notice has than one that was written by
// someone who knew the edits.
fn excess_over(original: [Item], revised: [Item], edit rng: Rng) -> Int {
  made = changes_made(original, revised)
  (before, after) = (renumbered(original, edit rng), renumbered(revised, edit rng))
  found = changes_found(before, after)
  line_count(found) - line_count(made)
}

fn excess_lines(channel_count: Size, edits: [Edit], seed: Int) -> Int {
  var rng = random.new(seed)
  original = appliance(channel_count, edit rng)
  var revised = copy original
  for change in edits { apply(change, edit revised, edit rng) }
  excess_over(original, revised, edit rng)
}

// The search promises no shortest notice, so these use fixed seeds, and catch it getting worse.
test "one edit is never reported as more than it was" {
  set_time_limit(120s)
  (change, channel_count) = (each(Edit.all), Size(each(3, 16)))
  for seed in 0..120 { expect excess_lines(channel_count, [change], seed) <= 0 }
}

test "six edits at once are found on a busy board" {
  set_time_limit(120s)
  for seed in 0..60 { expect excess_lines(16, Edit.all, seed) <= 0 }
}

test "a part that's both replaced and rewired is never reported as more than that" {
  set_time_limit(120s)
  for seed in 0..200 {
    var rng = random.new(seed)
    original = appliance(rng.between(2, 8), edit rng)
    var revised = copy original

    // The controller and the connector come first, and have the most neighbors to blame.
    edit part = revised[rng.below(if rng.chance(0.5) { 2 } else { original.size })]
    part.value = "other"
    (first, second) = (rng.below(part.nets.size), rng.below(part.nets.size))
    if rng.chance(0.5) {
      part.nets.swap(first, second)
    } else {
      part.nets[first] = original[0].nets[rng.below(4)]
    }

    expect excess_over(original, revised, edit rng) <= 0
  }
}

test "a part that one channel loses isn't confused with one that a like channel gains" {
  set_time_limit(120s)
  for seed in 0..200 {
    var rng = random.new(seed)
    var original = appliance(rng.between(4, 10), edit rng)

    // Without the connector, only the controller's pins tell like channels apart.
    _ = original.remove(1)
    lost = rng.between(1, original.size - 1)
    beside = original.last_where(part => part.value == original[lost].value) else continue
    var revised = original + [item("47k", "R_0603", beside.nets[..2])]
    revised[lost] = item("", "", [])
    expect excess_over(original, revised, edit rng) <= 0
  }
}

test "a change to every part of one kind is never reported as more than that" {
  set_time_limit(120s)
  for seed in 0..100 {
    var rng = random.new(seed)
    var original = appliance(rng.between(1, 6), edit rng)
    add_keypad(edit original, rng.between(2, 4), rng.between(2, 4))
    chosen = original[rng.between(2, original.size - 1)].value
    (is_replaced, is_turned) = [(true, false), (false, true), (true, true)][rng.below(3)]
    var revised = copy original
    for edit part in revised {
      if part.value != chosen { continue }
      if is_replaced { part.value = "other" }
      if is_turned { part.nets.swap(0, 1) }
    }

    expect excess_over(original, revised, edit rng) <= 0
  }
}

test "on a board whose wiring is symmetric, changes are never reported as more than they were" {
  set_time_limit(120s)
  is_widespread = each(false, true)
  for seed in 0..80 {
    var rng = random.new(seed)
    original = match seed % 8 {
      0 => mesh(2 * rng.between(3, 8), 3, edit rng)
      1 => rings([rng.between(3, 12)])
      else => matrix(edit rng)
    }

    // Either a few parts change, or all of those with one footprint.
    chosen = List.filled_by(rng.between(1, 3), _ => rng.below(original.size))
    is_turned = rng.chance(0.5)
    var revised = copy original
    for at, part in original {
      if chosen.has(at) or (is_widespread and part.footprint == original[chosen[0]].footprint) {
        if is_turned { revised[at].nets.reverse() } else { revised[at].value = "green" }
      }
    }

    expect excess_over(original, revised, edit rng) <= 0
    expect excess_over(revised, original, edit rng) <= 0
  }
}

// The values of the parts that the notice says were changed, added or removed.
fn blamed(original: [Item], revised: [Item], edit rng: Rng) -> Set<Text> {
  (before, after) = (renumbered(original, edit rng), renumbered(revised, edit rng))
  changes = changes_found(before, after)
  var values = Set.of(changes.added.map(b => after.parts[b].written_value))
  for a, entry in changes.counterparts {
    if not (entry is some(found) and found.is_unchanged()) {
      values.add(before.parts[a].written_value)
    }
  }

  values
}

test "a new controller with another pinout leaves the rest of the board unchanged" {
  set_time_limit(120s)
  channel_count = Size(each(8, 40, 100))
  for seed in 0..10 {
    var rng = random.new(seed)
    original = appliance(channel_count, edit rng)
    var revised = copy original
    revised[0] = item("other", "QFN", original[0].nets)
    rng.shuffle(edit revised[0].nets)
    expect Set.of<Text>(["mcu", "other"]).has_all(blamed(original, revised, edit rng))
  }
}

test "any diode on a board is reported by name when it's reversed" (seed: u32) {
  var rng = random.new(seed)
  var items = appliance(8, edit rng)
  at = items.find_last_where(entry => entry.footprint == "SOD" or entry.footprint == "LED")
    else return
  before = renumbered(items, edit rng)
  items[at].nets.reverse()
  after = renumbered(items, edit rng)
  matching = match_boards(before, after).matching
  changes = Changes.between(before, after, matching)
  expect line_count(changes) == 2
  for a, entry in changes.counterparts {
    if entry is some(found) and not found.is_unchanged() {
      expect before.parts[a].written_value == items[at].value
      expect is_reversed(before.parts[a], after.parts[found.part], matching.nets)
    }
  }
}

// Adds a diode, as the last item, between two new pins of the controller or of the connector. It
// has the same resistors on both sides, so reversing it looks just like swapping those pins.
fn add_balanced_diode(edit items: List<Item>, host: Size, edit rng: Rng) {
  var end = net_names(items).size
  items[host].nets.extend([end, end + 1])
  for _ in 0..rng.below(3) {
    items.extend([item("47k", "R_0603", [end, end + 2]), item("47k", "R_0603", [end + 1, end + 3])])
    end += 2
  }

  items.push(item("diode{rng.below(100)}", "SOD", [end, end + 1]))
}

// The positions in `original` of the parts with a moved pin, if the nets keep these names.
fn rewired_items(original: [Item], revised: [Item], names: [Text], edit rng: Rng) -> List<Size> {
  (before, after) = (draw(original, names, edit rng), draw(revised, names, edit rng))
  matching = match_boards(before.board, after.board).matching
  var rewired = List<Size>()
  for a, entry in Changes.between(before.board, after.board, matching).counterparts {
    if entry is some(found) and not found.moved.is_empty() { rewired.push(before.item_of[a]) }
  }

  rewired
}

test "a diode is blamed for a reversal, unless the nets' labels say that another part changed" (
  seed: u32,
) {
  set_time_limit(120s)
  var rng = random.new(seed)
  var original = appliance(rng.between(1, 4), edit rng)
  host = Size(rng.below(2))
  add_balanced_diode(edit original, host, edit rng)
  labels = net_names(original)
  diode = Size(original.size - 1)

  var reversed = copy original
  reversed[diode].nets.reverse()
  expect rewired_items(original, reversed, labels, edit rng) == [diode]
  expect rewired_items(original, reversed, labels.map(name => "Net-({name})"), edit rng) == [diode]

  var swapped = copy original
  last = swapped[host].nets.size - 1
  swapped[host].nets.swap(last - 1, last)
  expect rewired_items(original, swapped, labels, edit rng) == [host]
}

test "when every footprint changes, no wiring change is claimed" (seed: u32) {
  var rng = random.new(seed)
  items = appliance(12, edit rng)
  before = renumbered(items, edit rng)
  after =
    renumbered(items.map(entry => Item { ..entry, footprint: entry.footprint + "b" }), edit rng)
  changes = changes_found(before, after)
  expect changes.counterparts.all(entry => entry is some(found) and found.moved.is_empty())
}

test "when every symbol changes, no wiring change is claimed" (seed: u32) {
  var rng = random.new(seed)
  items = appliance(12, edit rng)
  [original, revised] = ["@A", "@B"].map(symbol => items.map(entry => {
    Item { ..entry, details: if entry.footprint == "R_0603" { "@R" } else { symbol } }
  })) else panic("there are two")

  expect excess_over(original, revised, edit rng) == 0
}

test "a few edits are still found when every footprint changes too" {
  set_time_limit(120s)
  for seed in 0..60 {
    var rng = random.new(seed)
    var original = appliance(rng.between(3, 12), edit rng)
    add_keypad(edit original, 3, 3)
    var revised = original.map(entry => Item { ..entry, footprint: entry.footprint + "b" })
    for change in [Edit.move_pin, Edit.swap_pins, Edit.add] {
      apply(change, edit revised, edit rng)
    }

    expect excess_over(original, revised, edit rng) <= 0
  }
}

test "no wiring change is claimed when every value changes, on a board with two controllers" {
  set_time_limit(120s)
  for seed in 0..10 {
    var rng = random.new(seed)

    // The second half shares only ground and the supply, which are nets 0 and 1.
    second = appliance(20, edit rng).map(entry => Item {
      ..entry,
      nets: entry.nets.map(net => if net < 2 { net } else { net + 200 }),
    })

    original = appliance(20, edit rng) + second
    revised = original.map(entry => Item { ..entry, value: entry.value + "b" })
    expect excess_over(original, revised, edit rng) == 0
  }
}

// Two plugs of different kinds hold nets 0 to 7 in place. Net 0 is ground.
fn held(items: [Item]) -> List<Item> {
  nets = List.filled_by(8, net => net)
  items + [item("plug", "XH", nets), item("plug", "PH", nets)]
}

// The positions in `original` of the parts that are ambiguous, under one numbering.
fn ambiguous_items(original: [Item], revised: [Item], seed: Int) -> List<Size> {
  var rng = random.new(seed)
  before = draw_renamed(held(original), edit rng)
  outcome = match_boards(before.board, renumbered(held(revised), edit rng))
  outcome.ambiguous_parts.groups
    .flat_map(group => group.before.map(a => before.item_of[a]))
    .sorted()
}

test "two like parts are ambiguous if either could be the one that was cut loose" {
  expect ambiguous_items(
    [item("red", "LED", [0, 1]), item("red", "LED", [0, 2])],
    [item("red", "LED", [0, -1])],
    each(0..8),
  ) == [0, 1]
}

fn lamp(pin: Int, anode: Int) -> List<Item> {
  [item("1k", "R_0603", [pin, anode]), item("red", "LED", [0, anode])]
}

test "two like channels are ambiguous if both have moved" {
  expect ambiguous_items(lamp(1, 8) + lamp(2, 9), lamp(3, 8) + lamp(4, 9), each(0..8))
    == [0, 1, 2, 3]
}

fn pull_downs(nets: [Int]) -> List<Item> { nets.map(net => item("10k", "R_0603", [net, 0])) }

test "a part that could have moved to any of several places has all of them in its group" {
  var rng = random.new(each(0..8))
  before = renumbered(held(pull_downs([1])), edit rng)
  outcome = match_boards(before, renumbered(held(pull_downs([2, 3, 4, 5, 6, 7])), edit rng))
  expect outcome.ambiguous_parts.groups.map(group => group.after.size) == [6]
}
