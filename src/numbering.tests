// A changed board has to get the same account however its parts are numbered.
import random { Rng }
import ./appliance { appliance, apply_random_edits }
import ./changes { Changes, Length }
import ./matcher { match_boards }
import ./notice { Notice }
import ./samples { Drawing, Item, draw, jumble, mesh, net_names, with_details }

// What was found, in terms of the items that the boards were drawn from.
data Account {
  length: Length,
  groups: List<(List<Size>, List<Size>)>,
  sure: List<(Size, Size?)>,  // each old part that isn't ambiguous, and its counterpart
  // the same parts, whether substituted, and how many pins moved
  changed: List<(Size, Bool, Size)>,
  nets: List<(Text, Text?)>,
}

fn account_of(before: Drawing, after: Drawing) -> Account {
  outcome = match_boards(before.board, after.board)
  changes = Changes.between(before.board, after.board, outcome.matching)
  groups = outcome.ambiguous_parts.groups.map(group => {
    (
      group.before.map(a => before.item_of[a]).sorted(),
      group.after.map(b => after.item_of[b]).sorted(),
    )
  })

  var sure = List<(Size, Size?)>(), changed = List<(Size, Bool, Size)>()
  for a, entry in changes.counterparts {
    if outcome.ambiguous_parts.has_old(a) { continue }
    sure.push((before.item_of[a], entry.map(found => after.item_of[found.part])))
    if entry is some(found) {
      changed.push((before.item_of[a], found.is_substituted, found.moved.size))
    }
  }

  nets = List.filled_by(before.board.nets.size, a => {
    (before.board.nets[a], outcome.matching.nets.to_new[a].map(b => after.board.nets[b]))
  })

  Account {
    length: changes.length(),
    groups: groups.sorted(),
    sure: sure.sorted_by(entry => entry.0),
    changed: changed.sorted(),
    nets: nets.sorted_by(entry => entry.0),
  }
}

// Draws both boards twice, with these names for their nets, and returns the one account.
fn one_account(
  original: [Item],
  revised: [Item],
  old_names: [Text],
  new_names: [Text],
  edit rng: Rng,
) -> Account {
  [first, second] = List.filled_by(2, _ => {
    account_of(draw(original, old_names, edit rng), draw(revised, new_names, edit rng))
  }) else panic("there are two")

  expect first == second
  first
}

fn expect_one_account(original: [Item], revised: [Item], edit rng: Rng) {
  names = net_names(original + revised)
  [unlabeled, renamed] = List.filled_by(2, _ => {
    old_names = made_up_names("A%", names.size, edit rng)
    new_names = made_up_names("B%", names.size, edit rng)
    account_of(draw(original, old_names, edit rng), draw(revised, new_names, edit rng))
  }) else panic("there are two")

  // Labels that only one board has may still change the order in which look-alikes are taken.
  expect Account { ..renamed, changed: unlabeled.changed, nets: unlabeled.nets } == unlabeled

  // Labels on both boards, true or shuffled, never lengthen the notice. Unless they shorten it,
  // every part that was ambiguous still is.
  for new_names in [copy names, made_up_names("N%", names.size, edit rng)] {
    labeled = one_account(original, revised, names, new_names, edit rng)
    expect labeled.length <= unlabeled.length
    if labeled.length == unlabeled.length {
      expect labeled.sure.all(entry => unlabeled.sure.any(other => other.0 == entry.0))
    }
  }
}

test "a revised appliance gets the same account under any numbering" (seed: u32) {
  set_time_limit(120s)
  var rng = random.new(seed)
  for _ in 0..3 {
    original = appliance(rng.between(2, 8), edit rng)
    var revised = copy original
    apply_random_edits(rng.between(3, 10), edit revised, edit rng)
    expect_one_account(original, revised, edit rng)
  }
}

fn expect_one_account_of_unrelated_boards(seed: u32) {
  var rng = random.new(seed)
  expect_one_account(
    jumble(rng.below(12), 8, edit rng),
    jumble(rng.below(12), 8, edit rng),
    edit rng,
  )
  expect_one_account(mesh(6, 3, edit rng), mesh(6, 3, edit rng), edit rng)
}

test "two unrelated boards get the same account under any numbering" (seed: u32) {
  set_time_limit(120s)
  expect_one_account_of_unrelated_boards(seed)
}

test "a board with fitting and fields gets the same account under any numbering" (seed: u32) {
  set_time_limit(120s)
  var rng = random.new(seed)
  items = match rng.below(3) {
    0 => appliance(rng.between(2, 6), edit rng)
    1 => jumble(rng.between(3, 12), 4, edit rng)
    else => mesh(6, 3, edit rng)
  }

  original = with_details(items, rng.float(), edit rng)
  var revised = with_details(copy original, rng.float(), edit rng)
  apply_random_edits(rng.below(4), edit revised, edit rng)
  names = net_names(original + revised)
  _ = one_account(original, revised, names, names, edit rng)
  _ = one_account(original, revised, names, made_up_names("N%", names.size, edit rng), edit rng)

  // Look-alike connections with automatic names may correspond either way.
  automatic = names.map(name => "Net-({name})")
  accounts = List.filled_by(2, _ => {
    account_of(draw(original, automatic, edit rng), draw(revised, automatic, edit rng))
  })

  expect Account { ..accounts[0], nets: accounts[1].nets } == accounts[1]
}

test "a part that was ambiguous only through its counterpart stays so when labels give it another" {
  expect_one_account_of_unrelated_boards(1310722)
}

// Names that an export makes up, from a part's name or from the connection's place in the file.
fn made_up_names(style: Str, count: Size, edit rng: Rng) -> List<Text> {
  var names = List.filled_by(count, at => style.replace("%", "{at}"))
  rng.shuffle(edit names)
  names
}

test "made-up names for connections decide nothing, and aren't listed as renamed" (seed: u32) {
  set_time_limit(120s)
  style = each("Net-(R%-Pad1)", "unconnected-(U%-Pad3)", "#%")
  var rng = random.new(seed)
  (original, revised) = (jumble(8, 6, edit rng), jumble(8, 6, edit rng))
  count = net_names(original + revised).size
  found = List.filled_by(2, _ => {
    // Both times, the parts are numbered and ordered the same way.
    var layout = random.new(seed)
    before = draw(original, made_up_names(style, count, edit rng), edit layout).board
    after = draw(revised, made_up_names(style, count, edit rng), edit layout).board
    expect not Notice.between(before, after).text().contains("Renamed connections")
    match_boards(before, after).matching
  })

  expect found[0] == found[1]
}
