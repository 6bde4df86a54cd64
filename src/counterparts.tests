// The rules in NOTES.md on which parts may be counterparts, tried on unrelated boards.
import random { Rng }
import ./accounts { changes_found }
import ./board { Board, Part }
import ./changes { Changes }
import ./matcher { match_boards }
import ./pairing { Pairing }
import ./samples { Item, item, jumble, renumbered }

// How many of the old part's pins can be given a pin of the new part on the same connection.
fn shared_pins(before: Part, after: Part, nets: Pairing) -> Int {
  var unused = after.pins.values()
  for _, net in before.pins {
    if nets.to_new[net] is some(partner) and unused.find(partner) is some(at) {
      _ = unused.remove(at)
    }
  }

  after.pins.size - unused.size
}

test "a substitute keeps over half of its pins, or over three quarters of its connections" (
  seed: u32,
) {
  set_time_limit(120s)
  var rng = random.new(seed)
  before = renumbered(jumble(rng.below(10), 7, edit rng), edit rng)
  after = renumbered(jumble(rng.below(10), 7, edit rng), edit rng)
  matching = match_boards(before, after).matching
  for a, entry in Changes.between(before, after, matching).counterparts {
    found = entry else continue
    if not found.is_substituted { continue }
    (was, now) = (before.parts[a], after.parts[found.part])
    pin_count = max(was.pins.size, now.pins.size)
    kept = now.pins.count((pin, _) => not found.moved.has(pin))
    expect 2 * kept > pin_count or 4 * shared_pins(was, now, matching.nets) > 3 * pin_count
  }
}

// Each part is of a kind of its own, and the two boards have some kinds in common. With many
// nets, some parts are left unconnected.
fn assortment(edit rng: Rng) -> Board {
  var items = List<Item>()
  net_count = rng.between(4, 20)
  for kind in 0..8 {
    nets = List.filled_by(2 + kind % 3, _ => rng.below(net_count))
    if rng.chance(0.6) { items.push(item("kind{kind}", "SOT", nets)) }
  }

  renumbered(items, edit rng)
}

test "the only part of its kind is never both removed and added" (seed: u32) {
  set_time_limit(120s)
  var rng = random.new(seed)
  for _ in 0..5 {
    (before, after) = (assortment(edit rng), assortment(edit rng))
    changes = changes_found(before, after)
    for a, entry in changes.counterparts {
      if entry is none {
        expect changes.added.all(b => after.parts[b].kind != before.parts[a].kind)
      }
    }
  }
}
