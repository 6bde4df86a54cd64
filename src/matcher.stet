// Decides which parts and nets of the two boards correspond.
import ./board { Board }
import ./changes { Matching }
import ./identical
import ./pairing { Pairing }
import ./wiring { Partners, Wiring }

pub fn match_boards(before: Board, after: Board) -> Matching {
  wiring = Wiring.of(before, after)
  var partners = wiring.no_partners()
  old_islands = wiring.unpaired(partners, true).islands()
  new_islands = wiring.unpaired(partners, false).islands()
  for (a, b) in identical.pair_islands(old_islands, new_islands) {
    partners[a] = b
    partners[b] = a
  }

  matching_of(before, after, wiring, partners)
}

fn matching_of(before: Board, after: Board, wiring: Wiring, partners: Partners) -> Matching {
  var parts = Pairing(before.parts.size, after.parts.size)
  var nets = Pairing(before.nets.size, after.nets.size)
  for a in 0..wiring.first_new {
    partner = partners[a] else continue
    b = partner - wiring.first_new
    if a < before.parts.size {
      parts.add(a, b)
    } else {
      nets.add(a - before.parts.size, b - after.parts.size)
    }
  }

  Matching { parts, nets }
}
