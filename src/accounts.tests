// The two accounts of a revision that tests compare: the engineer's own, and the program's.
import random
import ./board { Board }
import ./changes { Changes }
import ./kind { Classifier }
import ./matcher { match_boards }
import ./notice { Notice }
import ./samples { Item, renumbered }
import ./sketch { board_of, match_by_name, netlist_of }

// Names each part and net by its number, so that matching by name gives the edits that were made.
pub fn with_fixed_names(items: [Item]) -> Board {
  var sketch = ""
  for at, entry in items {
    sketch.add(
      "X{at} {entry.value} {entry.footprint} {entry.nets.map(net => "N{net}").join(" ")} {entry.details}\n"
    )
  }

  board_of(sketch)
}

// The changes as the engineer who made them would list them.
pub fn changes_made(original: [Item], revised: [Item]) -> Changes {
  (before, after) = (with_fixed_names(original), with_fixed_names(revised))
  Changes.between(before, after, match_by_name(before, after))
}

pub fn changes_found(before: Board, after: Board) -> Changes {
  Changes.between(before, after, match_boards(before, after).matching)
}

// The program's notice for two sketches, with the fields MPN and Voltage named.
pub fn notice(before: Str, after: Str, also_plain: [Text] = []) -> Text {
  (first, second) = (netlist_of(before), netlist_of(after))
  classifier = Classifier.of(first, second, also_plain)
  Notice.between(Board.of(first, classifier), Board.of(second, classifier), ["MPN", "Voltage"])
    .text()
}

// One seed always numbers the parts the same way.
pub fn renumbered_notice(original: [Item], revised: [Item], seed: u32) -> Text {
  var rng = random.new(seed)
  (before, after) = (renumbered(original, edit rng), renumbered(revised, edit rng))
  Notice.between(before, after, ["MPN", "Voltage"]).text()
}
