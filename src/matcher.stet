// Decides which parts and nets of the two boards correspond.
import ./board { Board }
import ./comparison { Comparison, Outcome }
import ./draft { Draft }
import ./labels
import ./one_edit
import ./repair
import ./rounds
import ./wiring { Wiring }

// The wiring is matched first. If that account goes against the labels, it's kept only if it's
// shorter than any that's found to follow them.
pub fn match_boards(before: Board, after: Board) -> Outcome {
  var wiring = Wiring.of(before, after)
  boards = Comparison { before, after, look_alikes: wiring.standardize() }
  free = search(boards, Draft(wiring))
  var found = boards.finish(free)

  // If only the details led back to the labels, a search that holds them may yet find less
  // rewiring.
  is_led_by_details =
    free.wiring.has_details and not labels.are_followed(free.wiring, boards.matching(free))
  if labels.are_followed(free.wiring, found.matching) and not is_led_by_details { return found }

  labeled = following_labels(boards, free) else return found
  chosen = boards.finish(labeled)
  with_labels = boards.length(chosen.matching)

  // If labels led to a better account, its look-alikes may still fit their details better unheld.
  if free.wiring.has_details and with_labels < boards.length(found.matching) {
    found = boards.finish(labeled.released())
  }

  without = boards.length(found.matching)
  if with_labels < without { return chosen }
  if with_labels == without { chosen.with_doubts_of(found) } else { found }
}

// Pairs the nodes by their kinds and wiring alone. The nets that are held keep their partners.
fn search(boards: Comparison, take draft: Draft) -> Draft {
  rounds.match_in_rounds(edit draft)
  draft.tidy()
  repair.improve(edit draft)
  draft.tidy()

  // This isn't tidied, which could turn a pin that's cut loose into a removal and an addition.
  lines = boards.wiring_lines(draft)
  one_edit.adopt(edit draft, lines - 1)
  draft
}

// Looks for a draft that follows the labels, in no more lines about wiring than the free one takes.
fn following_labels(boards: Comparison, free: Draft) -> Draft? {
  // Labels that were all given out anew would make a long search, to no purpose.
  max_lines = boards.wiring_lines(free)
  if labels.fewest_lines(free.wiring) > max_lines { return none }

  fresh = search(boards, with_labels_held(Draft(free.wiring)))
  if boards.wiring_lines(fresh) <= max_lines { return fresh }

  // That search may have been unlucky elsewhere, so this changes only what the labels demand.
  var amended = with_labels_held(free)
  amended.tidy()
  if boards.wiring_lines(amended) <= max_lines { amended } else { none }
}

fn with_labels_held(take draft: Draft) -> Draft {
  for (a, b) in labels.pairs(draft.wiring) { draft.hold(a, b) }
  draft
}
