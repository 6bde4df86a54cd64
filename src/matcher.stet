// Decides which parts and nets of the two boards correspond.
//
// Two accounts compete. The free one goes by the wiring, and may pair any net with any other. The
// labeled one holds the two nets of each label together, and is only looked for if the free one
// casts doubt on the labels. The free one then has to be shorter to win.
import ./board { Board }
import ./comparison { Comparison, Outcome }
import ./draft { Draft }
import ./labels
import ./one_edit
import ./repair
import ./rounds
import ./wiring { Wiring }

pub fn match_boards(before: Board, after: Board) -> Outcome {
  var wiring = Wiring.of(before, after)
  boards = Comparison { before, after, look_alikes: wiring.standardize() }
  free = Account.of(boards, search(boards, Draft(wiring)))
  if free.bears_out_the_labels(boards) { return free.outcome }

  held = following_labels(boards, free.draft) else return free.outcome
  labeled = Account.of(boards, held)
  winner(boards, labeled.outcome, best_free_outcome(boards, free, labeled))
}

// A draft as the search left it, and its outcome once details and names have settled its ties.
data Account { draft: Draft, outcome: Outcome }

fn Account.of(boards: Comparison, take draft: Draft) -> Account {
  outcome = boards.finish(copy draft)
  Account { draft, outcome }
}

// If so, there's no need for a labeled account. Details can lead a poor draft back to the labels,
// where a search that holds them would find less rewiring. So if there are any details, the draft
// has to follow the labels too.
fn Account.bears_out_the_labels(self, boards: Comparison) -> Bool {
  wiring = @draft.wiring
  labels.are_followed(wiring, @outcome.matching)
    and (not wiring.has_details or labels.are_followed(wiring, boards.matching(@draft)))
}

// The rival that the labeled account has to match. If the labels have led to a shorter account, its
// look-alikes may fit their details better still once they're released, so that takes the place of
// the free account.
fn best_free_outcome(boards: Comparison, take free: Account, labeled: Account) -> Outcome {
  may_gain_by_release = labeled.draft.wiring.has_details
    and boards.length(labeled.outcome.matching) < boards.length(free.outcome.matching)
  if may_gain_by_release { boards.finish(labeled.draft.released()) } else { free.outcome }
}

// The shorter one wins. The labels win a tie, but that leaves the parts as ambiguous as they were.
fn winner(boards: Comparison, labeled: Outcome, free: Outcome) -> Outcome {
  (labeled_length, free_length) = (boards.length(labeled.matching), boards.length(free.matching))
  if labeled_length == free_length { return labeled.with_doubts_of(free) }
  if labeled_length < free_length { labeled } else { free }
}

// Pairs the nodes by their kinds and wiring alone. The nets that are held keep their partners.
fn search(boards: Comparison, take draft: Draft) -> Draft {
  rounds.match_in_rounds(edit draft)
  draft.tidy()
  repair.improve(edit draft)
  draft.tidy()

  // This isn't tidied, which could turn a pin that's cut loose into a removal and an addition.
  lines = boards.wiring_lines(draft)
  one_edit.adopt(edit draft, lines - 1)
  draft
}

// Looks for a draft that follows the labels, in no more lines about wiring than the free one takes.
fn following_labels(boards: Comparison, free: Draft) -> Draft? {
  // Labels that were all given out anew would make a long search, to no purpose.
  max_lines = boards.wiring_lines(free)
  if labels.fewest_lines(free.wiring) > max_lines { return none }

  fresh = search(boards, with_labels_held(Draft(free.wiring)))
  if boards.wiring_lines(fresh) <= max_lines { return fresh }

  // That search may have been unlucky elsewhere, so this changes only what the labels demand.
  var amended = with_labels_held(free)
  amended.tidy()
  if boards.wiring_lines(amended) <= max_lines { amended } else { none }
}

fn with_labels_held(take draft: Draft) -> Draft {
  for (a, b) in labels.pairs(draft.wiring) { draft.hold(a, b) }
  draft
}
