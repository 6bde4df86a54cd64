// Of the accounts with as many lines about wiring, finds one with the fewest about details: whether
// parts are fitted, and their named fields.
import ./arrangement { rearrange }
import ./draft { Draft }
import ./one_edit
import ./region { Pair }
import ./repair

// Returns the look-alikes that could still trade partners, though their details differ.
pub fn shorten(edit draft: Draft, wiring_lines_of: fn(Draft) -> Int) -> List<Pair> {
  if not draft.wiring.has_details { return [] }

  // As for a substitution, look-alikes that haven't changed are paired in their order.
  _ = rearrange(edit draft, :before, takes_equal: true)
  loop {
    lines = draft.all_detail_lines()
    doubts = rearrange(edit draft, :after) + rearrange(edit draft, :before)
    if draft.all_detail_lines() > 0 { try_ties(edit draft, wiring_lines_of) }
    if draft.all_detail_lines() > 0 {
      max_lines = wiring_lines_of(draft)
      one_edit.adopt(edit draft, max_lines, keeps_details: true)
    }

    if draft.all_detail_lines() == lines { return doubts }
  }
}

// Tries the other accounts of each change to the wiring.
fn try_ties(edit draft: Draft, wiring_lines_of: fn(Draft) -> Int) {
  var best = Best {
    wiring_lines: wiring_lines_of(draft),
    pair_count: draft.paired_part_count(),
    detail_lines: draft.all_detail_lines(),
  }

  repair.save_detail_lines(edit draft, (edit other) => best.accepts(edit other, wiring_lines_of))
}

// The account to beat.
data Best { wiring_lines: Int, pair_count: Int, detail_lines: Int }

// Tidies the draft if it's then shorter, and otherwise leaves it as it was. An added or removed
// part gets no lines about details, but that's no reason to take a pair apart.
fn Best.accepts(edit self, edit draft: Draft, wiring_lines_of: fn(Draft) -> Int) -> Bool {
  if draft.paired_part_count() < @pair_count { return false }
  partners = copy draft.partners
  draft.tidy()
  (pair_count, detail_lines) = (draft.paired_part_count(), draft.all_detail_lines())
  if pair_count < @pair_count
      or detail_lines >= @detail_lines
      or wiring_lines_of(draft) != @wiring_lines {
    draft.restore(partners)
    return false
  }

  (@pair_count, @detail_lines) = (pair_count, detail_lines)
  true
}
