// Of the accounts with as many lines about wiring, finds one with the fewest about details: whether
// parts are fitted, and their named fields.
import ./arrangement { rearrange }
import ./draft { Draft }
import ./identical { Pair }

// Returns the look-alikes that could still trade partners, though their details differ.
pub fn shorten(edit draft: Draft) -> List<Pair> {
  if not draft.wiring.has_details { return [] }

  // As for a substitution, look-alikes that haven't changed are paired in their order.
  _ = rearrange(edit draft, true, takes_equal: true)
  loop {
    lines = draft.all_detail_lines()
    doubts = rearrange(edit draft, false) + rearrange(edit draft, true)
    if draft.all_detail_lines() == lines { return doubts }
  }
}
