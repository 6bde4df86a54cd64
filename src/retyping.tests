// How values are typed decides nothing but how the notice writes them.
import random
import ./accounts { renumbered_notice }
import ./appliance { appliance, apply_random_edits }
import ./notice { Notice }
import ./samples { jumble, matrix, mesh, renumbered, retyped, untyped, with_details }

test "retyping values is never a change, however the parts are renumbered" (seed: u32) {
  set_time_limit(120s)
  var rng = random.new(seed)
  items = match rng.below(4) {
    0 => appliance(rng.between(1, 6), edit rng)
    1 => with_details(jumble(rng.below(20), 6, edit rng), rng.float(), edit rng)
    2 => mesh(6, 3, edit rng)
    else => matrix(edit rng)
  }

  before = renumbered(retyped(copy items, edit rng), edit rng)
  after = renumbered(retyped(items, edit rng), edit rng)
  expect not Notice.between(before, after).has_changes()
}

test "a changed board gets the same notice however its values are typed" (seed: u32) {
  set_time_limit(120s)
  var rng = random.new(seed)
  items = if rng.chance(0.5) { appliance(3, edit rng) } else { jumble(8, 4, edit rng) }
  original = with_details(items, rng.float(), edit rng)
  var revised = with_details(copy original, 0.1, edit rng)
  apply_random_edits(rng.below(5), edit revised, edit rng)
  typed = renumbered_notice(retyped(copy original, edit rng), retyped(copy revised, edit rng), seed)
  expect untyped(typed) == untyped(renumbered_notice(original, revised, seed))
}
