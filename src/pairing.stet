// Which things on the old board correspond to which on the new one, by their positions.

pub type Pairing { pub readonly to_new: List<Size?>, pub readonly to_old: List<Size?> }
  // Nothing has two counterparts, and both directions agree.
  claim every a in 0..@to_new.size {
    if @to_new[a] is some(b) { b < @to_old.size and @to_old[b] == a }
  }
  claim every b in 0..@to_old.size {
    if @to_old[b] is some(a) { a < @to_new.size and @to_new[a] == b }
  }

pub fn Pairing.new(old_count: Size, new_count: Size) -> Pairing {
  Pairing { to_new: List.filled(old_count, none), to_old: List.filled(new_count, none) }
}

pub fn Pairing.add(edit self, a: Size, b: Size) {
  require a < @to_new.size and @to_new[a] is none
  require b < @to_old.size and @to_old[b] is none

  @to_new[a] = b
  @to_old[b] = a
}
