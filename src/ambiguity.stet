// Groups the parts, or the nets, among which the matching could as well have been made otherwise.
import graph { UnionFind }
import ./pairing { Pairing }

// Positions on the old board and on the new one.
pub data Group { before: List<Size> = [], after: List<Size> = [] }

// Each of `doubts` holds things that could stand in for each other. A doubt about one thing is also
// a doubt about its counterpart, so groups that share either are merged.
fn merge(doubts: [Group], pairing: Pairing) -> List<Group> {
  first_new = pairing.to_new.size
  var sets = UnionFind()
  for doubt in doubts {
    members = doubt.before + doubt.after.map(b => Size(first_new + b))
    for member in members { _ = sets.union(members[0], member) }
  }

  for a, partner in pairing.to_new {
    if partner is some(b) { _ = sets.union(a, first_new + b) }
  }

  var groups = Map<Size, Group>()
  for a in 0..first_new { groups.get_or_insert(sets.find(a), Group {}).before.push(a) }
  for b in 0..pairing.to_old.size {
    groups.get_or_insert(sets.find(first_new + b), Group {}).after.push(b)
  }

  groups.values().filter(group => group.offers_a_choice())
}

// Look-alikes that were all added, or all removed, leave nothing to choose.
fn Group.offers_a_choice(self) -> Bool {
  not @before.is_empty() and not @after.is_empty() and @before.size + @after.size > 2
}

pub type Ambiguity {
  pub readonly groups: List<Group>,
  old_members: Set<Size>,
  new_members: Set<Size>,
}
  claim every a: Size {
    @old_members.has(a) == any group in @groups { group.before.has(a) }
  }
  claim every b: Size {
    @new_members.has(b) == any group in @groups { group.after.has(b) }
  }

pub fn Ambiguity.of(doubts: [Group], pairing: Pairing) -> Ambiguity {
  groups = merge(doubts, pairing)
  old_members = Set.of(groups.flat_map(group => group.before))
  new_members = Set.of(groups.flat_map(group => group.after))
  Ambiguity { groups, old_members, new_members }
}

pub fn Ambiguity.has_old(self, a: Size) -> Bool { @old_members.has(a) }
pub fn Ambiguity.has_new(self, b: Size) -> Bool { @new_members.has(b) }
