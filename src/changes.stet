// Works out what changed, given a matching of the two boards. The search for that matching isn't
// proved, so nothing here relies on it: a poor one can make the list longer, but can't hide a
// change.
import ./board { Board, Part, are_joined }
import ./pairing { Pairing }
import ./plain { has_only_ends }

pub data Matching { parts: Pairing, nets: Pairing }

// What an old part became. `moved` has pin numbers of the new part. `is_turned` says that it's
// compared with its ends swapped. `changed_fields` has their names.
pub data Counterpart {
  part: Size,
  is_substituted: Bool,
  is_turned: Bool,
  moved: List<Text>,
  has_new_fitting: Bool = false,
  changed_fields: List<Text> = [],
}

// `counterparts` has an entry for each old part, which is none if it was removed.
pub data Changes { counterparts: List<Counterpart?>, added: List<Size> }

// The net that a pin is on, or that it would be on if the part were turned around.
spec fn net_at(part: Part, pin: Text, is_turned: Bool) -> Size? {
  if not is_turned { return part.pins.get(pin) }
  if pin == "1" { return part.pins.get("2") }
  if pin == "2" { return part.pins.get("1") }
  part.pins.get(pin)
}

// The pin is unconnected on both boards, or it's on two nets that correspond.
spec fn keeps_its_net(
  before: Part,
  after: Part,
  pin: Text,
  nets: Pairing,
  is_turned: Bool,
) -> Bool {
  match (net_at(before, pin, is_turned), after.pins.get(pin)) {
    (none, none) => true
    (some(from), some(to)) => from < nets.to_new.size and nets.to_new[from] == to
    else => false
  }
}

spec fn is_wired_alike(before: Part, after: Part, nets: Pairing, is_turned: Bool) -> Bool {
  every pin: Text { keeps_its_net(before, after, pin, nets, is_turned) }
}

spec fn is_undisturbed(before: Part, after: Part, nets: Pairing) -> Bool {
  is_wired_alike(before, after, nets, false)
    or (before.kind.is_plain and is_wired_alike(before, after, nets, true))
}

spec fn is_true_account(found: Counterpart, before: Part, after: Part, nets: Pairing) -> Bool {
  found.is_substituted == (before.kind != after.kind)
    and found.has_new_fitting == (before.is_fitted != after.is_fitted)
    and (every name: Text {
      found.changed_fields.has(name) == (before.field(name) != after.field(name))
    })
    and (not found.is_turned or before.kind.is_plain or after.kind.is_plain)
    and every pin: Text {
      found.moved.has(pin) == not keeps_its_net(before, after, pin, nets, found.is_turned)
    }
}

// The old part's number for a pin of the new part.
pub fn old_pin(pin: Str, is_turned: Bool) -> Text {
  if is_turned and pin == "1" { "2" } else if is_turned and pin == "2" { "1" } else { pin }
}

fn stays(from: Size?, to: Size?, nets: Pairing) -> Bool {
  net = from else return to is none
  to is not none and net < nets.to_new.size and nets.to_new[net] == to
}

fn moved_pins(before: Part, after: Part, nets: Pairing, is_turned: Bool) -> List<Text> {
  claim every pin: Text {
    result.has(pin) == not keeps_its_net(before, after, pin, nets, is_turned)
  }

  var moved = List<Text>()
  for pin, net in after.pins {
    invariant every done: Text {
      not after.pins.has(done)
        or _rest.has(done)
        or moved.has(done)
        or keeps_its_net(before, after, done, nets, is_turned)
    }

    if not stays(before.pins.get(old_pin(pin, is_turned)), net, nets) { moved.push(pin) }
  }

  for number, _ in before.pins {
    invariant every listed in moved { not keeps_its_net(before, after, listed, nets, is_turned) }

    invariant every done: Text {
      not after.pins.has(done)
        or moved.has(done)
        or keeps_its_net(before, after, done, nets, is_turned)
    }

    invariant every done: Text {
      after.pins.has(done)
        or moved.has(done)
        or net_at(before, done, is_turned) is none
        or _rest.has(old_pin(done, is_turned))
    }

    pin = old_pin(number, is_turned)
    if not after.pins.has(pin) { moved.push(pin) }
  }

  moved
}

fn changed_fields(before: Part, after: Part) -> List<Text> {
  claim every name: Text {
    result.has(name) == (before.field(name) != after.field(name))
  }

  names = before.fields.keys() + after.fields.keys().filter(name => not before.fields.has(name))
  names.filter(name => before.field(name) != after.field(name))
}

fn counterpart(before: Part, after: Part, at: Size, nets: Pairing) -> Counterpart {
  claim result.part == at and is_true_account(result, before, after, nets)

  // Swapping the ends of a plain part is harmless.
  claim if before.kind.is_plain and is_wired_alike(before, after, nets, true) {
    result.moved.is_empty()
  }

  claim if is_wired_alike(before, after, nets, false) { result.moved.is_empty() }

  found = Counterpart {
    part: at,
    is_substituted: before.kind != after.kind,
    is_turned: false,
    moved: moved_pins(before, after, nets, false),
    has_new_fitting: before.is_fitted != after.is_fitted,
    changed_fields: changed_fields(before, after),
  }

  if before.kind.is_plain or after.kind.is_plain {
    turned = moved_pins(before, after, nets, true)
    if turned.size < found.moved.size {
      return Counterpart { ..found, is_turned: true, moved: turned }
    }
  }

  found
}

pub fn Changes.between(before: Board, after: Board, matching: Matching) -> Changes {
  require matching.parts.to_new.size == before.parts.size
  require matching.parts.to_old.size == after.parts.size

  // Every old part is removed or has its one counterpart, with exactly its moved pins listed.
  claim result.counterparts.size == before.parts.size
  claim every a in 0..before.parts.size {
    match matching.parts.to_new[a] {
      none => result.counterparts[a] is none
      some(b) => result.counterparts[a] is some(found)
        and found.part == b
        and is_true_account(found, before.parts[a], after.parts[b], matching.nets)
    }
  }

  // A plain part that was only turned around has no moved pins, and nor has one that was left
  // alone.
  claim every a in 0..before.parts.size {
    if result.counterparts[a] is some(found)
        and is_undisturbed(before.parts[a], after.parts[found.part], matching.nets) {
      found.moved.is_empty()
    }
  }

  // The added parts are the new parts that are nobody's counterpart.
  claim every b: Size {
    result.added.has(b) == (b < after.parts.size and matching.parts.to_old[b] is none)
  }

  claim result.added.size == matching.parts.to_old.count(partner => partner is none)

  var counterparts = List<Counterpart?>(), added = List<Size>()
  for a, part in before.parts {
    counterparts.push(
      matching.parts.to_new[a].map(b => counterpart(part, after.parts[b], b, matching.nets))
    )
  }

  for b, partner in matching.parts.to_old {
    if partner is none { added.push(b) }
  }

  Changes { counterparts, added }
}

pub fn Counterpart.is_unchanged(self) -> Bool {
  not @is_substituted and @moved.is_empty() and not @has_new_fitting and @changed_fields.is_empty()
}

// Whether the boards differ only in their names.
pub fn Changes.is_empty(self) -> Bool {
  @added.is_empty() and @counterparts.all(entry => entry is some(found) and found.is_unchanged())
}

// How many lines it takes to list the substitutions, additions, removals and moved pins.
pub fn Changes.wiring_lines(self) -> Int {
  @added.size + @counterparts.sum(entry => match entry {
    some(found) => found.moved.size + if found.is_substituted { 1 } else { 0 }
    none => 1
  })
}

// The length of an account. Its lines about fitting and fields only settle a tie.
pub data Length { wiring_lines: Int, detail_lines: Int }

pub Length is Ordered

pub fn Changes.length(self) -> Length {
  detail_lines = @counterparts.sum(entry => {
    found = entry else return 0
    found.changed_fields.size + if found.has_new_fitting { 1 } else { 0 }
  })

  Length { wiring_lines: @wiring_lines(), detail_lines }
}

// Whether a part with two ends would have kept its wiring if it had been fitted the other way.
pub fn is_reversed(before: Part, after: Part, nets: Pairing) -> Bool {
  has_only_ends(after.pins)
    and not (before.kind.is_plain or after.kind.is_plain)
    and not moved_pins(before, after, nets, false).is_empty()
    and moved_pins(before, after, nets, true).is_empty()
}

// The harm that a missed change would do: if the notice reports nothing, then every part is still
// there, of the same kind, fitted as it was and with the same fields, and no two pins have been
// shorted together or cut apart.
pub proof fn silence_means_the_same_circuit(
  before: Board,
  after: Board,
  matching: Matching,
  a: Size,
  c: Size,
  p: Text,
  q: Text,
) {
  require matching.parts.to_new.size == before.parts.size
  require matching.parts.to_old.size == after.parts.size
  require a < before.parts.size and c < before.parts.size

  spec changes = Changes.between(before, after, matching)
  claim if changes.is_empty() {
    changes.counterparts[a] is some(x)
      and changes.counterparts[c] is some(y)
      and before.parts[a].kind == after.parts[x.part].kind
      and before.parts[a].is_fitted == after.parts[x.part].is_fitted
      and (every name: Text {
        before.parts[a].field(name) == after.parts[x.part].field(name)
      })
      and (x.part == y.part) == (a == c)
      and are_joined(
        net_at(before.parts[a], p, x.is_turned),
        net_at(before.parts[c], q, y.is_turned),
      ) == are_joined(after.parts[x.part].pins.get(p), after.parts[y.part].pins.get(q))
  }

  claim if changes.is_empty() {
    every partner in matching.parts.to_old { partner is not none }
  }
}

// A part with a direction and its two ends on different nets is reported when it's turned around.
pub proof fn reversal_is_reported(before: Part, after: Part, at: Size, nets: Pairing) {
  require not before.kind.is_plain and not after.kind.is_plain
  require before.pins.get("1") != before.pins.get("2")
  require is_wired_alike(before, after, nets, true)

  claim counterpart(before, after, at, nets).moved.has("1")
  claim counterpart(before, after, at, nets).moved.has("2")
}
