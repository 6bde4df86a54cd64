// Works out what changed, given a matching of the two boards. The search for that matching isn't
// proved, so nothing here relies on it: a poor one can make the list longer, but can't hide a
// change.
import ./board { Board, Part, has_only_ends }
import ./pairing { Pairing }

pub data Matching { parts: Pairing, nets: Pairing }

// What an old part became. `moved` has pin numbers of the new part. `is_turned` says that it's
// compared with its ends swapped.
pub data Counterpart { part: Size, is_substituted: Bool, is_turned: Bool, moved: List<Text> }

// `counterparts` has an entry for each old part, which is none if it was removed.
pub data Changes { counterparts: List<Counterpart?>, added: List<Size> }

// The old part's number for a pin of the new part.
pub fn old_pin(pin: Str, is_turned: Bool) -> Text {
  if is_turned and pin == "1" { "2" } else if is_turned and pin == "2" { "1" } else { pin }
}

fn stays(from: Size?, to: Size?, nets: Pairing) -> Bool {
  net = from else return to is none
  to is not none and net < nets.to_new.size and nets.to_new[net] == to
}

fn moved_pins(before: Part, after: Part, nets: Pairing, is_turned: Bool) -> List<Text> {
  var moved = List<Text>()
  for pin, net in after.pins {
    if not stays(before.pins.get(old_pin(pin, is_turned)), net, nets) { moved.push(pin) }
  }

  for number, _ in before.pins {
    pin = old_pin(number, is_turned)
    if not after.pins.has(pin) { moved.push(pin) }
  }

  moved
}

fn counterpart(before: Part, after: Part, at: Size, nets: Pairing) -> Counterpart {
  is_substituted = before.kind != after.kind
  moved = moved_pins(before, after, nets, false)
  if before.kind.is_plain or after.kind.is_plain {
    turned = moved_pins(before, after, nets, true)
    if turned.size < moved.size {
      return Counterpart { part: at, is_substituted, is_turned: true, moved: turned }
    }
  }

  Counterpart { part: at, is_substituted, is_turned: false, moved }
}

pub fn Changes.between(before: Board, after: Board, matching: Matching) -> Changes {
  require matching.parts.to_new.size == before.parts.size
  require matching.parts.to_old.size == after.parts.size

  var counterparts = List<Counterpart?>(), added = List<Size>()
  for a, part in before.parts {
    counterparts.push(
      matching.parts.to_new[a].map(b => counterpart(part, after.parts[b], b, matching.nets))
    )
  }

  for b, partner in matching.parts.to_old {
    if partner is none { added.push(b) }
  }

  Changes { counterparts, added }
}

pub fn Counterpart.is_unchanged(self) -> Bool { not @is_substituted and @moved.is_empty() }

// Whether the boards differ only in their names.
pub fn Changes.is_empty(self) -> Bool {
  @added.is_empty() and @counterparts.all(entry => entry is some(found) and found.is_unchanged())
}

// Whether a part with two ends would have kept its wiring if it had been fitted the other way.
pub fn is_reversed(before: Part, after: Part, nets: Pairing) -> Bool {
  has_only_ends(after.pins)
    and not (before.kind.is_plain or after.kind.is_plain)
    and not moved_pins(before, after, nets, false).is_empty()
    and moved_pins(before, after, nets, true).is_empty()
}
