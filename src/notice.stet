// The change notice that people read. Real changes come first, and renames last.
import printf
import ./board { Board, Kind, Part, natural_order }
import ./changes { Changes, Counterpart, Matching, is_reversed, old_pin }
import ./matcher

pub type Notice { before: Board, after: Board, matching: Matching, changes: Changes }

pub fn Notice.between(take before: Board, take after: Board) -> Notice {
  matching = matcher.match_boards(before, after)
  changes = Changes.between(before, after, matching)
  Notice { before, after, matching, changes }
}

pub fn Notice.has_changes(self) -> Bool { not @changes.is_empty() }

pub fn Notice.text(self) -> Text {
  verdict = if @has_changes() { "The circuit has changed." } else { "The circuit is unchanged." }
  "{verdict}\n"
    + section("Substituted parts", @substitutions())
    + section("Added parts", @changes.added.map(b => wired_part(@after, b)))
    + section("Removed parts", @removals())
    + section("Moved pins", @moves())
    + section("Renamed parts", @renamed_parts())
    + section("Renamed connections", @renamed_nets())
}

// Names come from the files, so a line break in one mustn't start a line of the notice.
fn section(title: Str, lines: [Text]) -> Text {
  if lines.is_empty() { return "" }
  "\n{title} ({lines.size})\n"
    + lines.map(line => "  {printf.replace_control_chars(line)}\n").join("")
}

fn Notice.substitutions(self) -> List<Text> {
  var lines = List<Text>()
  for a, entry in @changes.counterparts {
    if entry is some(found) and found.is_substituted {
      change = substitution(@before.parts[a].kind, @after.parts[found.part].kind)
      lines.push("{@both_names(a, found.part)}: {change}")
    }
  }

  lines
}

fn substitution(before: Kind, after: Kind) -> Text {
  direction = if before.is_plain == after.is_plain {
    ""
  } else if after.is_plain {
    ", which has no direction"
  } else {
    ", which has a direction"
  }

  "{describe(before)} becomes {describe(after)}{direction}"
}

fn Notice.removals(self) -> List<Text> {
  var lines = List<Text>()
  for a, entry in @changes.counterparts {
    if entry is none { lines.push(wired_part(@before, a)) }
  }

  lines
}

fn Notice.moves(self) -> List<Text> {
  var lines = List<Text>()
  for a, entry in @changes.counterparts {
    found = entry else continue
    for pin in found.moved.sorted_by(pin => natural_order(pin)) { lines.push(@move(a, found, pin)) }
  }

  lines
}

fn Notice.move(self, a: Size, found: Counterpart, pin: Str) -> Text {
  before = @before.parts[a]
  after = @after.parts[found.part]
  from = before.pins.get(old_pin(pin, found.is_turned)).map(net => @before.nets[net])
  to = after.pins.get(pin).map(net => @new_net(net))
  remark = if is_reversed(before, after, @matching.nets) { ", as the part is reversed" } else { "" }
  "{@both_names(a, found.part)}: pin {pin} moves from {from else unconnected} to {to else unconnected}{remark}"
}

const unconnected: Text = "no connection"

// A name may have passed to another net, so this says which old net is meant.
fn Notice.new_net(self, net: Size) -> Text {
  name = @after.nets[net]
  partner = @matching.nets.to_old[net] else return "{name} (new)"
  if @before.nets[partner] == name { name } else { "{name} (was {@before.nets[partner]})" }
}

fn Notice.renamed_parts(self) -> List<Text> {
  var lines = List<Text>()
  for a, entry in @changes.counterparts {
    found = entry else continue
    if found.is_unchanged() and @before.parts[a].reference != @after.parts[found.part].reference {
      lines.push("{@both_names(a, found.part)}: {describe(@before.parts[a].kind)}")
    }
  }

  lines
}

fn Notice.renamed_nets(self) -> List<Text> {
  var lines = List<Text>()
  for a, name in @before.nets {
    b = @matching.nets.to_new[a] else continue
    new_name = @after.nets[b]
    if name != new_name and not (is_automatic(name) and is_automatic(new_name)) {
      lines.push("{name} -> {new_name}")
    }
  }

  lines
}

// KiCad names a net that has no label after one of its pins, as in "Net-(R1-Pad2)".
fn is_automatic(net: Str) -> Bool { net.starts_with("Net-(") }

fn Notice.both_names(self, a: Size, b: Size) -> Text {
  "{@before.parts[a].reference} -> {@after.parts[b].reference}"
}

fn describe(kind: Kind) -> Text {
  if kind.footprint.is_empty() { kind.value } else { "{kind.value} [{kind.footprint}]" }
}

fn wired_part(board: Board, at: Size) -> Text {
  part = board.parts[at]
  pins = part.pins.keys().sorted_by(pin => natural_order(pin))
  wiring = pins.map(pin => ", pin {pin} on {board.nets[part.pins[pin]]}").join("")
  "{part.reference}: {describe(part.kind)}{wiring}"
}
