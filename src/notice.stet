// The change notice that people read. Real changes come first, and renames last.
import printf
import ./ambiguity { Ambiguity, Group }
import ./board { Board, Kind, Part, is_automatic, natural_order }
import ./changes { Changes, Counterpart, Matching, is_reversed, old_pin }
import ./matcher { Outcome }

pub type Notice {
  before: Board,
  after: Board,
  matching: Matching,
  changes: Changes,
  ambiguous_parts: Ambiguity,
  ambiguous_nets: Ambiguity,
}

pub fn Notice.between(take before: Board, take after: Board) -> Notice {
  Outcome { matching, ambiguous_parts, ambiguous_nets } = matcher.match_boards(before, after)
  changes = Changes.between(before, after, matching)
  Notice { before, after, matching, changes, ambiguous_parts, ambiguous_nets }
}

pub fn Notice.has_changes(self) -> Bool { not @changes.is_empty() }

pub fn Notice.text(self) -> Text {
  verdict = if @has_changes() { "The circuit has changed." } else { "The circuit is unchanged." }
  "{verdict}\n"
    + section("Substituted parts", @substitutions())
    + section("Added parts", @additions())
    + section("Removed parts", @removals())
    + section("Moved pins", @moves())
    + section("Groups of ambiguous parts", @ambiguous_parts.groups.map(group => @part_group(group)))
    + section("Renamed parts", @renamed_parts())
    + section("Renamed connections", @renamed_nets())
}

// Names come from the files, so a line break in one mustn't start a line of the notice.
fn section(title: Str, lines: [Text]) -> Text {
  if lines.is_empty() { return "" }
  "\n{title} ({lines.size})\n"
    + lines.map(line => "  {printf.replace_control_chars(line)}\n").join("")
}

fn Notice.substitutions(self) -> List<Text> {
  var lines = List<Text>()
  for a, entry in @changes.counterparts {
    if entry is some(found) and found.is_substituted {
      change = substitution(@before.parts[a].kind, @after.parts[found.part].kind)
      lines.push("{@both_names(a, found.part)}: {change}")
    }
  }

  lines
}

fn substitution(before: Kind, after: Kind) -> Text {
  direction = if before.is_plain == after.is_plain {
    ""
  } else if after.is_plain {
    ", which has no direction"
  } else {
    ", which has a direction"
  }

  "{describe(before)} becomes {describe(after)}{direction}"
}

fn Notice.additions(self) -> List<Text> {
  @changes.added.map(b => wired_part(@after, b, @ambiguous_parts.has_new(b)))
}

fn Notice.removals(self) -> List<Text> {
  var lines = List<Text>()
  for a, entry in @changes.counterparts {
    if entry is none {
      lines.push(wired_part(@before, a, @ambiguous_parts.has_old(a)))
    }
  }

  lines
}

fn Notice.moves(self) -> List<Text> {
  var lines = List<Text>()
  for a, entry in @changes.counterparts {
    found = entry else continue
    for pin in found.moved.sorted_by(pin => natural_order(pin)) { lines.push(@move(a, found, pin)) }
  }

  lines
}

fn Notice.move(self, a: Size, found: Counterpart, pin: Str) -> Text {
  before = @before.parts[a]
  after = @after.parts[found.part]
  from = before.pins.get(old_pin(pin, found.is_turned)).map(net => @before.nets[net])
  to = after.pins.get(pin).map(net => @new_net(net))
  remark = if is_reversed(before, after, @matching.nets) { ", as the part is reversed" } else { "" }
  route = "from {from else unconnected} to {to else unconnected}"
  "{@both_names(a, found.part)}: pin {pin} moves {route}{remark}"
}

const unconnected: Text = "no connection"

// A name may have passed to another net, so this says which old net is meant.
fn Notice.new_net(self, net: Size) -> Text {
  name = @after.nets[net]
  partner = @matching.nets.to_old[net] else return "{name} (new)"
  if @before.nets[partner] == name { name } else { "{name} (was {@before.nets[partner]})" }
}

fn Notice.part_group(self, group: Group) -> Text {
  old_names = group.before.map(a => @before.parts[a].reference)
  new_names = group.after.map(b => @after.parts[b].reference)
  var kinds = Set.of(group.before.map(a => describe(@before.parts[a].kind)))
  kinds.extend(group.after.map(b => describe(@after.parts[b].kind)))
  "{old_names.join(", ")} -> {new_names.join(", ")}: {kinds.keys().join(" or ")}"
}

fn Notice.renamed_parts(self) -> List<Text> {
  var lines = List<Text>()
  for a, entry in @changes.counterparts {
    found = entry else continue
    if not found.is_unchanged() or @ambiguous_parts.has_old(a) { continue }
    if @before.parts[a].reference != @after.parts[found.part].reference {
      lines.push("{@both_names(a, found.part)}: {describe(@before.parts[a].kind)}")
    }
  }

  lines
}

fn Notice.renamed_nets(self) -> List<Text> {
  var lines = List<Text>()
  for a, partner in @matching.nets.to_new {
    if partner is some(b) and not @ambiguous_nets.has_old(a) {
      if @net_rename(Group { before: [a], after: [b] }) is some(line) { lines.push(line) }
    }
  }

  lines
    + @ambiguous_nets.groups.filter_map(group => @net_rename(group).map(line => line + doubt(true)))
}

fn Notice.net_rename(self, group: Group) -> Text? {
  old_names = group.before.map(a => @before.nets[a]).sorted()
  new_names = group.after.map(b => @after.nets[b]).sorted()
  if old_names == new_names or (old_names + new_names).all(name => is_automatic(name)) {
    return none
  }

  "{old_names.join(", ")} -> {new_names.join(", ")}"
}

fn Notice.both_names(self, a: Size, b: Size) -> Text {
  mark = doubt(@ambiguous_parts.has_old(a))
  "{@before.parts[a].reference} -> {@after.parts[b].reference}{mark}"
}

fn doubt(is_ambiguous: Bool) -> Str {
  if is_ambiguous { " (ambiguous)" } else { "" }
}

fn describe(kind: Kind) -> Text {
  if kind.footprint.is_empty() { kind.value } else { "{kind.value} [{kind.footprint}]" }
}

fn wired_part(board: Board, at: Size, is_ambiguous: Bool) -> Text {
  part = board.parts[at]
  pins = part.pins.keys().sorted_by(pin => natural_order(pin))
  wiring = pins.map(pin => ", pin {pin} on {board.nets[part.pins[pin]]}").join("")
  "{part.reference}{doubt(is_ambiguous)}: {describe(part.kind)}{wiring}"
}
