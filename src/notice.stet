// The change notice that people read. Real changes come first, and renames last.
import printf
import ./ambiguity { Ambiguity, Group }
import ./board { Board, Part }
import ./changes { Changes, Counterpart, Matching, is_reversed, old_pin }
import ./comparison { Outcome }
import ./matcher
import ./names { is_automatic, natural_order }
import ./value { Value }

pub type Notice {
  before: Board,
  after: Board,
  field_names: List<Text>,
  matching: Matching,
  changes: Changes,
  ambiguous_parts: Ambiguity,
  ambiguous_nets: Ambiguity,
}

// `field_names` gives the order in which the parts' fields are listed.
pub fn Notice.between(take before: Board, take after: Board, field_names: [Text] = []) -> Notice {
  // So the claims in changes.stet are about the changes that are printed.
  claim identical(result.before, old before) and identical(result.after, old after)
  claim result.changes == Changes.between(result.before, result.after, result.matching)

  Outcome { matching, ambiguous_parts, ambiguous_nets } = matcher.match_boards(before, after)
  changes = Changes.between(before, after, matching)
  Notice { before, after, field_names, matching, changes, ambiguous_parts, ambiguous_nets }
}

pub fn Notice.has_changes(self) -> Bool { not @changes.is_empty() }

pub fn Notice.text(self) -> Text {
  claim if @changes.is_empty() { result.starts_with("The circuit is unchanged.\n") }
  claim if not @changes.is_empty() { result.starts_with("The circuit has changed.\n") }

  // Every change in the list is shown, and so is every ambiguous group.
  claim every b in @changes.added { result.contains(indented(@addition(b))) }
  claim every a in 0..@changes.counterparts.size {
    if @changes.counterparts[a] is none { result.contains(indented(@removal(a))) }
  }

  claim every a in 0..@changes.counterparts.size {
    if @changes.counterparts[a] is some(found) and found.is_substituted {
      result.contains(indented(@substitute(a, found)))
    }
  }

  claim every a in 0..@changes.counterparts.size {
    if @changes.counterparts[a] is some(found) {
      every pin in found.moved { result.contains(indented(@move(a, found, pin))) }
    }
  }

  claim every a in 0..@changes.counterparts.size {
    if @changes.counterparts[a] is some(found) and found.has_new_fitting {
      result.contains(indented(@fitting(a, found)))
    }
  }

  claim every a in 0..@changes.counterparts.size {
    if @changes.counterparts[a] is some(found) {
      every name in found.changed_fields {
        result.contains(indented(@field_change(a, found, name)))
      }
    }
  }

  claim every group in @ambiguous_parts.groups { result.contains(indented(@part_group(group))) }

  verdict = if @has_changes() { "The circuit has changed." } else { "The circuit is unchanged." }
  "{verdict}\n"
    + section("Substituted parts", @substitutions())
    + section("Added parts", @additions())
    + section("Removed parts", @removals())
    + section("Moved pins", @moves())
    + section("Changed fitting", @fittings())
    + section("Changed fields", @field_changes())
    + section("Groups of ambiguous parts", @ambiguous_parts.groups.map(group => @part_group(group)))
    + section("Renamed parts", @renamed_parts())
    + section("Renamed connections", @renamed_nets())
}

fn section(title: Str, lines: [Text]) -> Text {
  claim every line in lines { result.contains(indented(line)) }

  if lines.is_empty() { return "" }
  var text = "\n{title} ({lines.size})\n"
  for line in lines { text.add(indented(line)) }

  text
}

// Names come from the files, so a line break in one mustn't start a line of the notice.
fn indented(line: Str) -> Text { "  {printf.replace_control_chars(line)}\n" }

fn Notice.substitutions(self) -> List<Text> {
  claim result.size
    == @changes.counterparts.count(entry => entry is some(found) and found.is_substituted)
  claim every a in 0..@changes.counterparts.size {
    if @changes.counterparts[a] is some(found) and found.is_substituted {
      result.has(@substitute(a, found))
    }
  }

  var lines = List<Text>()
  for a, entry in @changes.counterparts {
    if entry is some(found) and found.is_substituted { lines.push(@substitute(a, found)) }
  }

  lines
}

fn Notice.substitute(self, a: Size, found: Counterpart) -> Text {
  change = substitution(@before.parts[a], @after.parts[found.part])
  "{@both_names(a, found.part)}: {change}"
}

fn substitution(before: Part, after: Part) -> Text {
  remark: Text = if before.kind.is_plain != after.kind.is_plain {
    if after.kind.is_plain { ", which has no direction" } else { ", which has a direction" }
  } else if before.kind.value == after.kind.value
      and before.kind.footprint == after.kind.footprint {
    ", as symbol \"{before.written_symbol}\" becomes \"{after.written_symbol}\""
  } else {
    ""
  }

  "{describe(before)} becomes {describe(after)}{remark}"
}

fn Notice.additions(self) -> List<Text> { @changes.added.map(b => @addition(b)) }

fn Notice.addition(self, b: Size) -> Text { @wired_part(@after, b, @ambiguous_parts.has_new(b)) }

fn Notice.removals(self) -> List<Text> {
  claim result.size == @changes.counterparts.count(entry => entry is none)
  claim every a in 0..@changes.counterparts.size {
    if @changes.counterparts[a] is none { result.has(@removal(a)) }
  }

  var lines = List<Text>()
  for a, entry in @changes.counterparts {
    if entry is none { lines.push(@removal(a)) }
  }

  lines
}

fn Notice.removal(self, a: Size) -> Text { @wired_part(@before, a, @ambiguous_parts.has_old(a)) }

fn Notice.moves(self) -> List<Text> {
  claim result.size == @changes.counterparts.sum(entry => entry?.moved.size else 0)
  claim every a in 0..@changes.counterparts.size {
    if @changes.counterparts[a] is some(found) {
      every pin in found.moved { result.has(@move(a, found, pin)) }
    }
  }

  var lines = List<Text>()
  for a, entry in @changes.counterparts {
    found = entry else continue
    for pin in found.moved.sorted_by(pin => natural_order(pin)) { lines.push(@move(a, found, pin)) }
  }

  lines
}

fn Notice.move(self, a: Size, found: Counterpart, pin: Str) -> Text {
  before = @before.parts[a]
  after = @after.parts[found.part]
  from = before.pins.get(old_pin(pin, found.is_turned)).map(net => @before.nets[net])
  to = after.pins.get(pin).map(net => @new_net(net))
  remark = if is_reversed(before, after, @matching.nets) { ", as the part is reversed" } else { "" }
  route = "from {from else unconnected} to {to else unconnected}"
  "{@both_names(a, found.part)}: pin {pin} moves {route}{remark}"
}

const unconnected: Text = "no connection"

// A name may have passed to another net, so this says which old net is meant.
fn Notice.new_net(self, net: Size) -> Text {
  name = @after.nets[net]
  partner = @matching.nets.to_old[net] else return "{name} (new)"
  if @before.nets[partner] == name { name } else { "{name} (was {@before.nets[partner]})" }
}

fn Notice.fittings(self) -> List<Text> {
  claim result.size
    == @changes.counterparts.count(entry => entry is some(found) and found.has_new_fitting)
  claim every a in 0..@changes.counterparts.size {
    if @changes.counterparts[a] is some(found) and found.has_new_fitting {
      result.has(@fitting(a, found))
    }
  }

  var lines = List<Text>()
  for a, entry in @changes.counterparts {
    if entry is some(found) and found.has_new_fitting { lines.push(@fitting(a, found)) }
  }

  lines
}

fn Notice.fitting(self, a: Size, found: Counterpart) -> Text {
  (before, after) = (@before.parts[a], @after.parts[found.part])
  change = if after.is_fitted {
    "{describe(after)} is now fitted"
  } else {
    "{describe(before)} is no longer fitted"
  }

  "{@both_names(a, found.part)}: {change}"
}

fn Notice.field_changes(self) -> List<Text> {
  claim result.size == @changes.counterparts.sum(entry => entry?.changed_fields.size else 0)
  claim every a in 0..@changes.counterparts.size {
    if @changes.counterparts[a] is some(found) {
      every name in found.changed_fields { result.has(@field_change(a, found, name)) }
    }
  }

  var lines = List<Text>()
  for a, entry in @changes.counterparts {
    found = entry else continue
    for name in found.changed_fields.sorted_by(name => @field_order(name)) {
      lines.push(@field_change(a, found, name))
    }
  }

  lines
}

fn Notice.field_order(self, name: Text) -> Size {
  @field_names.find(name) else panic("only named fields are read")
}

fn Notice.field_change(self, a: Size, found: Counterpart, name: Str) -> Text {
  (from, to) = (@before.parts[a].field(name), @after.parts[found.part].field(name))
  "{@both_names(a, found.part)}: {name} changes from \"{from}\" to \"{to}\""
}

fn Notice.part_group(self, group: Group) -> Text {
  old_names = group.before.map(a => @before.parts[a].reference)
  new_names = group.after.map(b => @after.parts[b].reference)
  parts = group.before.map(a => @before.parts[a]) + group.after.map(b => @after.parts[b])
  "{old_names.join(", ")} -> {new_names.join(", ")}: {describe_each_kind(parts).join(" or ")}"
}

// Each value is written as the first part that has it writes it.
fn describe_each_kind(parts: [Part]) -> List<Text> {
  var spellings = Map<Value, Text>(), kinds = Set<Text>()
  for part in parts {
    spelling = spellings.get_or_insert(part.kind.value, part.written_value)
    kinds.add(with_footprint(spelling, part.kind.footprint))
  }

  kinds.keys()
}

fn Notice.renamed_parts(self) -> List<Text> {
  // A part that has changed, or is in an ambiguous group, is never passed off as a sure rename.
  claim every line in result {
    any a in 0..@changes.counterparts.size {
      @changes.counterparts[a] is some(found)
        and not found.is_substituted
        and found.moved.is_empty()
        and not found.has_new_fitting
        and found.changed_fields.is_empty()
        and (every group in @ambiguous_parts.groups { not group.before.has(a) })
        and line == @rename(a, found)
    }
  }

  var lines = List<Text>()
  for a, entry in @changes.counterparts {
    found = entry else continue
    if not found.is_unchanged() or @ambiguous_parts.has_old(a) { continue }
    if @before.parts[a].reference != @after.parts[found.part].reference {
      lines.push(@rename(a, found))
    }
  }

  lines
}

fn Notice.rename(self, a: Size, found: Counterpart) -> Text {
  "{@both_names(a, found.part)}: {describe(@before.parts[a])}"
}

fn Notice.renamed_nets(self) -> List<Text> {
  var lines = List<Text>()
  for a, partner in @matching.nets.to_new {
    if partner is some(b) and not @ambiguous_nets.has_old(a) {
      if @net_rename(Group { before: [a], after: [b] }) is some(line) { lines.push(line) }
    }
  }

  lines
    + @ambiguous_nets.groups.filter_map(group => @net_rename(group).map(line => line + doubt(true)))
}

fn Notice.net_rename(self, group: Group) -> Text? {
  old_names = group.before.map(a => @before.nets[a]).sorted()
  new_names = group.after.map(b => @after.nets[b]).sorted()
  if old_names == new_names or (old_names + new_names).all(name => is_automatic(name)) {
    return none
  }

  "{old_names.join(", ")} -> {new_names.join(", ")}"
}

fn Notice.both_names(self, a: Size, b: Size) -> Text {
  mark = doubt(@ambiguous_parts.has_old(a))
  "{@before.parts[a].reference} -> {@after.parts[b].reference}{mark}"
}

fn doubt(is_ambiguous: Bool) -> Str {
  if is_ambiguous { " (ambiguous)" } else { "" }
}

fn describe(part: Part) -> Text { with_footprint(part.written_value, part.kind.footprint) }

fn with_footprint(value: Str, footprint: Str) -> Text {
  if footprint.is_empty() { value } else { "{value} [{footprint}]" }
}

fn Notice.wired_part(self, board: Board, at: Size, is_ambiguous: Bool) -> Text {
  part = board.parts[at]
  pins = part.pins.keys().sorted_by(pin => natural_order(pin))
  wiring = pins.map(pin => ", pin {pin} on {board.nets[part.pins[pin]]}").join("")
  fitting = if part.is_fitted { "" } else { ", not fitted" }
  names = part.fields.keys().filter(name => not part.field(name).is_empty())
  fields = names
    .sorted_by(name => @field_order(name))
    .map(name => ", {name} \"{part.field(name)}\"")
    .join("")
  "{part.reference}{doubt(is_ambiguous)}: {describe(part)}{fitting}{fields}{wiring}"
}
