// Reads the printed notice as an engineer would, and checks it against the two boards. Nothing here
// looks at the list of changes that the text was made from.
import random
import ./ambiguity { Ambiguity }
import ./appliance { appliance, apply_random_edits }
import ./board { Board, Part }
import ./matcher { match_boards }
import ./notice { Notice }
import ./samples { jumble, renumbered, retyped, untyped, with_details }

// The lines under each heading.
type Sections = Map<Text, List<Text>>

fn sections_of(text: Str) -> Sections {
  var sections = Map<Text, List<Text>>()
  for block in text.split_text("\n\n").list()[1..] {
    lines = block.lines()
    (title, count) = lines[0].cut_text(" (")
    expect count == "{lines.size - 1})" and not sections.has(title)
    sections[title] = lines[1..].map(line => Text(line.trim()))
  }

  sections
}

// A line such as "R1 -> R7 (ambiguous): detail".
data Line { before: List<Text>, after: List<Text>, is_marked: Bool, detail: Text }

fn names_in(list: Str) -> List<Text> { list.split_text(", ").map(name => Text(name)) }

fn lines_under(sections: Sections, title: Str) -> List<Line> {
  (sections.get(title) else []).map(text => {
    (head, detail) = text.cut_text(": ")
    (first, second) = head.trim_suffix(" (ambiguous)").cut_text(" -> ")
    Line {
      before: if title == "Added parts" { [] } else { names_in(first) },
      after: if title == "Removed parts" { [] } else { names_in(second else first) },
      is_marked: head.ends_with(" (ambiguous)"),
      detail: detail else "",
    }
  })
}

fn part_named(board: Board, name: Str) -> Part {
  board.parts.first_where(part => part.reference == name) else panic("no part is named {name}")
}

fn kind_of(part: Part) -> Text { "{part.written_value} [{part.kind.footprint}]" }

const field_names: List<Text> = ["Voltage", "MPN"]

fn details_of(part: Part) -> Text {
  given = field_names.filter(name => not part.field(name).is_empty())
  (if part.is_fitted { "" } else { ", not fitted" })
    + given.map(name => ", {name} \"{part.field(name)}\"").join("")
}

fn with_wiring(part: Part, board: Board) -> Text {
  pins = part.pins.keys().sorted_by(pin => pin.to_int() else panic("a sketch's pins are numbers"))
  kind_of(part)
    + details_of(part)
    + pins.map(pin => ", pin {pin} on {board.nets[part.pins[pin]]}").join("")
}

// Each part has to have one fate. Returns a line for each pair, addition and removal, for what's
// left of each group, and for each part that isn't mentioned and so has kept its name.
fn fates(sections: Sections, before: Board, after: Board) -> List<Line> {
  groups = lines_under(sections, "Groups of ambiguous parts")
  changed = ["Substituted parts", "Moved pins", "Changed fitting", "Changed fields"].flat_map(
    title => lines_under(sections, title)
  )
  var found = List<Line>()
  for line in changed { found.push_unique(Line { ..line, detail: "" }) }
  for title in ["Added parts", "Removed parts", "Renamed parts"] {
    found.extend(lines_under(sections, title))
  }

  // A line is marked exactly if its parts are in a group, and both are then in the same one.
  for line in found {
    touched = groups.filter(group => {
      line.before.any(name => group.before.has(name))
        or line.after.any(name => group.after.has(name))
    })

    expect touched.size == if line.is_marked { 1 } else { 0 }
    for group in touched {
      expect Set.of(group.before).has_all(Set.of(line.before))
      expect Set.of(group.after).has_all(Set.of(line.after))
    }
  }

  for group in groups {
    left_before = group.before.filter(name => not found.any(line => line.before.has(name)))
    left_after = group.after.filter(name => not found.any(line => line.after.has(name)))
    expect left_before.size == left_after.size
    found.push(Line { ..group, before: left_before, after: left_after })
  }

  for part in before.parts {
    if not found.any(line => line.before.has(part.reference)) {
      found.push(Line {
        before: [part.reference],
        after: [part.reference],
        is_marked: false,
        detail: "",
      })
    }
  }

  expect found.flat_map(line => line.before).sorted()
    == before.parts.map(part => part.reference).sorted()
  expect found.flat_map(line => line.after).sorted()
    == after.parts.map(part => part.reference).sorted()
  found
}

// A part's kind and wiring. A resistor's pins have no numbers, since it may face either way.
type Fitted = (Text, List<(Text, Text)>)

fn fitted(kind: Text, pins: [(Text, Text)], is_plain: Bool) -> Fitted {
  (kind, pins.map(((pin, net)) => (Text(if is_plain { "" } else { pin }), net)).sorted())
}

// The details that the notice says a new part had.
fn undone_details(part: Part, sections: Sections) -> Text {
  var was = copy part
  for line in lines_under(sections, "Changed fitting") {
    if line.after != [part.reference] { continue }
    expect line.detail.ends_with(
      if was.is_fitted { " is now fitted" } else { " is no longer fitted" }
    )
    was.is_fitted = not was.is_fitted
  }

  for line in lines_under(sections, "Changed fields") {
    if line.after != [part.reference] { continue }
    [name, "changes", "from", from, "to", to] =
      line.detail.words().list() else panic("{line.detail}")
    expect to == "\"{was.field(name)}\"" and from != to
    was.fields[name] = from.replace(`"`, "")
  }

  details_of(was)
}

// What the notice says that a new part was, found by undoing each line about it. `old_names` gives
// the old board's name for each new net.
fn undone(
  part: Part,
  sections: Sections,
  old_names: [Text],
  after: Board,
) -> (Text, List<(Text, Text)>) {
  var kind = kind_of(part), pins = Map.of_pairs(part.pins.map((pin, net) => (pin, old_names[net])))
  for line in lines_under(sections, "Substituted parts") {
    if line.after != [part.reference] { continue }
    (was, now) = line.detail.cut_text(", which").0.cut_text(" becomes ")
    expect now == kind and was != kind
    kind = was
  }

  for line in lines_under(sections, "Moved pins") {
    if line.after != [part.reference] { continue }
    route = line.detail.trim_suffix(", as the part is reversed").replace("no connection", "-")
    ["pin", pin, "moves", "from", from, ..] = route.words().list() else panic("{route}")
    to: Text = match part.pins.get(pin) {
      none => "-"
      some(net) if old_names[net] == after.nets[net] => after.nets[net]
      some(net) if old_names[net] == "new" => "{after.nets[net]} (new)"
      some(net) => "{after.nets[net]} (was {old_names[net]})"
    }

    expect route == "pin {pin} moves from {from} to {to}"
    expect from != (pins.get(pin) else "-")
    if from == "-" { _ = pins.swap_remove(pin) } else { pins[pin] = from }
  }

  (kind, pins.map((pin, net) => (pin, net)))
}

fn expect_renamed_nets(sections: Sections, old_names: [Text], ambiguous: Ambiguity, after: Board) {
  var renames = List<(Text, Text)>()
  for net, name in after.nets {
    is_renamed = old_names[net] != "new" and old_names[net] != name
    if is_renamed and not ambiguous.has_new(net) { renames.push((old_names[net], name)) }
  }

  sure = lines_under(sections, "Renamed connections").filter(line => not line.is_marked)
  expect sure.map(line => (line.before.join(", "), line.after.join(", "))).sorted()
    == renames.sorted()
}

fn expect_complete_notice(before: Board, after: Board) {
  notice = Notice.between(before, after, field_names)
  text = notice.text()
  sections = sections_of(text)
  has_changes = [
    "Substituted parts", "Added parts", "Removed parts", "Moved pins", "Changed fitting",
    "Changed fields",
  ].any(title => sections.has(title))
  expect notice.has_changes() == has_changes
  expect text.lines()[0]
    == if has_changes { "The circuit has changed." } else { "The circuit is unchanged." }

  // The notice doesn't say how ambiguous nets correspond, so this much is taken from the search.
  outcome = match_boards(before, after)
  old_names =
    outcome.matching.nets.to_old.map(partner => partner.map(net => before.nets[net]) else "new")
  expect_renamed_nets(sections, old_names, outcome.ambiguous_nets, after)

  for line in fates(sections, before, after) {
    olds = line.before.map(name => part_named(before, name))
    news = line.after.map(name => part_named(after, name))
    match (olds, news) {
      ([removed], []) => expect line.detail == with_wiring(removed, before)
      ([], [added]) => expect line.detail == with_wiring(added, after)
      else => {
        is_plain = (olds + news).any(part => part.kind.is_plain) and (olds.size == 1)
        were = olds.map(part => {
          fitted(
            kind_of(part) + details_of(part),
            part.pins.map((pin, net) => (pin, before.nets[net])),
            is_plain or part.kind.is_plain,
          )
        })

        said = news.map(part => {
          (kind, pins) = undone(part, sections, old_names, after)
          fitted(kind + undone_details(part, sections), pins, is_plain or part.kind.is_plain)
        })

        expect said.sorted() == were.sorted()
      }
    }
  }
}

test "undoing a revised appliance's notice gives the old board" (seed: u32) {
  set_time_limit(120s)
  var rng = random.new(seed)
  original = appliance(rng.between(1, 6), edit rng)
  var revised = copy original
  apply_random_edits(rng.below(8), edit revised, edit rng)
  expect_complete_notice(renumbered(original, edit rng), renumbered(revised, edit rng))
}

test "undoing the notice between two unrelated boards gives the old board" (seed: u32) {
  set_time_limit(120s)
  var rng = random.new(seed)
  before = renumbered(jumble(rng.below(10), 7, edit rng), edit rng)
  expect_complete_notice(before, renumbered(jumble(rng.below(10), 7, edit rng), edit rng))
}

test "undoing a notice with changes of fitting and fields gives the old board" (seed: u32) {
  set_time_limit(120s)
  var rng = random.new(seed)
  items = if rng.chance(0.5) { appliance(3, edit rng) } else { jumble(8, 3, edit rng) }
  original = with_details(items, rng.float(), edit rng)
  var revised = with_details(copy original, rng.float(), edit rng)
  apply_random_edits(rng.below(4), edit revised, edit rng)
  expect_complete_notice(renumbered(original, edit rng), renumbered(revised, edit rng))
}

fn expect_values_as_written(before: Board, after: Board) {
  sections = sections_of(Notice.between(before, after, field_names).text())
  for title, _ in sections {
    if title == "Renamed connections" { continue }
    for line in lines_under(sections, title) {
      parts = line.before.map(name => part_named(before, name))
        + line.after.map(name => part_named(after, name))
      (first, last) = (kind_of(parts[0]), kind_of(parts[parts.size - 1]))
      match title {
        "Substituted parts" => expect line.detail.starts_with("{first} becomes {last}")
        "Added parts" | "Removed parts" => expect line.detail.starts_with(first)
        "Renamed parts" => expect line.detail == first
        "Changed fitting" => expect line.detail
          == if parts[0].is_fitted { "{first} is no longer fitted" } else { "{last} is now fitted" }
        "Groups of ambiguous parts" => expect line.detail == kinds_in_group(parts)
        else => expect title == "Moved pins" or title == "Changed fields"
      }
    }
  }
}

fn kinds_in_group(parts: [Part]) -> Text {
  var kinds = List<Text>()
  for part in parts {
    first = parts.first_where(other => untyped(other.written_value) == untyped(part.written_value))
      else panic("a part has its own value")
    kinds.push_unique("{first.written_value} [{part.kind.footprint}]")
  }

  kinds.join(" or ")
}

test "each line writes a retyped value as the right part does" (seed: u32) {
  set_time_limit(120s)
  var rng = random.new(seed)
  original = if rng.chance(0.5) { appliance(3, edit rng) } else { jumble(8, 3, edit rng) }
  var revised = copy original
  apply_random_edits(rng.below(5), edit revised, edit rng)
  before = renumbered(with_details(retyped(original, edit rng), 0.2, edit rng), edit rng)
  after = renumbered(with_details(retyped(revised, edit rng), 0.2, edit rng), edit rng)
  expect_values_as_written(before, after)
}
