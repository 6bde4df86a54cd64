import ./sketch { board_of, match_by_name }

// The connectors hold every net in place, and sort before X1.
const frame = "J1 plug XH A B C; J2 plug XH A B C"

fn changes_of(before: Str, after: Str) -> Changes {
  old_board = board_of("{frame}; {before}")
  new_board = board_of("{frame}; {after}")
  Changes.between(old_board, new_board, match_by_name(old_board, new_board))
}

fn moved_in(before: Str, after: Str) -> List<Text> {
  found = changes_of(before, after).counterparts[2] else panic("X1 is on both boards")
  found.moved
}

test "swapping a resistor's ends is harmless, and reversing a diode isn't" {
  expect changes_of("X1 1k R_0603 A B", "X1 1k R_0603 B A").is_empty()
  expect changes_of("X1 1k R_0603 A -", "X1 1k R_0603 - A").is_empty()
  expect not changes_of("X1 1N4148 SOD A B", "X1 1N4148 SOD B A").is_empty()
  expect moved_in("X1 1N4148 SOD A B", "X1 1N4148 SOD B A").sorted() == ["1", "2"]
}

test "a resistor that was turned around has only its moved end listed" {
  expect moved_in("X1 1k R_0603 A B", "X1 1k R_0603 B C") == ["2"]
}

test "connecting or disconnecting a pin moves it" {
  expect moved_in("X1 mcu QFN A B -", "X1 mcu QFN A B C") == ["3"]
  expect moved_in("X1 mcu QFN A B C", "X1 mcu QFN A - C") == ["2"]
}

test "another value or footprint is a substitution" {
  changes = changes_of("X1 1k R_0603 A B", each("X1 2k R_0603 A B", "X1 1k R_0805 A B"))
  expect changes.counterparts[2]
    == Counterpart { part: 2, is_substituted: true, is_turned: false, moved: [] }
  expect not changes.is_empty()
}

test "a part with no counterpart is added or removed" {
  added = changes_of("", "X1 hole M3")
  expect added.added == [2] and not added.is_empty()
  removed = changes_of("X1 hole M3", "")
  expect removed.counterparts[2] is none and not removed.is_empty()
}

fn reverses(before: Str, after: Str) -> Bool {
  old_board = board_of("{frame}; {before}")
  new_board = board_of("{frame}; {after}")
  is_reversed(old_board.parts[2], new_board.parts[2], match_by_name(old_board, new_board).nets)
}

test "only a part with two ends and a direction is called reversed" {
  expect reverses("X1 red LED A B", "X1 red LED B A")
  expect not reverses("X1 red LED A B", each("X1 red LED A B", "X1 red LED B C"))
  expect not reverses("X1 red LED A A", "X1 red LED A A")
  expect not reverses("X1 1k R_0603 A B", "X1 1k R_0603 B A")
  expect not reverses("X1 mcu QFN A B C", "X1 mcu QFN B A C")
}
