// Which parts are taken for counterparts, and so which are blamed for a change. Examples come
// first, and then the rules in NOTES.md are tried on unrelated boards.
import random { Rng }
import ./accounts { changes_found, notice }
import ./board { Board, Part }
import ./changes { Changes }
import ./fixtures { after_edit, headings, relays }
import ./matcher { match_boards }
import ./pairing { Pairing }
import ./samples { Item, item, jumble, renumbered }

test "a substitute is known by its neighbors" {
  expect after_edit("R2 10k R_0603", "R9 4k7 R_0805")
    == ["R2 -> R9: 10k [R_0603] becomes 4k7 [R_0805]"]
  expect after_edit("R1 1k R_0603", "D2 1N4148 SOD")
    == ["R1 -> D2: 1k [R_0603] becomes 1N4148 [SOD], which has a direction"]
  expect after_edit("C2 100n", "C2 220n") == ["C2 -> C2 (ambiguous): 100n [C] becomes 220n [C]"]
}

test "a new part of the old value doesn't hide a substitution" {
  expect after_edit("R2 10k R_0603 V PROBE", "R2 4k7 R_0603 V PROBE; R4 10k R_0603 V BASE") == [
    "R2 -> R2: 10k [R_0603] becomes 4k7 [R_0603]",
    "R4: 10k [R_0603], pin 1 on V, pin 2 on BASE",
  ]
}

test "side by side, substitutes are told apart by their footprints" {
  expect notice(
    "J1 plug XH V G; C1 1n C_0603 V G; C2 1u C_0805 V G",
    "J1 plug XH V G; C3 2u C_0805 V G; C4 2n C_0603 V G",
  ).contains("\n  C1 -> C4: 1n [C_0603] becomes 2n [C_0603]\n")
}

test "a diode that's replaced and reversed is reported, and its neighbors aren't blamed" {
  coil = "J1 plug XH A B C; K1 relay G5Q A B C; D1 1N4007 SOD A B"
  expect notice(coil, coil.replace("1N4007 SOD A B", "1N4004 SOD B A")) == """
    The circuit has changed.

    Substituted parts (1)
      D1 -> D1: 1N4007 [SOD] becomes 1N4004 [SOD]

    Moved pins (2)
      D1 -> D1: pin 1 moves from A to B, as the part is reversed
      D1 -> D1: pin 2 moves from B to A, as the part is reversed

    """
}

test "a substitute with two pins swapped is blamed for them" {
  expect after_edit("mcu QFN V G DRIVE SENSE", "mcu2 QFN V G SENSE DRIVE") == [
    "U1 -> U1: mcu [QFN] becomes mcu2 [QFN]",
    "U1 -> U1: pin 3 moves from DRIVE to SENSE",
    "U1 -> U1: pin 4 moves from SENSE to DRIVE",
  ]
}

test "a reversed diode between two like resistors is reported, though its nets have no labels" {
  input = """
    U1 mcu QFN V G; J1 plug XH V G Net-(1) Net-(2)
    R1 47k R_0603 Net-(1) Net-(3); R2 47k R_0603 Net-(2) Net-(4); D1 1N4007 SOD Net-(3) Net-(4)
    """
  expect notice(input, input.replace("SOD Net-(3) Net-(4)", "SOD Net-(4) Net-(3)"))
    .contains("Moved pins (2)\n  D1 -> D1: pin 1 moves")
}

test "a part with too little in common is removed, and another added" {
  expect after_edit("R2 10k R_0603 V PROBE", "R9 10k R_0603 G BASE") == [
    "R9: 10k [R_0603], pin 1 on G, pin 2 on BASE",
    "R2: 10k [R_0603], pin 1 on V, pin 2 on PROBE",
  ]
  expect after_edit("R2 10k R_0603 V PROBE", "R9 4k7 R_0603 V BASE").size == 2
}

test "a resistor's end isn't taken for the third pin of another part" {
  expect after_edit("R2 10k R_0603 V PROBE", "Q9 pnp SOT-23 G V PROBE") == [
    "Q9: pnp [SOT-23], pin 1 on G, pin 2 on V, pin 3 on PROBE",
    "R2: 10k [R_0603], pin 1 on V, pin 2 on PROBE",
  ]
}

test "the only part of its kind is followed wherever it goes" {
  expect after_edit("SOD V LOAD", "SOD G BASE")
    == ["D1 -> D1: pin 1 moves from V to G", "D1 -> D1: pin 2 moves from LOAD to BASE"]
}

test "the only part of its kind is followed even between boards with little in common" {
  expect notice(
    "J1 plug XH D F A B; Q1 npn SOT B D E; C1 100n C E A; J2 plug XH B D A F",
    "C1 100n C F B; R1 1k R_0603 E D; J1 plug XH C A E D; K1 relay G5 C D; K2 relay G5 C E",
  ).contains("  C1 -> C1: pin 1 moves")
}

test "when two like channels trade pins, the notice blames the fewest" {
  channels = """
    U1 mcu QFN V G P1 P2; J1 plug XH V G C1 N1 C2 N2
    R1 1k R_0603 P1 B1; Q1 npn SOT B1 G K1; D1 diode SOD V K1; K1 relay G5Q V K1 C1 N1
    R2 1k R_0603 P2 B2; Q2 npn SOT B2 G K2; D2 diode SOD V K2; K2 relay G5Q V K2 C2 N2
    """
  expect notice(channels, channels.replace("G P1 P2", "G P2 P1")) == """
    The circuit has changed.

    Moved pins (2)
      U1 -> U1: pin 3 moves from P1 to P2
      U1 -> U1: pin 4 moves from P2 to P1

    """
}

const panel = """
  J1 Power - @Conn +5V GND; BZ1 Buzzer - @Buzzer BUZZ GND; TH1 NTC - @Thermistor TEMP GND
  D1 Red - @LED GND LAMP
  R1 10k - @R +5V START; SW1 Push - @SW_Push START GND
  R2 10k - @R +5V STOP; SW2 Push - @SW_Push STOP GND
  """

test "a new processor beside a debug header doesn't cross two like buttons" {
  expect notice(
    "{panel}; U1 RL78 - @RL78 +5V GND START STOP BUZZ TEMP LAMP",
    "{panel}; U1 STM32 - @STM32 STOP GND START TEMP +5V BUZZ LAMP; J2 Debug - @Conn +5V GND START",
  ) == """
    The circuit has changed.

    Substituted parts (1)
      U1 -> U1: RL78 becomes STM32

    Added parts (1)
      J2: Debug, pin 1 on +5V, pin 2 on GND, pin 3 on START

    Moved pins (4)
      U1 -> U1: pin 1 moves from +5V to STOP
      U1 -> U1: pin 4 moves from STOP to TEMP
      U1 -> U1: pin 5 moves from BUZZ to +5V
      U1 -> U1: pin 6 moves from TEMP to BUZZ

    """
}

fn revised_relays() -> Text {
  relays.replace("Q1 BC817 - @Q_NPN B1 GND COIL1", "R5 47k - @R B2 GND")
}

test "a transistor that one channel loses isn't taken for a resistor that the other gains" {
  expect notice(relays, revised_relays()) == """
    The circuit has changed.

    Added parts (1)
      R5: 47k, pin 1 on B2, pin 2 on GND

    Removed parts (1)
      Q1: BC817, pin 1 on B1, pin 2 on GND, pin 3 on COIL1

    """
}

test "a loss and a gain in renumbered channels are kept apart by labels on the processor's pins" {
  before = relays
    .replace("B1", "Net-(Q1-B)")
    .replace("B2", "Net-(Q2-B)")
    .replace("COIL1", "Net-(D1-A)")
    .replace("COIL2", "Net-(D2-A)")
  after = """
    J1 Harness - @Conn +12V GND; U1 RL78 - @RL78 +12V GND IO1 IO2
    R2 1k - @R IO1 Net-(R2-Pad2); R5 10k - @R Net-(R2-Pad2) GND
    K1 G5Q - @Relay +12V Net-(D2-A); D2 1N4148 - @D +12V Net-(D2-A)
    R1 1k - @R IO2 Net-(Q1-B); R4 10k - @R Net-(Q1-B) GND
    Q1 BC817 - @Q_NPN Net-(Q1-B) GND Net-(D1-A)
    K2 G5Q - @Relay +12V Net-(D1-A); D1 1N4148 - @D +12V Net-(D1-A); R3 47k - @R Net-(Q1-B) GND
    """
  expect notice(before, after) == """
    The circuit has changed.

    Added parts (1)
      R3: 47k, pin 1 on Net-(Q1-B), pin 2 on GND

    Removed parts (1)
      Q1: BC817, pin 1 on Net-(Q1-B), pin 2 on GND, pin 3 on Net-(D1-A)

    Renamed parts (6)
      D1 -> D2: 1N4148
      D2 -> D1: 1N4148
      Q2 -> Q1: BC817
      R1 -> R2: 1k
      R2 -> R1: 1k
      R3 -> R5: 10k

    """
}

test "a loss and a gain in like channels are kept apart with no label that both boards share" {
  renamed = revised_relays().replace("IO", "P").replace("B1", "X1").replace("B2", "X2")
  expect headings(relays, renamed.replace("COIL", "Y")) == ["Added parts (1)", "Removed parts (1)"]
}

// How many of the old part's pins can be given a pin of the new part on the same connection.
fn shared_pins(before: Part, after: Part, nets: Pairing) -> Int {
  var unused = after.pins.values()
  for _, net in before.pins {
    if nets.to_new[net] is some(partner) and unused.find(partner) is some(at) {
      _ = unused.remove(at)
    }
  }

  after.pins.size - unused.size
}

test "a substitute keeps over half of its pins, or over three quarters of its connections" (
  seed: u32,
) {
  set_time_limit(120s)
  var rng = random.new(seed)
  before = renumbered(jumble(rng.below(10), 7, edit rng), edit rng)
  after = renumbered(jumble(rng.below(10), 7, edit rng), edit rng)
  matching = match_boards(before, after).matching
  for a, entry in Changes.between(before, after, matching).counterparts {
    found = entry else continue
    if not found.is_substituted { continue }
    (was, now) = (before.parts[a], after.parts[found.part])
    pin_count = max(was.pins.size, now.pins.size)
    kept = now.pins.count((pin, _) => not found.moved.has(pin))
    expect 2 * kept > pin_count or 4 * shared_pins(was, now, matching.nets) > 3 * pin_count
  }
}

// Each part is of a kind of its own, and the two boards have some kinds in common. With many
// nets, some parts are left unconnected.
fn assortment(edit rng: Rng) -> Board {
  var items = List<Item>()
  net_count = rng.between(4, 20)
  for kind in 0..8 {
    nets = List.filled_by(2 + kind % 3, _ => rng.below(net_count))
    if rng.chance(0.6) { items.push(item("kind{kind}", "SOT", nets)) }
  }

  renumbered(items, edit rng)
}

test "the only part of its kind is never both removed and added" (seed: u32) {
  set_time_limit(120s)
  var rng = random.new(seed)
  for _ in 0..5 {
    (before, after) = (assortment(edit rng), assortment(edit rng))
    changes = changes_found(before, after)
    for a, entry in changes.counterparts {
      if entry is none {
        expect changes.added.all(b => after.parts[b].kind != before.parts[a].kind)
      }
    }
  }
}
