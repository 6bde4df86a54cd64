# boarddiff
Compares two revisions of a circuit board, given as KiCad XML netlists. It matches parts by value,
package and neighbors, and not by name, so renumbering doesn't hide real changes. Go's encoding/xml
reads the files, in a sandbox, and the rest is written in Stet.

## Running it
Building needs Go 1.23 or later and a C compiler. Keep the folder boarddiff.foreign beside the program.

    stet build -o tmp/boarddiff
    tmp/boarddiff examples/pump-a.xml examples/pump-b.xml

That prints:

    The circuit has changed.

    Substituted parts (1)
      R2 -> R10: 10k [Resistor_SMD:R_0603] becomes 4k7 [Resistor_SMD:R_0603]

    Added parts (1)
      R11: 47k [Resistor_SMD:R_0603], pin 1 on BASE, pin 2 on GND

    Moved pins (2)
      D1 -> D10: pin 1 moves from VCC to COIL, as the part is reversed
      D1 -> D10: pin 2 moves from COIL to +5V (was VCC), as the part is reversed

    Groups of ambiguous parts (1)
      C1, C2 -> C10, C11: 100n [Capacitor_SMD:C_0603]

    Renamed parts (5)
      J1 -> J10: Harness [Connector_JST:XH_1x05]
      K1 -> K10: G5Q-1A [Relay_THT:G5Q-1A]
      Q1 -> Q10: BC817 [Package_TO_SOT_SMD:SOT-23]
      R1 -> R12: 1k [Resistor_SMD:R_0603]
      U1 -> U10: ATtiny85 [Package_SO:SOIC-8]

    Renamed connections (1)
      VCC -> +5V

It exits with 0 if only names differ, 1 if the circuit has changed, and 2 if a file can't be used.

A resistor's ends can be swapped without comment. A resistor is a part with the symbol R, R_Small,
R_US or R_Small_US, or one with no symbol whose footprint's name begins with `R_`. To treat other
parts that way, name their symbols or footprints:

    tmp/boarddiff --plain C --plain L_0805 examples/pump-a.xml examples/pump-b.xml

A board of 500 parts takes about a tenth of a second, and one of 5,000 under a second. Thousands of
changes, or a chain of thousands of identical parts, can take from seconds to minutes.

## What's proved
The search proposes which parts and connections correspond. Whatever it proposes:
- No part or connection has two counterparts. Every part has one, or counts as added or removed.
- A pin counts as moved exactly when it isn't on the corresponding connection, and a part counts as
  substituted exactly when its value, its package or whether it has a direction differs.
- A plain part that was only turned around has no moved pins. Any other part that was turned around
  between two different connections has both ends counted as moved.
- If no change is found, every part is still there and of the same kind, none is new, and no two
  pins have been joined or cut apart.

## What's only tested
- **That renaming alone never shows as a change.** The search backtracks, and has no limit that could
  make it give up. It's tested on random boards, rings and meshes, and against trying every renaming.
- **That the notice is short.** With real changes the search is a heuristic, and may give a longer
  account than the engineer would. It's tested on generated boards with known edits.
- **Which parts are ambiguous.** Those that look alike on their own board are found by refinement.
  Those that are equally good candidates for a changed part are found by a bounded search.
- Reading and refusing files, recognizing resistors, and the notice's text and exit code.

## The code
| In src/ | Job |
|-|-|
| netlist (.stet and .go), board | Read a file, and check that it makes sense |
| wiring, region | Both boards as a graph, and color refinement |
| matcher, with rounds, identical, repair and draft | The search for a matching |
| pairing, changes | What changed under that matching. This is the proved part |
| ambiguity, notice, main | The notice and the command |
