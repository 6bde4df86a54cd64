# boarddiff
boarddiff compares two revisions of a circuit board, given as KiCad XML netlists, and prints a
change notice. It's for an engineer who receives a board on which every part has been renumbered,
and has to find out what really changed. It matches parts by value, symbol, package and neighbors,
and not by name, so renumbering doesn't hide a real change or make up a false one.

## Running it
Building needs Stet, Go 1.23 or later and a C compiler. From this folder, build the program, and
give it the old netlist and then the new one:

    stet build -o tmp/boarddiff
    tmp/boarddiff examples/pump-a.xml examples/pump-b.xml

That prints:

    The circuit has changed.

    Substituted parts (1)
      R2 -> R10: 10k [Resistor_SMD:R_0603] becomes 4k7 [Resistor_SMD:R_0603]

    Added parts (1)
      R11: 47k [Resistor_SMD:R_0603], pin 1 on BASE, pin 2 on GND

    Moved pins (2)
      D1 -> D10: pin 1 moves from VCC to COIL, as the part is reversed
      D1 -> D10: pin 2 moves from COIL to +5V (was VCC), as the part is reversed

    Groups of ambiguous parts (1)
      C1, C2 -> C10, C11: 100n [Capacitor_SMD:C_0603]

    Renamed parts (5)
      J1 -> J10: Harness [Connector_JST:XH_1x05]
      K1 -> K10: G5Q-1A [Relay_THT:G5Q-1A]
      Q1 -> Q10: BC817 [Package_TO_SOT_SMD:SOT-23]
      R1 -> R12: 1k [Resistor_SMD:R_0603]
      U1 -> U10: ATtiny85 [Package_SO:SOIC-8]

    Renamed connections (1)
      VCC -> +5V

It exits with 0 if the circuit is unchanged, 1 if it has changed, and 2 if a file or an option can't
be used. If you move the program, keep the folder boarddiff.foreign beside it.

## Reading a notice
The first line says whether the circuit has changed. It's unchanged if only names, the typing of
values or the drawing of symbols differ.

In the other lines, `R2 -> R10` means the part that is R2 on the old board and R10 on the new one. A
part is described by its value and then its footprint in brackets, as the files write them. A part
that has kept its name and hasn't changed is left out, unless it's ambiguous.

The real changes come first, and a heading with nothing under it is left out:
- **Substituted parts** have kept their place, but have another value, footprint or symbol.
- **Added parts** and **Removed parts** are on just one board, and are listed with their wiring.
- **Moved pins** are on another connection. There, `+5V (was VCC)` is a connection that has been
  renamed too, and `PULL (new)` is one that the old board doesn't have. Turning a diode around moves
  both of its pins, but a resistor's ends can be swapped without comment.
- **Changed fitting** lists the parts that are no longer fitted, or are now. A part with a property
  named `dnp` is not fitted.
- **Changed fields** lists the changes to the fields that you name with `--field`.

The last three headings aren't changes to the circuit:
- **Groups of ambiguous parts** can't be told apart. Above, C1 could have become either C10 or C11.
  A line that's marked "(ambiguous)" could as well have named another member of the same group.
- **Renamed parts** and **Renamed connections** have a new name. A part that has changed in another
  way isn't listed again here.

## Options
Both options can be repeated.

### --field NAME
This compares a field of every part too, such as its maker's part number:

    tmp/boarddiff --field MPN --field Voltage test/cases/fields-a.xml test/cases/fields-b.xml

That prints:

    The circuit has changed.

    Changed fields (4)
      C1 -> C5: MPN changes from "GRM188" to "CL10B"
      C1 -> C5: Voltage changes from "" to "50V"
      R1 -> R1: MPN changes from "RC0603-10K" to "ERJ3-10K"
      R10 -> R2: MPN changes from "RC0603-22K" to ""

    Renamed parts (1)
      R2 -> R3: 1k

The run is refused if a part gives a named field two different texts, or if no part in either file
gives it. It's refused too if a named field has its text in the wrong place. The two right forms are
`<field name="MPN">GRM188</field>`, inside `<fields>`, and `<property name="MPN" value="GRM188"/>`.
Fields that aren't named are skipped, but stray text directly in `<fields>` or `<libsource>` is
always refused.

### --plain NAME
A part is *plain* if its two ends can be swapped without comment. By default only resistors are, and
every other part has a direction, even a ceramic capacitor. To make other parts plain, name their
symbol, in any drawing, or their footprint:

    tmp/boarddiff --plain C --plain L_0805 examples/pump-a.xml examples/pump-b.xml

A resistor is a part with any drawing of the symbol R, or one with no symbol whose footprint's name
begins with `R_`. A part with no symbol, or whose footprint `--plain` names, is judged by that
footprint. **So an LED on a resistor's pads can then be reversed unseen.**

## The fine print
### Values
Two values count as the same if they differ only in spaces and in the capitals of A to Z, as 100nF,
100NF and 100 nF do. Other ways of writing one quantity still differ, such as 4k7 and 4.7k, or 100n
and 100nF. Footprints, fields, pin numbers and labels are compared exactly.

There are two exceptions, since a needless line is better than a hidden change:
- **An m after a digit, spaces aside, keeps its case,** unless A, B, F, H, M, V, W, EG or IL, in
  either case, follows it with no space. So "Shunt 10m" to "Shunt 10M" is a substitution, and so is
  LM35M to lm35m, but 16MHz and 16 mhz are one value.
- **Space between two digits counts,** though not how much or which kind. So "47 1/4W" isn't 471/4W.

### Symbols
Symbols count as values do, for matching and look-alikes too. Their names are compared exactly, but
without any run of the endings `_Small`, `_US`, and `_` with digits, so R and R_Small_US_2 are two
drawings of one symbol. If either file gives no symbols at all, none are compared. Otherwise a
missing one counts as empty. A substitution names the symbols if nothing else has changed:

    D1 -> D1: 12V [D_SMA] becomes 12V [D_SMA], as symbol "D_Zener" becomes "D_TVS"

### Choosing between accounts
An *account* is one way to explain how the old board became the new one, and the search looks for a
short one. It counts the lines about wiring first, which are the substitutions, additions, removals
and moved pins. Lines about fitting and fields only settle a tie.

A *label* is a connection's name, unless KiCad made it up, as it does `Net-(R1-Pad2)`. A label
that's on just one connection in each file is taken to mean the same connection, unless going
against the labels gives a shorter notice. So labels that merely trade places are renames.

If the only edit is to one two-pin part, which is reversed, removed, added or has one pin moved, the
notice is never longer than that edit needs, with or without labels. A pin that the edit leaves
alone on its connection takes a line too.

## How long it takes
A board of 500 parts takes about a tenth of a second, and one of 5,000 about half a second, or a
second with a few dozen changes. Identical parts are slower. A chain, ring or mesh of 500 takes up
to about a second. A matrix of that size with marks or colors in a regular pattern takes up to a few
seconds, and one of 900 up to about twenty. Hundreds of changes on a board of 5,000, or a chain,
ring or matrix of a thousand or more identical parts, can take from seconds to minutes. So can new
fields on a thousand or more look-alikes, if each has a text of its own.

## Limits
- A reversal that's also a renaming is a renaming. A diode that's turned around between two like
  tabs leaves the circuit "unchanged", and the tabs trade names.
- A reversal that's also a shorter change gets the shorter account. Reversing all nine LEDs of a
  3 x 3 matrix is reported as six moved pins on its driver. Without labels, reversing a diode that's
  alone across a two-pin plug may be reported as reversing the plug.
- The promise about one edit doesn't cover larger parts, or two edits at once. A reversed plug can
  then still be blamed on a string of LEDs. Nor does it cover moving one of several like tabs, which
  is a removal and an addition, or an edit that makes a neighbor plain by cutting off its third pin.
- A tab that's only disconnected can be listed as removed and added, even if every connection has a
  label.
- A processor that's replaced beside a new header that's as large may get the shorter account too,
  in which the processor becomes the header.
- Without labels, a part that one channel loses, and another that a like channel gains, may be
  reported as a substitution, with the two channels crossed.
- The labels are weighed for the board as a whole. If some have traded places, the others may not
  get to correct a wrong guess elsewhere.
- After several edits, a notice can go against the labels without being shorter, since the search
  may miss the account that follows them.
- The search for ties on a changed board is bounded. If a chain of 100 like LEDs loses one, the
  notice may group only some two dozen, and give the rest as sure renames.
- Even one edit can miss a tie. Removing the second of two unlabeled shift registers can be told as
  removing the first, with sure renames of the parts that they drive.
- Like channels that only their labels tell apart can trade values, fitting or fields unseen. If the
  lamp on RUN stops being fitted and a like one on WAIT starts, the circuit is "unchanged", and the
  two labels trade names. The same happens if a red lamp and a green one trade colors.
- Any number at the end of a symbol's name is taken for a local copy's, so Crystal_2 and Crystal_4
  are one symbol. A symbol's library isn't compared.
- Milliohms and megohms are told apart by the value's text alone. An m that runs straight into a
  word that begins like a unit is taken for any other letter, so 1MFilm and 1mFilm are one value.
  And a part number such as 78M05, retyped as 78m05, is reported.
- 10MW is the same value as "10m W", and not as "10M W". So "10m Wirewound" to "10MWirewound" is no
  change, while "16 M Hz" to 16MHz is one.
- If like channels are rewired too, or several parts change in a matrix or a ring that nothing else
  holds in place, the notice may have more fitting and field lines than it needs. Without
  labels, four changes of color in a patterned matrix can likewise take dozens of lines.

## What's proved
The proofs cover checking each netlist, listing the changes and printing them. They don't cover Go's
reading of the XML, or the search that decides which parts and connections correspond. They're about
runs that finish, and don't rule out a crash.

Which parts are plain is only tested, and one that's wrongly taken as plain could be reversed
unseen. Which names are drawings of one symbol is only tested too.

This is proved of each netlist, as Go has read it:
- It's refused exactly if a part has no name or shares one, a connection names an unknown part or
  no pin, a pin is on two connections, or a part gives a field two texts. Nothing is printed unless
  both files were accepted, and nothing is compared unless some part gives each named field.
- Otherwise the board that's compared has the same parts, values, footprints, fitting and fields,
  and two of its pins are joined exactly if the netlist has them on one connection. It has the
  symbols too, exactly if both files give some.

This is proved of values:
- Two that count as the same differ only in spaces and in the capitals of A to Z.
  They have spaces between the same digits, and an M after a digit that ends a word in one is a
  capital in the other.
- Two that differ only in that way count as the same, so long as each m after a digit has kept its
  case, and no space has come or gone between two digits, or in the two letters after such an M.
- Finding where the spaces stand is only tested. So is what happens when an m inside a word changes
  case, as in 2m2 to 2M2 or 16MHz to 16mhz.

The search proposes which parts and connections correspond. This holds whatever it proposes:
- No part or connection has two counterparts. That's checked as each pair is recorded, and the
  program would stop if the search proposed a second. Every part has one, or counts as added or
  removed.
- A pin counts as moved exactly when it isn't on the corresponding connection. A plain part may be
  turned around first.
- A part counts as substituted exactly when its counterpart has another value, footprint or symbol,
  or just one of the two is plain.
- A part's fitting, or one of its fields, counts as changed exactly when its counterpart's differs.
- A plain part whose ends have only traded connections has no moved pins. If neither a part nor its
  counterpart is plain, and its ends have traded two different connections, both count as moved.
- If no change is found, every part is still there with the same value, footprint, symbol, fitting
  and named fields. None is new, and no two pins have been joined or cut apart, but for turning
  plain parts around. Names don't count here, so parts and labels may have traded places (see
  Limits).

This is proved of the notice:
- It has a line for every substitution, addition, removal, moved pin, change of fitting, changed
  field and ambiguous group. What those lines say, and which heading they're under, is only tested.
- An old part that has changed, or is in an ambiguous group, is left out of the list of renames.
- It begins "The circuit is unchanged." exactly if no change was found. A comparison that succeeds
  has printed the whole notice, and its code, 0 or 1, agrees with that first line.

## What's only tested
These promises rest on the search or on Go, so they have tests and no proofs.
- **Renaming alone never shows as a change.** Where a greedy search fails, the boards are compared
  in a standard order, with no limit that could make that give up. It's tested on random boards,
  rings, meshes and patterned matrices, and against trying every renaming. Look-alikes that differ
  only in fitting or fields are tested on random boards too.
- **Retyping values never shows as a change,** however the parts are renumbered. On generated
  revisions, retyping has to leave the notice the same but for how it writes values, and each line
  has to write them as the right part does.
- **Redrawing symbols never shows as a change,** with `--plain` too. It's tested on generated files.
- **Fitting and fields never show as a change of wiring,** and never add to the lines about it.
  It's tested on generated boards. On small ones with the same wiring, the number of fitting and
  field lines, and which parts are ambiguous, are tested against trying every pairing.
- **A change is put on the right part.** The proofs don't say that a reversed diode is reported
  as that, and not as its neighbors' pins moving. With real changes the search is a heuristic, and
  may give a longer account than the engineer would, or blame a part that wasn't touched. It's
  tested on generated boards with known edits, such as a controller with a new pinout, or one LED
  of a matrix.
- **One edit to a two-pin part takes no extra line.** That has a search of its own, with no
  limit on its effort. It's tested on generated strings, banks, matrices, meshes and appliances,
  with and without labels, fitting and fields.
- **The notice goes against the labels only to be shorter** than the best account that's found to
  follow them (see Limits). On generated revisions, a notice that goes against them has to be
  shorter than the edits that were made.
- **A changed board gets the same account however its parts are numbered.** Both boards are put
  in a standard order before the search. It's tested on generated revisions and unrelated boards.
- **Parts that can't be told apart are listed as ambiguous.** On an unchanged board the groups are
  exactly the parts that some renaming exchanges, which is tested against trying every renaming.
  Parts that are equally good candidates for a changed part are found by a bounded search, which is
  tested on examples. It can miss a distant account that's as good, and then leaves a part unmarked.
- **The notice's lines say what changed.** On generated boards, undoing its lines has to turn the
  new board into the old one, and every part has to have exactly one fate.
- **The XML is read faithfully,** with its marks and named fields. Generated netlists have to read
  back as they were written, and a stray character at any byte of a sample mustn't lose a part, a
  connection or a pin. A named field's text has to be read or refused wherever it stands. Damage
  that leaves a valid netlist, such as a changed digit, can't be noticed.

Recognizing resistors, the command line, and the messages and exit code for trouble are also only
tested.

## The code
Go's encoding/xml reads the files, in a sandbox, and the rest is written in Stet. `stet prove`
proves the claims, and `stet test --scripts` runs the tests. NOTES.md has the rules that a change to
the code has to keep.

| In src/ | Job |
|-|-|
| main | The command |
| netlist (.stet and .go), checked/reader.go | Read a file, and refuse damaged XML |
| board | Check that a netlist makes sense |
| kind, with value, symbol and plain | Whether two parts are of one kind, and which are plain |
| wiring, region | Both boards as a graph, and color refinement |
| greedy, symmetry, identical | Look-alikes, the standard order, and exact copies |
| matcher, with labels and comparison | Choose between the accounts, and finish each |
| rounds, outline, repair, draft | The search for a matching |
| one_edit, with pinned, suspects and narrowing | The search for one edit to a two-pin part |
| details, with arrangement, assignment and resemblance | Settle ties by fitting and fields |
| pairing, changes | What changed under a matching |
| notice, with ambiguity and names | The notice |

The tests are in src/ too, in a .tests file for each subject, which is usually named after a module.
Their helpers are in these:

| In src/ | Job |
|-|-|
| sketch.tests, fixtures.tests | A short way to write a board, and some boards that are written so |
| samples.tests, appliance.tests | Boards and edits that are drawn from a seed |
| accounts.tests | The engineer's account of a revision, and the program's |
| command.tests | Run the real command, as on the pairs of files in test/cases |

The scripts in test/ run the built program, on very large boards among others.
