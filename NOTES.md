# Notes

## Open questions
- **Which XML?** SPEC.md names no format. The program reads KiCad's XML netlist, the common one.
- **Which parts may be turned around?** SPEC.md names only the plain resistor, so every other part
  is taken to have a direction, even a ceramic capacitor. A needless line in a notice costs less
  than a reversed electrolytic that nobody sees. `--plain` adds others.
- **How is a resistor recognized?** By four standard symbols, or by its footprint if there's no
  symbol. So a reversed LED on a resistor's pads goes unreported if the file has no symbols, or if
  `--plain` names that footprint. A resistor whose symbol becomes a local copy, such as `R_1`, is
  listed as substituted. A list of the plant's own symbols would settle both.
- **What if a reversal is also a renaming?** A diode that's turned around between two identical
  halves of a circuit, such as two like tabs, gives the same netlist as renaming the halves. Rule 1
  wins there: the circuit is "unchanged", and the tabs trade names. Trusting the connections' labels
  would report the diode, and break rule 1.
- **What if a reversal is also another change?** The shorter account wins, even against the labels.
  So reversing all nine LEDs of a 3 x 3 matrix is reported as six moved pins on its driver. And the
  program doesn't know a diode from any other part with two ends: without labels, reversing one
  that's alone across a two-pin plug may be reported as reversing the plug.
- **How far does "can't be told apart" go on a changed board?** Here it covers look-alikes, and the
  equally good accounts that a search around each change finds. Trying every account would take too
  long, so rule 5 can miss a tie between two accounts that differ in many places. If a chain of 100
  like LEDs loses its last, the notice may remove one from the middle, group only some two dozen,
  and give the rest as sure renames.
- **Is "do not populate" a change?** SPEC.md names only value, package and wiring, so a board on
  which a part is no longer fitted is "unchanged". It could be listed as a substitution.

## Rules that must always hold
1. Renaming or reordering parts and connections never produces a claimed change.
2. No real change is hidden: if the notice reports none, the two boards are the same circuit.
3. Swapping the ends of a plain resistor is harmless, and reversing a diode is reported.
4. Every part is accounted for once: it has one counterpart, or it's listed as added or removed.
5. Parts that can't be told apart are listed as ambiguous, and never as a sure rename.
6. A damaged or contradictory netlist is refused, and not compared in part.
7. A changed board gets the same account however its parts are numbered or ordered, apart from which
   member of an ambiguous group a line names.

## Other rules that a user would notice
- Only values, footprints and wiring are compared. Other fields, such as "do not populate", aren't.
- Values and footprints are compared as text, so 10k and 10K differ.
- A pin that's alone on its connection is unconnected. So when one of two joined pins moves, or
  its part is removed, the other is listed as moving to no connection.
- Each `<net>` is a connection of its own, even if two have the same name.
- A part with a connected pin other than 1 and 2 is never plain, or called reversed.
- A part of another kind is a substitute only if more than half of the pins keep their connections,
  or more than three quarters are on the same connections in another order, as when it's reversed.
  Otherwise one part is removed and another added.
- Two parts of one kind with no connection in common are a removal and an addition, unless each is
  the only one of its kind.
- Parts' names are never evidence, and nor are the names that KiCad makes from them for connections.
  Other connections' names only decide between equally good accounts of the same length.
  Where they don't, reversing a part with two ends is taken over swapping pins of a larger one.
- Look-alikes are ambiguous even if their names haven't changed, and that alone isn't a change. A
  line marked "(ambiguous)" could as well have named another part of the same group.
- A moved pin has the new part's number. When a part with a direction replaces a plain one, the
  notice doesn't say which way it faces.
- A rename from one of KiCad's automatic names, such as `Net-(R1-Pad2)`, to another isn't listed.
  `unconnected-(U1-Pad3)` is automatic too, and so is `#3`, which stands for an unnamed connection.
- A file must be UTF-8, with one `<components>`, one `<nets>` and a `<value>` for each part. It's
  refused if it repeats a part, names an unknown one, or puts a pin on two connections.
- A file is also refused for an attribute or a `<libsource>` that's given twice, for stray text, for
  a `<comp>`, `<net>` or other element that's read but is out of its place, and for an unknown
  element among the parts or the connections, or in a value. Unknown elements elsewhere are skipped.
