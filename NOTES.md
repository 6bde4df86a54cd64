# Notes

## Open questions
- **Which value is 10MW?** A space alone now decides whether an m keeps its case, so 10MW can't be
  the same as both "10m W" and "10M W". It's taken for 10mW, and so for the first. The price is that
  "10m Wirewound" to "10MWirewound" is no change, and "16 M Hz" to 16MHz is one.

## Rules that must always hold
1. Renaming or reordering parts and connections never produces a claimed change, even when labels
   trade places, or look-alikes differ only in fitting or fields.
2. No real change is hidden: if the notice reports none, the two boards are the same circuit.
3. Swapping the ends of a plain resistor is harmless, and reversing a diode is reported.
4. Every part is accounted for once: it has one counterpart, or it's listed as added or removed.
5. Parts that can't be told apart are listed as ambiguous, and never as a sure rename.
6. A damaged or contradictory netlist is refused, and not compared in part.
7. A changed board gets the same account however its parts are numbered or ordered, apart from which
   member of an ambiguous group a line names.
8. The notice never goes against the labels unless that makes it shorter.
9. A change of symbol, value, fitting or named field is never hidden. One of fitting or of a field
   by itself never shows as a substitution, an addition, a removal or a moved pin.
10. Retyping values or redrawing symbols is never by itself a change, however the parts are
    renumbered. Changing the case of an m that keeps it, or joining two digits, isn't retyping.
11. The notice never shows a value in a form that neither file has.
12. Reversing one two-pin part, removing it or moving one of its pins never gets a longer notice
    than that edit needs, with or without labels. Nor does adding one.

## Other rules that a user would notice
- The format is KiCad's XML netlist.
- Only resistors are plain by default. Every other part has a direction, even a ceramic capacitor,
  unless `--plain` names its symbol or its footprint.
- A part with no symbol is judged by its footprint.
- All drawings of a symbol are plain if one is, also through `--plain`. But a name with a number,
  such as `C_1` or `C_0603`, is taken for a symbol's only if a part in either file is drawn by it.
- A reversal that's also a renaming is a renaming, so rule 1 outranks rule 3. One that's also a
  shorter change gets the shorter account.
- On a changed board, rule 5 covers look-alikes, and the equally good accounts that a bounded search
  around each change finds.
- Values, footprints, symbols, wiring and fitting are compared, and so is each field that `--field`
  names. Where symbols aren't compared, they still decide which parts are plain.
- A group's line doesn't show symbols, even if its parts differ in nothing else.
- A part is not fitted if it has a property named exactly `dnp`, whatever that property's value.
- A part gives a field in its `<fields>`, as a property, or both ways. Names and texts are compared
  exactly, but space around a text is dropped. A missing field and `~` count as empty.
- A part that gives a named field two different texts is refused, even if one of them is empty. So
  is a named field that no part in either file gives.
- A part gets its fitting and field lines even if it's substituted or has moved pins, and then isn't
  listed as renamed. An added or removed part gets neither, and its own line gives those details.
- Accounts are weighed by their substitutions, additions, removals and moved pins. Of two with as
  many of those, the one with fewer fitting and field lines is the shorter. But such a tie isn't
  settled by calling a part removed and added, unless the labels are at stake.
- Look-alikes that differ in fitting or in a named field can be told apart. If one of several
  changes, it's grouped with those that could as well have been the one.
- A space in a value is any of Unicode's white space, such as a tab or a no-break space.
- A rename gives the value as the old part writes it, a substitution as each does, and a fitting
  line as the fitted part does. A control character in it is still shown as U+FFFD.
- A group writes a value as the first part in its line with that value does. If the value comes in
  two footprints, it's written that way before each.
- A pin that's alone on its connection is unconnected. So when one of two joined pins moves, or
  its part is removed, the other is listed as moving to no connection.
- Each `<net>` is a connection of its own, even if two have the same name.
- A part with a connected pin other than 1 and 2 is never plain, or called reversed.
- A part of another kind is a substitute only if more than half of the pins keep their connections,
  or more than three quarters are on the same connections in another order, as when it's reversed.
  Otherwise one part is removed and another added.
- Two parts of one kind with no connection in common are a removal and an addition, unless each is
  the only one of its kind, or rule 12 needs them paired.
- For rule 12, a two-pin part is one with at most two pins connected. But where there are several of
  a kind, and none has any pin but 1 connected, they're tabs, and it doesn't cover moving that pin.
- Parts' names are never evidence, and nor are the names that KiCad makes from them for connections.
- A label is a connection's name that isn't automatic. Where a label is on just one connection in
  each file, an account follows the labels if it pairs those two. A `<net>` with a lone pin is no
  connection, so its name doesn't count.
- An account that goes against the labels is printed only if it's shorter than the best one found
  that follows them.
- Labels don't make look-alikes any less ambiguous. Unless they shorten the notice, every part that
  would be ambiguous without them still is.
- Between equally good accounts that labels don't settle, reversing a part with two ends is taken
  over swapping pins of a larger one.
- Look-alikes are ambiguous even if their names haven't changed, and that alone isn't a change. A
  line marked "(ambiguous)" could as well have named another part of the same group.
- A moved pin has the new part's number. When a part with a direction replaces a plain one, the
  notice doesn't say which way it faces.
- A rename from one of KiCad's automatic names, such as `Net-(R1-Pad2)`, to another isn't listed.
  `unconnected-(U1-Pad3)` is automatic too, and so is `#3`, which stands for an unnamed connection.
- A file must be UTF-8, with one `<components>`, one `<nets>` and a `<value>` for each part. It's
  refused if it repeats a part, names an unknown one, or puts a pin on two connections.
- A file is also refused for an attribute or a `<libsource>` that's given twice, for stray text, for
  a `<comp>`, `<net>` or other element that's read but is out of its place, and for an unknown
  element among the parts or the connections, or in a value or a named field. Unknown elements
  elsewhere are skipped, with any fields and properties in them.
- A part is refused for a named `<field>` outside its `<fields>`, or a mark or a named `<property>`
  inside them. Those that aren't compared are skipped there too.
- A named field's text is in the wrong place even if it's in the right one too. An unknown attribute
  is taken for misplaced text only if the right place is blank.
