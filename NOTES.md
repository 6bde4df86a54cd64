# Notes

## Rules that must always hold
1. Renaming or reordering parts and connections, retyping values and redrawing symbols never produce
   a claimed change. That holds even when labels trade places, or look-alikes differ only in fitting
   or fields. Changing the case of an m that keeps it, or joining two digits, isn't retyping.
2. No real change is hidden, whether of wiring, value, footprint, symbol, fitting or named field: if
   the notice reports none, the two boards are the same circuit. A change of fitting or of a field
   by itself never shows as a substitution, an addition, a removal or a moved pin.
3. Swapping the ends of a plain resistor is harmless, and reversing a diode is reported. Where a
   reversal is also a renaming, rule 1 outranks this one.
4. Every part is accounted for once: it has one counterpart, or it's listed as added or removed.
5. Parts that can't be told apart are listed as ambiguous, and never as a sure rename. On a changed
   board, that covers look-alikes, and the equally good accounts that a bounded search around each
   change finds.
6. A damaged or contradictory netlist is refused, and not compared in part.
7. A changed board gets the same account however its parts are numbered or ordered, apart from which
   member of an ambiguous group a line names. So parts' names are never evidence, and nor are the
   names that KiCad makes from them for connections.
8. An account that goes against the labels is printed only if it's shorter than the best one found
   that follows them.
9. The notice never shows a value in a form that neither file has, except that a control character
   is shown as U+FFFD.
10. Reversing, removing or adding one two-pin part, or moving one of its pins, never gets a longer
    notice than that edit needs, with or without labels. A two-pin part is one with at most two pins
    connected. But where there are several of a kind, and none has any pin but 1 connected, they're
    tabs, and moving that pin isn't covered.

## Other rules that a user would notice
### Reading a file
- A file must be UTF-8, with one `<components>`, one `<nets>` and a `<value>` for each part.
- A file is refused for an attribute or a `<libsource>` that's given twice, for stray text, for a
  `<comp>`, `<net>` or other element that's read but is out of its place, and for an unknown element
  among the parts or the connections, or in a value or a named field. Unknown elements elsewhere are
  skipped, with any fields and properties in them.
- The property that marks a part as not fitted is named exactly `dnp`, and may have any value.
- A part may give a field both in its `<fields>` and as a property. Space around a text is dropped,
  and a missing field and `~` count as empty. Two different texts are refused even if one is empty.
- A part is refused for a named `<field>` outside its `<fields>`, or a mark or a named `<property>`
  inside them. Those that aren't compared are skipped there too.
- A named field's text is in the wrong place even if it's in the right one too. An unknown attribute
  is taken for misplaced text only if the right place is blank.
- Each `<net>` is a connection of its own, even if two have the same name. But one with a lone pin
  is no connection, so its name is no label, and that pin is unconnected.
- A space in a value is any of Unicode's white space, such as a tab or a no-break space.

### Plain parts
- A name with a number that's given to `--plain`, such as `C_1` or `C_0603`, is taken for a symbol's
  only if a part in either file is drawn by it.
- Where symbols aren't compared, they still decide which parts are plain.
- A part with a connected pin other than 1 and 2 is never plain, or called reversed.

### Choosing an account
- A part of another kind is a substitute only if more than half of the pins keep their connections,
  or more than three quarters are on the same connections in another order, as when it's reversed.
  Otherwise one part is removed and another added.
- Two parts of one kind with no connection in common are a removal and an addition, unless each is
  the only one of its kind, or rule 10 needs them paired.
- A part isn't called removed and added just to save fitting and field lines, unless the labels are
  at stake.
- Between equally good accounts that labels don't settle, reversing a part with two ends is taken
  over swapping pins of a larger one.

### Ambiguous parts
- Look-alikes are ambiguous even if their names haven't changed.
- Look-alikes that differ in fitting or in a named field can be told apart. If one of several
  changes, it's grouped with those that could as well have been the one.
- Labels don't make look-alikes any less ambiguous. Unless they shorten the notice, every part that
  would be ambiguous without them still is.

### The notice's lines
- A part gets its fitting and field lines even if it's substituted or has moved pins. An added or
  removed part gets neither, and its own line gives those details.
- A rename gives the value as the old part writes it, a substitution as each does, and a fitting
  line as the fitted part does.
- A group writes a value as the first part in its line with that value does. If the value comes in
  two footprints, it's written that way before each. A group doesn't show symbols, even if its parts
  differ in nothing else.
- A moved pin has the new part's number. When a part with a direction replaces a plain one, the
  notice doesn't say which way it faces.
- A pin that's left alone on its connection is listed as moving to no connection.
- A rename from one of KiCad's automatic names, such as `Net-(R1-Pad2)`, to another isn't listed.
  `unconnected-(U1-Pad3)` is automatic too, and so is `#3`, which stands for an unnamed connection.
