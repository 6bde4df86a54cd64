# Reviews

## 2027-01-07, of 647192e
I tried:
- Some 146,000 generated revisions with known edits: appliance boards, LED strings, matrices, keypads
  and like channels. On 6,000 I also compared the number of lines after renumbering, retyping, and
  adding fitting and fields. Nothing crashed, and neither numbering nor retyping changed that number.
- Boards of up to 5,000 parts, with one change or thousands. The slowest took 13 s.
- A netlist with KiCad's other sections, pipes, links, CR LF, a file cut short or doubled, a 100 MB
  file, deep nesting and a full disk. Each was read or refused as it should be.
- Odd values, and the limits in README.md.

### Bugs
Both start from this old.xml, and are run as `boarddiff old.xml new.xml`:

    <export><components>
      <comp ref="U1"><value>78M05</value><footprint>TO-252</footprint></comp>
      <comp ref="D1"><value>12V</value><footprint>D_SMA</footprint><libsource part="D_Zener"/></comp>
    </components><nets>
      <net name="IN"><node ref="U1" pin="1"/><node ref="D1" pin="1"/></net>
      <net name="GND"><node ref="U1" pin="2"/><node ref="D1" pin="2"/></net>
    </nets></export>

**1. A changed symbol passes as "unchanged", though README.md says that symbols are compared.**
- Input: in new.xml, `D_Zener` becomes `D_TVS`.
- Right answer: D1 is substituted, with exit code 1. README.md, NOTES.md and the ticket all say that
  symbols are "compared exactly", and a Zener diode has become another kind of part.
- It printed "The circuit is unchanged." and exited with 0. So it does for `C` to `C_Polarized`.
- Another line of NOTES.md leaves symbols out of what's compared, and the owner has ruled that `R` to
  `R_1` is no change. If no symbol is meant to count, the fault is the promise in README.md, whose
  Limits don't warn of this.

**2. A part number such as 78M05 is substituted when it's only retyped.**
- Input: in new.xml, `78M05` becomes `78m05`.
- Right answer: unchanged, with exit code 0. The ticket and rule 10 of NOTES.md say that retyping is
  never by itself a change. Rule 10's one exception is milliohms and megohms, and this is a voltage
  regulator with no resistor's symbol or footprint. `78L05` to `78l05` is unchanged.
- It printed "The circuit has changed." and `U1 -> U1: 78M05 [TO-252] becomes 78m05 [TO-252]`, and
  exited with 1. The values `24M02`, `5M160Z`, `3M 2510` and a crystal's `16M` go the same way.
- This follows the wording of the rule for an m in NOTES.md and README.md. But they give its price
  only as a resistor's 1M or an inductor's 10m, so the owner hasn't been told of part numbers.

### Known gaps, for the owner to decide
README.md or NOTES.md admits each of these, so they aren't counted as bugs. I saw each one.
1. **A reversed plug can be blamed on LEDs that nobody touched.** Take 16 like LEDs in series across
   a two-pin plug, with no labels, and swap the plug's pins. The notice has four moved pins on three
   LEDs, and never says "reversed" or names the plug, where two lines about the plug would do. With
   12 LEDs, or a label on every connection, it has two lines. Removing the plug from six banks of
   four parallel LEDs, in series, adds 16 moved pins to the one removal.
2. **Milliohms can become megohms unseen.** `10m Wirewound` to `10M Wirewound`, `Shunt 10m` to
   `Shunt 10M` and `1M Film` to `1m Film` are all "unchanged", even on a part with the symbol R.
   The other way, a resistor's `1M` retyped as `1m` is reported, which is NOTES.md's open question.
3. **A space between two numbers counts for nothing,** as the ticket asks. So a resistor that goes
   from `1 1/4W` (1 ohm) to `11/4W`, or from `4.7 5%` to `4.75%`, is "unchanged".
4. **Labels that trade places can add a false change.** To the 16 LEDs of gap 1, with every
   connection labeled and the plug reversed, add a second plug across a resistor, and trade just its
   two labels. That plug is then reported as reversed too.
5. **The notice can go against the labels without being shorter.** In a labeled chain of six WS2812
   LEDs, remove the first, and move the last one's input to the first one's old output. Following
   the labels takes four lines. The notice has four too, but renames four labels and calls the
   second LED the sixth. I saw this only after two or more edits.
6. **Without labels, a loss and a gain in two like channels become a substitution.** One channel
   loses its diode and the other gains a capacitor. The notice says that the diode becomes the
   capacitor, and that a pin of the other diode moves.
7. **A tab inside a value is shown as U+FFFD,** which is a form that neither file has (rule 11).

These could hurt too, but the owner has already accepted them, and they're as README.md says: a
diode reversed between like tabs, an LED reversed on a resistor's pads, like channels that trade
fitting, a whole matrix reversed, a processor taken for a header, and the bounded search for ties.

## 2027-01-07, of a289ffc
The code is that of the review above, so its bugs and gaps stand. Looking elsewhere, I tried:
- 60,000 generated revisions of tiny random boards, charlieplexed LEDs, banks, ladders, backplanes,
  panels and shift registers, with parts inserted or bypassed and connections split or shorted. None
  crashed. On 20,000 I renumbered both boards twice, and the groups and the parts that lines name
  for sure stayed the same. On the other 40,000, no notice renamed a label that both files have
  unless that made it shorter than the edit.
- Board-wide edits on up to some 1,400 parts, marks on a fifth of 4,900 parts, and patterns of marks
  and colors in a matrix.
- Marks and fields that are written a little wrongly, namespaces, XML declarations, odd options and
  file names, closed streams, and a missing .foreign folder.

### Bugs
**1. Four changes of fitting on a board of 224 parts give no answer in nine minutes.**
- Input: a 14 x 14 matrix of like LEDs, with rows and columns counted from 0. LED (i, j) has pin 1 on
  the label ROWi and pin 2 on COLj, and each of the 28 labels also goes to a like one-pin pad. In the
  old file, (i, i) and (i, (i + 1) mod 8) are marked `dnp`, for each i from 0 to 7. In the new file,
  (3, 4) and (7, 0) are fitted, and (3, 0) and (7, 4) are marked instead.
- Right answer: four fitting lines, within seconds. README.md gives a tenth of a second for 500
  parts, and warns of minutes only for a matrix of a thousand or more.
- It had printed nothing when I stopped it after 560 s. With the same marks, 13 x 13 took 186 s,
  12 x 12 took 11 s and 8 x 8 under a second. With green LEDs among red ones in place of the marks,
  14 x 14 didn't finish in 560 s either.
- It takes a regular pattern, on like pads. If each pad has a value of its own, the answer comes at
  once, and so it does for the old file against itself. Random marks were never slow.

**2. A changed part number passes as "unchanged" if it's written as a property's text.**
- Input: with `--field MPN`, a part has `<property name="MPN">GRM188</property>` in the old file, and
  `<property name="MPN">CL10B</property>` in the new one. No other part gives MPN.
- Right answer: a refusal with exit code 2, or else a field line. A property's text belongs in its
  `value`, and NOTES.md says that a file is refused for stray text. Its rules 6 and 9 say that a
  damaged netlist isn't compared in part, and that a named field's change is never hidden.
- It printed "The circuit is unchanged." and exited with 0. Nor did it say that no part gives the
  field, though it had read no text for it.
- So it does for the opposite slip, `<field name="MPN" value="GRM188"/>`, and for stray text directly
  in `<fields>` or `<libsource>`. These are slips of a script or a hand, and not KiCad's own form.

### Known gaps, for the owner to decide
README.md or NOTES.md admits each of these, so they aren't counted as bugs. I saw each one.
1. **A reversed plug can be reported as every LED reversed.** Take two banks of four parallel LEDs,
   in series across a two-pin plug, with no labels, and swap the plug's pins. The notice has 16 moved
   pins, calls all eight LEDs reversed, and never names the plug. Banks of 50 give 200 lines. Banks
   of three, or labels on the plug's connections, give the right two. It's a worse case of gap 1
   above, and sits badly with README.md's "gets the shorter account".
2. **A tab that's only disconnected is listed as removed and added.** In one of two relay channels,
   cut the relay's pin from its tab J2. Beside the moved pin, J2 is under both "Added parts" and
   "Removed parts", even with every connection labeled. Purchasing would see two changes of parts.
3. **One edit can give many sure renames that are wrong.** Of two chained shift registers with eight
   LEDs each, and no labels between them, remove the second register. The notice removes the first,
   unmarked, and gives 16 sure renames of LEDs and resistors. That account is only as short as the
   true one. With some of those parts not fitted, it added eight fitting lines where the true one has
   none. One moved pin on 20 charlieplexed LEDs likewise gave 14 sure renames. README.md warns of
   missed ties only after several edits, or on a long chain.
4. **A mark in any other form is passed over,** with exit code 0: a property named `DNP`, a misspelled
   `<propery name="dnp"/>`, one inside `<variants>`, or a `dnp` whose value goes from 0 to 1.
5. **A diode that replaces a resistor gets the same notice whichever way it faces.**
6. **Like channels can trade values unseen,** as they can trade fitting. If a red lamp on RUN and a
   green one on WAIT, each on a like tab, trade colors, the circuit is "unchanged", and the two labels
   trade names. README.md's limit names only fitting and fields.
7. **Wiring a third pin can make a part its own substitute.** An `R_Array_SIP5` with no symbol, whose
   pin 3 is newly used, gets "10k [...] becomes 10k [...], which has a direction".
