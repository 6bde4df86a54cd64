# Reviews

## 2027-01-07, of 647192e
I tried:
- Some 146,000 generated revisions with known edits: appliance boards, LED strings, matrices, keypads
  and like channels. On 6,000 I also compared the number of lines after renumbering, retyping, and
  adding fitting and fields. Nothing crashed, and neither numbering nor retyping changed that number.
- Boards of up to 5,000 parts, with one change or thousands. The slowest took 13 s.
- A netlist with KiCad's other sections, pipes, links, CR LF, a file cut short or doubled, a 100 MB
  file, deep nesting and a full disk. Each was read or refused as it should be.
- Odd values, and the limits in README.md.

### Bugs
Both start from this old.xml, and are run as `boarddiff old.xml new.xml`:

    <export><components>
      <comp ref="U1"><value>78M05</value><footprint>TO-252</footprint></comp>
      <comp ref="D1"><value>12V</value><footprint>D_SMA</footprint><libsource part="D_Zener"/></comp>
    </components><nets>
      <net name="IN"><node ref="U1" pin="1"/><node ref="D1" pin="1"/></net>
      <net name="GND"><node ref="U1" pin="2"/><node ref="D1" pin="2"/></net>
    </nets></export>

**1. A changed symbol passes as "unchanged", though README.md says that symbols are compared.**
- Input: in new.xml, `D_Zener` becomes `D_TVS`.
- Right answer: D1 is substituted, with exit code 1. README.md, NOTES.md and the ticket all say that
  symbols are "compared exactly", and a Zener diode has become another kind of part.
- It printed "The circuit is unchanged." and exited with 0. So it does for `C` to `C_Polarized`.
- Another line of NOTES.md leaves symbols out of what's compared, and the owner has ruled that `R` to
  `R_1` is no change. If no symbol is meant to count, the fault is the promise in README.md, whose
  Limits don't warn of this.

**2. A part number such as 78M05 is substituted when it's only retyped.**
- Input: in new.xml, `78M05` becomes `78m05`.
- Right answer: unchanged, with exit code 0. The ticket and rule 10 of NOTES.md say that retyping is
  never by itself a change. Rule 10's one exception is milliohms and megohms, and this is a voltage
  regulator with no resistor's symbol or footprint. `78L05` to `78l05` is unchanged.
- It printed "The circuit has changed." and `U1 -> U1: 78M05 [TO-252] becomes 78m05 [TO-252]`, and
  exited with 1. The values `24M02`, `5M160Z`, `3M 2510` and a crystal's `16M` go the same way.
- This follows the wording of the rule for an m in NOTES.md and README.md. But they give its price
  only as a resistor's 1M or an inductor's 10m, so the owner hasn't been told of part numbers.

### Known gaps, for the owner to decide
README.md or NOTES.md admits each of these, so they aren't counted as bugs. I saw each one.
1. **A reversed plug can be blamed on LEDs that nobody touched.** Take 16 like LEDs in series across
   a two-pin plug, with no labels, and swap the plug's pins. The notice has four moved pins on three
   LEDs, and never says "reversed" or names the plug, where two lines about the plug would do. With
   12 LEDs, or a label on every connection, it has two lines. Removing the plug from six banks of
   four parallel LEDs, in series, adds 16 moved pins to the one removal.
2. **Milliohms can become megohms unseen.** `10m Wirewound` to `10M Wirewound`, `Shunt 10m` to
   `Shunt 10M` and `1M Film` to `1m Film` are all "unchanged", even on a part with the symbol R.
   The other way, a resistor's `1M` retyped as `1m` is reported, which is NOTES.md's open question.
3. **A space between two numbers counts for nothing,** as the ticket asks. So a resistor that goes
   from `1 1/4W` (1 ohm) to `11/4W`, or from `4.7 5%` to `4.75%`, is "unchanged".
4. **Labels that trade places can add a false change.** To the 16 LEDs of gap 1, with every
   connection labeled and the plug reversed, add a second plug across a resistor, and trade just its
   two labels. That plug is then reported as reversed too.
5. **The notice can go against the labels without being shorter.** In a labeled chain of six WS2812
   LEDs, remove the first, and move the last one's input to the first one's old output. Following
   the labels takes four lines. The notice has four too, but renames four labels and calls the
   second LED the sixth. I saw this only after two or more edits.
6. **Without labels, a loss and a gain in two like channels become a substitution.** One channel
   loses its diode and the other gains a capacitor. The notice says that the diode becomes the
   capacitor, and that a pin of the other diode moves.
7. **A tab inside a value is shown as U+FFFD,** which is a form that neither file has (rule 11).

These could hurt too, but the owner has already accepted them, and they're as README.md says: a
diode reversed between like tabs, an LED reversed on a resistor's pads, like channels that trade
fitting, a whole matrix reversed, a processor taken for a header, and the bounded search for ties.
