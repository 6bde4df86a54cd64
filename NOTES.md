# Notes

## Open questions
- **Which XML?** SPEC.md names no format. The program reads KiCad's XML netlist, the common one.
- **Which parts may be turned around?** SPEC.md names only the plain resistor, so every other part
  is taken to have a direction, even a ceramic capacitor. A needless line in a notice costs less
  than a reversed electrolytic that nobody sees.
- **What if a reversal is also a renaming?** A diode that's turned around between two identical
  halves of a circuit gives the same netlist as renaming the halves. Rule 1 wins there.

## Rules that must always hold
1. Renaming or reordering parts and connections never produces a claimed change.
2. No real change is hidden: if the notice reports none, the two boards are the same circuit.
3. Swapping the ends of a plain resistor is harmless, and reversing a diode is reported.
4. Every part is accounted for once: it has one counterpart, or it's listed as added or removed.
5. Parts that can't be told apart are listed as ambiguous, and never as a sure rename.
6. A damaged or contradictory netlist is refused, and not compared in part.
