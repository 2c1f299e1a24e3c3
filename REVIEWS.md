# Reviews

## 2027-01-09, at bb27ada

**No bug was found.**

### What was tried
- About 19,000 random beams, against a separate solver in Python (exact fractions, and roots to 150
  digits). They had springs, hinges, couples, steps of stiffness and modulus, and awkward numbers,
  and many were mirrored to make ties. It refused the same 7,000. On the rest it agreed on every
  support force, peak, tie, stress, change of sign, chosen place and sag verdict. The working and
  the diagrams were only read by eye, on two beams.
- Odd numbers (`1,5`, `1_000`, `1/0`, `1e100`), odd spaces, stray bytes, UTF-16, odd units, each
  mistake in a `modulus` line, a description given twice or cut off in a word, and a report piped
  back in. Each was read rightly or refused. A link, a folder, a full disk and a closed input or
  output gave the exit codes that README.md says.
- The sizes that README.md gives, which kept to its times. 5,000 point loads, 5,000 steps of
  modulus, 20,000 `ask` lines, and numbers from 1e-99 to 1e99 each took under 2 s. Hinges are slower
  than plain spans: 100 hinged spans under a rising load took 6 s, and 300 took 100 s.

### For the owner to decide
The program does all of these on purpose, and NOTES.md or README.md says so. The report doesn't.
Below, `;` stands for a new line.

1. **Should the report warn when a pin or a roller pulls down?** A beam that only rests there lifts
   off, and then the report makes it look safer than it is. Take `length 8; stiffness 5000;
   modulus 0.0004; pin at 0; roller at 4; roller at 8; point 16 at 2; limit 1000`. The last roller
   gives "1.5 down", the stress is 32500, and the beam passes. Without that roller, the stress is
   40000 and the beam fails.
2. **Is the stress to be the greatest anywhere, or the ticket's sum?** This is the open question in
   NOTES.md, and its example does give 25000 where the ticket's sum is 15000. The program's answer
   is the true greatest, but it won't match an instructor's, and the report doesn't say why. They
   can also differ where the moment jumps at a step. With `length 6; stiffness 1; pin at 0;
   roller at 6; couple -6 at 3; point 4 at 3; modulus 1 from 0 to 3; modulus 1/2 from 3 to 6`, the
   program gives 9 on the stronger side, where the ticket says that the weaker side counts.
3. **Should a sag or a stress that's far out of scale get a warning?** Nothing is converted, so EI
   and Z copied from a table in N and mm make an overloaded beam pass. `units kN m; length 6;
   stiffness 2.1e13; modulus 400000; pin at 0; roller at 6; spread 200 from 0 to 6; limit 360` gives
   0.00225 kN/m^2 and "The beam passes." The other way, the suggested `stiffness 1` gives that span,
   under 2 kN/m, "moves 33.75 m" and "The beam fails.", with no word that EI is only a stand-in.
4. **Should the report say that the beam's own weight is left out?** The stress and the sag verdict
   are both too kind unless it's given as a `spread`. Only NOTES.md says so.

## 2027-01-09, at f518377

**One minor bug was found, in the diagrams.** No printed number was wrong. Below, `;` stands for a
new line.

### Bug: the shear and moment diagrams leave out a narrow dip toward the axis
- **Input:** `length 6; stiffness 1; fixed at 0; point 10 at 2.96; point -10 at 3.14;
  point 10 at 6`.
- **Right answer:** the shear is 10, but drops to 0 from x = 2.96 to 3.14, as step 5 of the same
  report says. That's nearly two columns wide, and takes in the columns at x = 3 and x = 3.1. The
  diagram should show the dip, since NOTES.md says "Every hump and dip is drawn at its full height,
  even one that's narrower than a column."
- **What it did:** it drew a solid block, 10 high in all 61 columns, as if those two loads weren't
  there.
- The moment's diagram does the same. With `length 6; stiffness 1; pin at 0; roller at 6;
  point 10 at 3; couple -14 at 2.96; couple 14 at 3.14`, the moment at x = 3 is 1, but it's drawn
  15 high there, with no dip.

It's minor, since it takes opposite loads close together, and the diagram shows too much, not too
little.

### What was tried
- The working and the diagrams, which the last review only read by eye. On about 6,800 random beams
  that could be solved, a separate Python program read back every bracket formula, condition,
  substitution and stretch, and they all agreed exactly with statics and with each other. Each
  support, letter, hinge and load in the sketch was in its column. No chart went past its curve, and
  each reached every hump that points away from the axis.
- 4,000 beams built backward from a chosen slope or moment, with repeated roots, roots at an end,
  and roots as little as 1e-40 apart. The greatest sag and lift, their ties, and the changes of sign
  were all right.
- 32 odd spellings of a number (`.+5`, `5.e1`, `1/2e3`, a Unicode minus), `#` for pounds, and odd
  command lines. Each was read rightly or refused.
- Large beams of other kinds. A rail on 101 springs, a sine load in 1,000 pieces, 100 overlapping
  rising loads, 3,000 couples and a length of 1,000 digits each took under 6 s. 40 spans on springs,
  with 16 digits in every number, took 24 s. README.md's taper in 200 steps took 22 s over one span,
  but 88 s over four, which is more than the minute that it says to allow.

### For the owner to decide
These follow the program's own rules, but each can make a beam look safer than it is. The last
review's four questions are still open.

1. **Should a limit of 1 or less be refused?** `limit 1/360` is a natural way to write "1 in 360",
   but it allows a span to move 360 times its length. `units kN m; length 6; stiffness 5000;
   pin at 0; roller at 6; spread 40 from 0 to 6; limit 1/360` ends with "The beam passes.", though
   it moves eight times what `limit 360` allows. So does `limit 0.02`, meant as 20 mm. The only
   hints are the heading, "1 in 1/360", and "may move 2160 m".
2. **Should an arm that ends at a hinge be judged as an overhang?** NOTES.md says that hinges don't
   divide a span. `length 1; stiffness 5000; fixed at 0; point 150 at 1; limit 360` moves 0.01 and
   fails. Make it `length 6`, and add `hinge at 1; roller at 6`. The added part carries nothing and
   the arm moves just as far, but now the beam passes.
3. **Should README.md say which Z to give for a section such as a T?** It has one for its top face
   and another for its underside, and the program takes just one. Given the larger, the "greatest"
   stress is too low. Nothing says to give the smaller.
