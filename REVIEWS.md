# Reviews

## 2027-01-09, at bb27ada

**No bug was found.**

### What was tried
- About 19,000 random beams, against a separate solver in Python (exact fractions, and roots to 150
  digits). They had springs, hinges, couples, steps of stiffness and modulus, and awkward numbers,
  and many were mirrored to make ties. It refused the same 7,000. On the rest it agreed on every
  support force, peak, tie, stress, change of sign, chosen place and sag verdict. The working and
  the diagrams were only read by eye, on two beams.
- Odd numbers (`1,5`, `1_000`, `1/0`, `1e100`), odd spaces, stray bytes, UTF-16, odd units, each
  mistake in a `modulus` line, a description given twice or cut off in a word, and a report piped
  back in. Each was read rightly or refused. A link, a folder, a full disk and a closed input or
  output gave the exit codes that README.md says.
- The sizes that README.md gives, which kept to its times. 5,000 point loads, 5,000 steps of
  modulus, 20,000 `ask` lines, and numbers from 1e-99 to 1e99 each took under 2 s. Hinges are slower
  than plain spans: 100 hinged spans under a rising load took 6 s, and 300 took 100 s.

### For the owner to decide
The program does all of these on purpose, and NOTES.md or README.md says so. The report doesn't.
Below, `;` stands for a new line.

1. **Should the report warn when a pin or a roller pulls down?** A beam that only rests there lifts
   off, and then the report makes it look safer than it is. Take `length 8; stiffness 5000;
   modulus 0.0004; pin at 0; roller at 4; roller at 8; point 16 at 2; limit 1000`. The last roller
   gives "1.5 down", the stress is 32500, and the beam passes. Without that roller, the stress is
   40000 and the beam fails.
2. **Is the stress to be the greatest anywhere, or the ticket's sum?** This is the open question in
   NOTES.md, and its example does give 25000 where the ticket's sum is 15000. The program's answer
   is the true greatest, but it won't match an instructor's, and the report doesn't say why. They
   can also differ where the moment jumps at a step. With `length 6; stiffness 1; pin at 0;
   roller at 6; couple -6 at 3; point 4 at 3; modulus 1 from 0 to 3; modulus 1/2 from 3 to 6`, the
   program gives 9 on the stronger side, where the ticket says that the weaker side counts.
3. **Should a sag or a stress that's far out of scale get a warning?** Nothing is converted, so EI
   and Z copied from a table in N and mm make an overloaded beam pass. `units kN m; length 6;
   stiffness 2.1e13; modulus 400000; pin at 0; roller at 6; spread 200 from 0 to 6; limit 360` gives
   0.00225 kN/m^2 and "The beam passes." The other way, the suggested `stiffness 1` gives that span,
   under 2 kN/m, "moves 33.75 m" and "The beam fails.", with no word that EI is only a stand-in.
4. **Should the report say that the beam's own weight is left out?** The stress and the sag verdict
   are both too kind unless it's given as a `spread`. Only NOTES.md says so.
