# Notes

## Open questions about the spec
- **Is a beam on rollers alone refused?** It could roll lengthwise, but it can't swing, and no load
  here pushes along it. It's solved, and a pin and a roller give the same answers.
- **Does "rigid support" mean that some supports give?** Taken as yes, so there are springs too.
  A support that has settled isn't offered, since the beam would sag at it.
- **Which "spread loads"?** Taken as even ones, and those that rise or fall in a straight line.
- **Should it warn when a support has to pull down?** A 6 m beam on pins at 0 and 4, with 10 at its
  tip, gets "5 down" at the first. One that merely rests there would tip. There's no warning.
- **Should it warn when the sag is too large for small-slope theory?** A 4 m cantilever with EI 2
  and 3 at its tip "sags" 32 m, as may happen if EI is in the wrong units. There's no warning, since
  `stiffness 1` is a fair way to get sags in multiples of 1/EI.
- **Do beams of hundreds of spans or steps matter?** Taken as no. They're solved, but can take a
  minute (see README.md), and nothing is printed until the end.

## Rules that must always hold
1. The support forces balance all the loads and all their turning effects, exactly.
2. The beam never sags at a rigid support, never turns at a fixed one, and carries no bending
   moment through a hinge.
3. Each curve is the exact integral of the one before it, and the beam is in one piece.
4. A beam that could swing freely is refused, and a beam that can't is solved.
5. No place on the beam beats a peak that's reported, and every place that ties with it is named.
6. A number is printed exactly, or as a narrow range that's sure to hold it. A rounded one is only
   ever an extra, marked "about".
7. The working that's printed is the working that gave the answer.

## Other rules that a user would notice
- A beam that could swing is refused even if its loads happen to balance, or it has none.
- A fixed support or a couple right at a hinge is refused, since it could act on either side. A pin,
  a roller, a spring or a point load there is fine.
- Two supports or two hinges in one place are refused, and so are a hinge at an end, anything off
  the beam, and two stretches of stiffness that overlap. Loads that overlap add up.
- A support pulls down as readily as it pushes up, so the beam never lifts off one.
- The beam has no weight of its own, and sags only by bending, with the usual small-slope theory.
- Supports are lettered, and hinges numbered, from the left, whatever order they were given in.
- A line, and any comment on it, ends at any of Unicode's line breaks, such as a lone CR or a word
  processor's soft break.
- An exponent runs from -99 to 99. A larger number can be written out in full.
- A number is printed as a decimal if its decimal ends, and otherwise as a fraction.
- A range or an "about" has six decimal places, or more if it takes more to show six digits.
- Peaks are given as positive sizes. Where a curve jumps, the peak is "just left" or "just right" of
  the place. If sagging and hogging tie for the greatest bending, both are named.
- Diagrams round to the nearest row and column, so they're for shape and not for measuring. Every
  hump and dip is drawn at its full height, even one that's narrower than a column.
