# Notes

## Open questions about the spec
None.

## Rules that must always hold
1. The support forces balance all the loads and all their turning effects, exactly.
2. The beam never sags at a rigid support, never turns at a fixed one, and carries no bending
   moment through a hinge.
3. Each curve is the exact integral of the one before it, and the beam is in one piece.
4. A beam that could swing freely is refused, and a beam that can't is solved.
5. No place on the beam beats a peak that's reported, and every place that ties with it is named.
   The same goes for the bending stress, and for the peaks of each span and overhang, within it.
6. A number is printed exactly, or as a narrow range that's sure to hold it. A rounded one is only
   ever an extra, marked "about".
7. The working that's printed is the working that gave the answer.
8. A span or overhang passes a sag limit just when no place on it moves more than it may.
9. Every change of sign of the bending moment is listed, and nothing else is.
10. `ask` and `limit` lines change nothing in the report but their own sections.
11. `modulus` lines change nothing in the report but their own rows and section.
12. A stress is worked from the true moment, and not from its printed digits.
13. The report says that a support pulls down just when it's a pin, roller or spring whose exact
    force is downward.
14. Each shaded column shows the curve at its own place, or a hump beside it, and no hump is lost.
15. A number and its negative have the same "about" digits.

## Other rules that a user would notice
- A beam on rollers alone is solved, since no load pushes along it. A pin and a roller give the same
  answers.
- A support is rigid or a spring. One that has settled isn't offered.
- A spread load is even, or rises or falls in a straight line.
- A beam that could swing is refused even if its loads happen to balance, or it has none.
- A fixed support or a couple right at a hinge is refused, since it could act on either side. A pin,
  a roller, a spring or a point load there is fine.
- Two supports or two hinges in one place are refused, and so are a hinge at an end, anything off
  the beam, and two stretches of stiffness, or of modulus, that overlap. Loads that overlap add up.
- A support pulls down as readily as it pushes up, so the beam never lifts off one. Each pin,
  roller or spring that pulls down gets one line under the table of support forces, from the left,
  with or without `--answers`. A fixed support gets none, and the exit code is still 0.
- The beam has no weight of its own, and sags only by bending, with the usual small-slope theory.
- Numbers that are far out of scale get no warning, whether they're given or worked out.
- Beams of hundreds of spans or steps needn't be quick. Nothing is printed until the end.
- Supports are lettered, and hinges numbered, from the left, whatever order they were given in.
- A line, and any comment on it, ends at any of Unicode's line breaks, such as a lone CR or a word
  processor's soft break.
- An exponent runs from -99 to 99. A larger number can be written out in full.
- A number is printed as a decimal if its decimal ends, and otherwise as a fraction.
- A range or an "about" has six decimal places, or more if it takes more to show six digits. An
  "about" rounds a half away from 0.
- Peaks are given as positive sizes. Where a curve jumps, the peak is "just left" or "just right" of
  the place. If sagging and hogging tie for the greatest bending, both are named.
- Diagrams round to the nearest row and column, so they're for shape and not for measuring. The
  sag's line takes in every hump and dip, even one that's narrower than a column.
- A column of shear or moment is shaded to the curve at its own place, on both sides of a jump
  there. A hump between two columns goes to the one that reaches further that way at its own place,
  before rounding, or to the left one if they tie.
- A span runs between neighboring supports of any kind, and an overhang from an outer support to a
  free end. Hinges divide neither, so an arm that ends at a hinge isn't an overhang. "Span by span"
  is left out if one span or overhang is the whole beam.
- Where a curve jumps at a support, a span's peak counts only its own side, and is "just left" or
  "just right" of the support. Where the curve doesn't jump, the peak is "at" the support.
- A moment that reaches 0 and goes back hasn't changed sign, even at a hinge, and nor has one that
  starts or ends at 0.
- A change of sign is "all the way" along a stretch where the moment is 0, even if it jumps at an
  end of that stretch. Otherwise it's "in a jump" if the moment jumps there, even from 0 or to 0.
- Each place that's asked for is given once, from the left, with values signed as in step 5. A value
  that jumps is given "just left" and then "just right". At an end, only the beam's side is given.
- The place of a jump, a place that's asked for and the limit are written exactly, with no "about".
- A span may move its length divided by the limit, and an overhang twice that. What it moves is the
  greater of its sag and its lift, from the unloaded beam, so a spring's give counts. It passes if
  that's no more than it may move, by the true values and not the printed digits.
- The beam passes if all its spans and overhangs do. One that fails still exits with 0.
- A limit of 1 or less is a mistake on its line, and the refusal says how to write 1 in 360. A
  second limit is a mistake too.
- `--answers` leaves out the five steps and the diagrams, and changes nothing else.
- A stiffness or a modulus that isn't above 0, or a second one for the whole beam, is a mistake on
  its line. If either is missing from several stretches, the refusal names the leftmost.
- The bending stress is the greatest anywhere on the beam, even where the moment isn't greatest.
- At a step in the modulus the weaker side counts, as "just left" or "just right". If the moment
  jumps there too, each side's moment is divided by that side's own modulus.
- If sagging and hogging tie for the greatest stress, both are named.
