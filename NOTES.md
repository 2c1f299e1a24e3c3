# Notes

## Open questions about the spec
None.

## Rules that must always hold
1. The support forces balance all the loads and all their turning effects, exactly.
2. The beam never sags at a rigid support, never turns at a fixed one, and carries no bending
   moment through a hinge.
3. Each curve is the exact integral of the one before it, and the beam is in one piece.
4. A beam that could swing freely is refused, even if its loads happen to balance or it has none. A
   beam that can't swing is solved.
5. No place on the beam beats a peak that's reported, and every place that ties with it is named.
   The same goes for the peaks of each span and overhang, within it, and for the bending stress,
   which is worked from the true moment and not from its printed digits.
6. A number is printed exactly, or as a narrow range that's sure to hold it. A rounded one is only
   ever an extra, marked "about". It rounds a half away from 0, and has the same digits for a number
   and its negative.
7. The working that's printed is the working that gave the answer.
8. A span or overhang passes a sag limit just when no place on it moves more than it may, by the
   true values and not the printed digits. The beam passes just when they all do.
9. Every change of sign of the bending moment is listed, and nothing else is.
10. `ask`, `limit` and `modulus` lines change nothing in the report but their own sections, and the
    modulus's rows in "The beam".
11. The report says that a support pulls down just when it's a pin, roller or spring whose exact
    force is downward.
12. Each shaded column shows the curve at its own place, or a hump beside it, and no hump is lost.

## Other rules that a user would notice

### The description
- A line, and any comment on it, ends at any of Unicode's line breaks, such as a lone CR or a word
  processor's soft break. Its first word may be in capitals.
- An exponent runs from -99 to 99. A larger number can be written out in full.
- A fixed support or a couple right at a hinge is refused, since it could act on either side. A pin,
  a roller, a spring or a point load there is fine.
- Two supports or two hinges in one place are refused, and so are a hinge at an end, anything off
  the beam, and a second limit. Loads that overlap add up.
- A stiffness or a modulus is a mistake on its line if it isn't above 0, if it's a second one for
  the whole beam, or if its stretch overlaps another of its kind. If either is missing from several
  stretches, the refusal names the leftmost, and a missing stiffness comes before a missing modulus.

### The beam
- It sags only by bending, with the usual small-slope theory.
- A beam on rollers alone is solved, since no load pushes along it. A pin and a roller give the same
  answers.
- Supports are lettered, and hinges numbered, from the left, whatever order they were given in.
- A support of any kind ends a span. A hinge doesn't, so an arm that ends at a hinge isn't an
  overhang.
- What a span or overhang moves is the greater of its sag and its lift, from the unloaded beam, so a
  spring's give counts.

### The report
- Nothing is printed until the whole report is ready.
- A number is printed as a decimal if its decimal ends, and otherwise as a fraction. A range or an
  "about" has six decimal places, or more if it takes more to show six digits. The place of a jump,
  a place that's asked for and the limit never get an "about".
- Peaks are given as positive sizes. If sagging and hogging tie for the greatest bending or stress,
  both are named.
- Where a curve jumps, a peak is "just left" or "just right" of the place, and elsewhere it's "at"
  the place. At a support, a span's peak counts only the span's own side.
- At a step in the modulus, each side's moment is divided by that side's own modulus. So the weaker
  side counts, unless the moment jumps there too.
- "Span by span" is left out if one span or overhang is the whole beam.
- A moment that reaches 0 and goes back hasn't changed sign, even at a hinge, and nor has one that
  starts or ends at 0.
- A change of sign is "all the way" along a stretch where the moment is 0, even if it jumps at an
  end of that stretch. Otherwise it's "in a jump" if the moment jumps there, even from 0 or to 0.
- Each place that's asked for is given once, from the left, with values signed as in step 5. A value
  that jumps is given "just left" and then "just right". At an end, only the beam's side is given.

### The diagrams
- They round to the nearest row and column, so they're for shape and not for measuring. The sag's
  line takes in every hump and dip, even one that's narrower than a column.
- A column of shear or moment shows both sides of a jump at its own place. A hump between two
  columns goes to the one that reaches further that way at its own place, before rounding, or to the
  left one if they tie.
