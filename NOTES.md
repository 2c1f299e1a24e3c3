# Notes

## Open questions about the spec
- **Is a beam on rollers alone refused?** It could roll lengthwise, but it can't swing, and no load
  here pushes along it. It's solved, and a pin and a roller give the same answers.
- **Does "rigid support" mean that some supports give?** Taken as yes, so there are springs too.
  A support that has settled isn't offered, since the beam would sag at it.
- **Which "spread loads"?** Taken as even ones, and those that rise or fall in a straight line.

## Rules that must always hold
1. The support forces balance all the loads and all their turning effects, exactly.
2. The beam never sags at a rigid support, never turns at a fixed one, and carries no bending
   moment through a hinge.
3. Each curve is the exact integral of the one before it, and the beam is in one piece.
4. A beam that could swing freely is refused, and a beam that can't is solved.
5. No place on the beam beats a peak that's reported, and every place that ties with it is named.
6. A number is printed exactly, or as a narrow range that's sure to hold it. A rounded one is only
   ever an extra, marked "about".
7. The working that's printed is the working that gave the answer.
