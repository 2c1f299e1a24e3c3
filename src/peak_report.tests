import ./samples { beam_of }
import ./solution

fn written(lines: Str) -> Text {
  subject = beam_of(lines)
  var out = Page()
  write(edit out, subject, find(solution.solve(subject).answer))
  out.text
}

// The moment peaks at L/sqrt(3) with wL^2/(9 sqrt(3)), and the sag at 0.519330 L with 0.006522
// wL^4/EI.
test "a triangle of load peaks at irrational places" {
  expect written("units N m; length 1; pin at 0; roller at 1; spread 0 to 1 from 0 to 1") == """
    Peaks
    =====
      positive shear  1/6 N (about 0.166667)
                        at x = 0
      negative shear  1/3 N (about 0.333333)
                        at x = 1
      sagging moment  between 0.0641500 and 0.0641501 N m
                        at x between 0.577350 and 0.577351
      hogging moment  none
      sag             between 0.00652218 and 0.00652219 m
                        at x between 0.519329 and 0.519330
      lift            none

    A number that's given as a range is irrational, and is sure to lie within it.

    Where bending is greatest
    =========================
      sagging  between 0.0641500 and 0.0641501 N m
                 at x between 0.577350 and 0.577351

    """
}

fn greatest(lines: Str) -> Text {
  section = written(lines).cut_text("greatest\n").1 else panic("it's always there")
  section.words().list()[1..].join(" ")
}

expect greatest("length 4; fixed at 0") == "The beam doesn't bend."
expect greatest("length 4; fixed at 0; couple 3 at 2") == "hogging 3 all the way from x = 0 to 2"
expect greatest("length 4; pin at 0; pin at 4; couple 8 at 1") == "sagging 6 just right of x = 1"
expect greatest("length 4; pin at 0; pin at 4; couple 8 at 3") == "hogging 6 just left of x = 3"

expect greatest("length 4; fixed at 0; fixed at 4; point 2 at 2")
  == "sagging 1 at x = 2 hogging 1 at x = 0 and at x = 4"
