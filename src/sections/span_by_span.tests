// peak_wording.tests compares this section with the model, along with the whole beam's peaks.
import ../samples { answers_to, section_of }

test "a span has its own side of a jump at a support, and a hinge doesn't divide it" {
  lines = "length 5; fixed at 1; hinge at 3; spring 1 at 5; point 1 at 0; point 2 at 3"
  expect section_of(lines, "Span by span").join("\n") == """
    Overhang left of A, from x = 0 to 1:
      positive shear  none
      negative shear  1
                        all the way from x = 0 to 1
      sagging moment  none
      hogging moment  1
                        just left of x = 1
      sag             1/3 (about 0.333333)
                        at x = 0
      lift            none

    Span A to B, from x = 1 to 5:
      positive shear  2
                        all the way from x = 1 to 3
      negative shear  none
      sagging moment  none
      hogging moment  4
                        just right of x = 1
      sag             16/3 (about 5.333333)
                        at x = 3
      lift            none

    """
}

test "there's no section for a span or overhang that's the whole beam" {
  held =
    each("fixed at 0", "fixed at 4", "pin at 0; spring 1 at 4", "fixed at 0; hinge at 2; pin at 4")
  expect answers_to("length 4; point 1 at 1; {held}") is some(text) and not text.contains("Span")
}
