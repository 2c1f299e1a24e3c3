import ./samples { beam_of }

fn drawn(lines: Str) -> Text {
  draw(beam_of(lines)).map(line => Text(line.trim_end())).join("\n")
}

test "each thing is drawn in its place" {
  supports = "length 60; fixed at 0; hinge at 10; pin at 20; roller at 40; spring 1 at 60"
  loads = "spread -2 to 2 from 0 to 29; point 5 at 10; point -7 at 60; couple -3 at 35"
  expect drawn("{supports}; {loads}") == """
              v 5      3 anticlockwise @
    ^^^^^^^^^^ -2 to 2 vvvvvvvvvvv                            7 ^
    ==========o==================================================
    #                   ^                   O                   Z
    A                   B                   C                   D
    0         10        20                  40                  60
    """
}

test "things that share a column don't hide each other" {
  expect drawn("length 1000; pin at 0; roller at 1; point 5 at 2; spread 3 from 0 to 4") == """
    v 3
    v 5
    =============================================================
    ^
    O
    A
    B
    0                                                          1000
    1
    """
}
