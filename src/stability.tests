import ./samples { beam_of }

fn loose(lines: Str) -> Text {
  parts = loose_parts(beam_of("length 10; {lines}"))
  parts.map(part => "{part.start.numerator}-{part.end.numerator}").join(" ")
}

expect loose("") == "0-10"
expect loose("pin at 0") == "0-10"
expect loose("pin at 5; point 1 at 0; point 1 at 10") == "0-10"  // It balances, but isn't held.
expect loose("pin at 0; roller at 10; hinge at 5") == "0-5 5-10"
expect loose("fixed at 0; hinge at 5") == "5-10"
expect loose("fixed at 0; hinge at 5; pin at 5") == "5-10"
expect loose("fixed at 0; fixed at 10; hinge at 2; hinge at 4; hinge at 6") == "2-4 4-6"

// Counting the supports isn't enough, since they may all be on one side.
expect loose("pin at 0; pin at 1; pin at 2; pin at 3; hinge at 5") == "5-10"

expect loose("fixed at 4") == ""
expect loose("spring 1 at 0; spring 1 at 1") == ""
expect loose("pin at 0; pin at 5; hinge at 5; pin at 10") == ""
expect loose("fixed at 0; fixed at 10; hinge at 2; hinge at 4") == ""
expect loose("pin at 1; hinge at 2; pin at 3; hinge at 4; pin at 5; hinge at 6; fixed at 10") == ""
expect loose("fixed at 0; hinge at 2; pin at 3; hinge at 4; pin at 5; hinge at 6; pin at 7") == ""
