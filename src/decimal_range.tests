import ./poly
import ./ratio { whole }

fn square_root(square: Str, sign: Int) -> Text {
  number = notation.read(square) else panic("it's a number")
  curve = poly.of([number.neg(), whole(0), whole(1)])
  between(Crossing(curve, whole(min(0, sign * 1_000_000_000)), whole(max(0, sign * 1_000_000_000))))
}

expect square_root("2", 1) == "between 1.414213 and 1.414214"
expect square_root("2", -1) == "between -1.414214 and -1.414213"
expect square_root("2e12", 1) == "between 1414213.562373 and 1414213.562374"
expect square_root("2e-20", 1) == "between 0.000000000141421 and 0.000000000141422"

// These are nearer to 2 than a float could tell.
expect square_root("3.999999999999999999999999999999", 1) == "between 1.999999 and 2.000000"
expect square_root("4.000000000000000000000000000001", 1) == "between 2.000000 and 2.000001"

// The size of `shift + scale * sqrt(2)`.
fn size_of(shift: Str, scale: Int) -> Text {
  root = Crossing(poly.of([whole(-2), whole(0), whole(1)]), whole(0), whole(2))
  size_between(poly.of([notation.read(shift) else panic("it's a number"), whole(scale)]), root)
}

expect size_of("1", 1) == "between 2.414213 and 2.414214"
expect size_of("1", -1) == "between 0.414213 and 0.414214"
expect size_of("0", 1_000_000_000_000) == "between 1414213562373.095048 and 1414213562373.095049"

// Nearly all of it cancels, so the first ranges don't even settle its sign.
expect size_of("-1.4142135623730950488", 1)
  == "between 0.00000000000000000000168872 and 0.00000000000000000000168873"
