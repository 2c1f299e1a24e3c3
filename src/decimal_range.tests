import ./poly
import ./ratio { whole }

fn square_root(square: Str, sign: Int) -> Text {
  number = notation.read(square) else panic("it's a number")
  curve = poly.of([number.neg(), whole(0), whole(1)])
  between(Crossing(curve, whole(min(0, sign * 1_000_000_000)), whole(max(0, sign * 1_000_000_000))))
}

expect square_root("2", 1) == "between 1.414213 and 1.414214"
expect square_root("2", -1) == "between -1.414214 and -1.414213"
expect square_root("2e12", 1) == "between 1414213.562373 and 1414213.562374"
expect square_root("2e-20", 1) == "between 0.000000000141421 and 0.000000000141422"

// These are nearer to 2 than a float could tell.
expect square_root("3.999999999999999999999999999999", 1) == "between 1.999999 and 2.000000"
expect square_root("4.000000000000000000000000000001", 1) == "between 2.000000 and 2.000001"
