import ./ratio { fraction, whole }

type Bottom = Int where 1 <= it <= 4000

test "what's written exactly reads back the same" (top: Int, bottom: Bottom) {
  number = fraction(top, bottom)
  expect read(exact(number)) == number
}

test "a rounded number is within half a millionth" (top: i32, bottom: Bottom) {
  number = fraction(top, bottom)
  if about(number) is some(text) {
    rounded = read(text) else panic("a rounded number can be read")
    expect rounded.sub(number).abs().is_at_most(fraction(1, 2_000_000))
  }
}

// A number over 2^n ends in a 5 by the nth place, so many of these are right on a half.
type Halvings = Int where 7 <= it <= 12

test "a number and its negative have the same digits" (top: u32, bottom: Bottom, n: Halvings) {
  for size in [fraction(top, bottom), fraction(top, 1 << n)] {
    expect about(size.neg()) == about(size).map(text => "-{text}")
  }
}

expect read("0.1") == fraction(1, 10)
expect read("-.5") == fraction(-1, 2)
expect read("+10/4") == fraction(5, 2)
expect read("2.1E8") == whole(210_000_000)
expect read("8e-5") == fraction(8, 100_000)

test "what isn't a number is refused" {
  expect read(each("", ".", "-", "--1", "+-1", "1/0", "1/-2", "1/2/3", "1,5", "1.2.3")) is none
}

test "an exponent is a whole number of two digits at most" {
  expect read(each("e5", "1e", "1e1.5", "1e100", "1e-100", "1e99999999999999999999")) is none
}

expect exact(whole(1200)) == "1200"
expect exact(fraction(-1, 40)) == "-0.025"
expect exact(fraction(-10, 3)) == "-10/3"
expect about(fraction(3, 8)) is none
expect about(fraction(-2, 3)) == "-0.666667"
expect about(fraction(1, 3000)) == "0.000333333"
expect about(fraction(1, 1024)) == "0.000976563"
expect about(fraction(-1, 1024)) == "-0.000976563"
expect about(fraction(-975, 128)) == "-7.617188"

expect signed_parts([(fraction(-1, 3), "x"), (whole(0), "y"), (whole(1), "z"), (whole(-1), "")])
  == ["-(1/3) x", "+ z", "- 1"]

expect signed_parts([(whole(0), "x")]) == ["0"]
