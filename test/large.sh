#!/bin/sh
# Solves beams far larger than a class would set, and checks them against known answers.
set -eu

# Under an even load, the end of a long row of equal spans takes (3 + sqrt(3))/12 of a span's load.
{
  printf 'length 300\nstiffness 1\nspread 1 from 0 to 300\n'
  seq 0 300 | sed 's/^/pin at /'
} | "$PROGRAM" > spans
grep -q '^  A at x = 0 .*(about 0.394338) up$' spans
grep -q '^  KO at x = 300 .*(about 0.394338) up$' spans

# A hundred spans that are built in at both ends all sag alike, at irrational places.
{
  printf 'length 100\nstiffness 1\n'
  seq 0 100 | sed 's/^/fixed at /'
  for i in $(seq 0 99); do echo "spread 0 to 1 from $i to $((i + 1))"; done
} | "$PROGRAM" > ties
[ "$(grep -c 'at x between [0-9]*\.524695 and [0-9]*\.524696$' ties)" = 100 ]

# n equal loads, evenly spaced on a simple span, bend its middle by n(n + 2)/8 when n is even.
{
  printf 'length 2001\nstiffness 1\npin at 0\nroller at 2001\n'
  seq 1 2000 | sed 's/^/point 1 at /'
} | "$PROGRAM" | tail -n 2 > loads
grep -q 'sagging  500500$' loads
grep -q 'all the way from x = 1000 to 1001$' loads
