#!/bin/sh
# Solves beams far larger than a class would set, and checks them against known answers.
set -eu

# Prints the section of the report in the file $2 whose heading is $1, without that heading.
section() {
  awk -v title="$1" '
    /^=+$/ { is_inside = (last == title); last = ""; next }
    is_inside && last != "" { print last }
    { last = $0 }
    END { if (is_inside) print last }
  ' "$2"
}

# Under an even load, the end of a long row of equal spans takes (3 + sqrt(3))/12 of a span's load.
{
  printf 'length 300\nstiffness 1\nspread 1 from 0 to 300\n'
  seq 0 300 | sed 's/^/pin at /'
  seq 0 300 | sed 's/^/ask at /'
  echo 'limit 360'
} | "$PROGRAM" > spans
grep -q '^  A at x = 0 .*(about 0.394338) up$' spans
grep -q '^  KO at x = 300 .*(about 0.394338) up$' spans
[ "$(section 'Span by span' spans | grep -c '^Span ')" = 300 ]

# The moment changes sign on both sides of each inner support, and no support gives.
[ "$(section 'Where bending changes sign' spans | wc -l)" -eq 598 ]
[ "$(section 'At chosen places' spans | grep -c '^  sag  *0$')" = 301 ]

# Far from the ends a span sags by 1/384, as if it were built in. An end span sags much more.
grep -q '^  span ET to EU  *passes$' spans
grep -q '^  span A to B  *fails$' spans
[ "$(tail -n 1 spans)" = 'The beam fails.' ]

# A hundred spans that are built in at both ends all sag alike, at irrational places.
{
  printf 'length 100\nstiffness 1\n'
  seq 0 100 | sed 's/^/fixed at /'
  for i in $(seq 0 99); do echo "spread 0 to 1 from $i to $((i + 1))"; done
} | "$PROGRAM" > ties
for title in Peaks 'Span by span'; do
  section "$title" ties > peaks
  [ "$(grep -c 'at x between [0-9]*\.524695 and [0-9]*\.524696$' peaks)" = 100 ]
done

# n equal loads, evenly spaced on a simple span, bend its middle by n(n + 2)/8 when n is even.
{
  printf 'length 2001\nstiffness 1\npin at 0\nroller at 2001\n'
  seq 1 2000 | sed 's/^/point 1 at /'
} | "$PROGRAM" > report
section 'Where bending is greatest' report > loads
grep -q 'sagging  500500$' loads
grep -q 'all the way from x = 1000 to 1001$' loads

# Give that beam 667 steps of modulus 3, but for one of 1 where the moment reaches only 255150.
{
  printf 'length 2001\nstiffness 1\npin at 0\nroller at 2001\n'
  seq 1 2000 | sed 's/^/point 1 at /'
  for x in $(seq 0 3 1998); do echo "modulus $((x == 297 ? 1 : 3)) from $x to $((x + 3))"; done
} | "$PROGRAM" --answers > report
section 'Greatest bending stress' report > stress
grep -q 'sagging  255150$' stress
grep -q 'just left of x = 300$' stress

# A row of 400 seesaws, hinged end to end, swings as one. A pin at its far end holds it all.
{
  printf 'length 800\nstiffness 1\npoint 1 at 0\n'
  seq 1 2 799 | sed 's/^/pin at /'
  seq 2 2 798 | sed 's/^/hinge at /'
} > seesaws
code=0
"$PROGRAM" seesaws > swung 2> refusal || code=$?
[ "$code" = 1 ]
[ ! -s swung ]
[ "$(grep -o 'from x = ' refusal | wc -l)" -eq 400 ]
{ cat seesaws; echo 'pin at 800'; } | "$PROGRAM" > held
[ "$(grep -c ' at x = [0-9]*  *2 up$' held)" = 200 ]
[ "$(grep -c ' at x = [0-9]*  *2 down$' held)" = 200 ]
grep -q ' at x = 800  *1 up$' held
[ "$(grep -c '^Support [A-Z]* pulls down\. .* fastened to it\.$' held)" = 200 ]
