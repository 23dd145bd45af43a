#!/bin/sh
# Captions a crowd of 10,000 in curved rows, far more than a studio holds, and checks every name.
set -eu

awk 'BEGIN {
  for (row = 1; row <= 100; row++) {
    for (step = 0; step < 4; step++) {
      line = ""
      for (place = 1; place <= 100; place++) {
        dip = (place <= 10 || place > 90) ? 0 : 1
        line = line sprintf("%-16s", dip == step ? "@--R" row "P" place : "")
      }
      print line
    }
  }
}' > sketch

awk 'BEGIN {
  for (row = 1; row <= 100; row++) {
    for (place = 100; place >= 1; place--) printf "R%dP%d%s", row, place, (place > 1 ? ", " : ".\n")
  }
}' > expected

"$PROGRAM" sketch --mirror > out
sed -n 's/.*, left to right: //p' out | cmp - expected
tail -n 1 out | grep -q '^10000  R100P1  *front row$'

# The same crowd, with every row stated.
"$PROGRAM" sketch --rows > rows
test "$(grep -c '^= R[0-9]*P1; .*P100$' rows)" = 100
cat sketch rows | "$PROGRAM" --mirror > stated
cmp out stated

# The same rows, typed with small letters and accents.
sed 's/R/ř/g; s/P/p/g' rows | cat sketch - | "$PROGRAM" --mirror > respelled
cmp out respelled
