#!/bin/sh
# Tries the built program, $PROGRAM, in an empty folder.
set -e

# The lecturer's own case, at full size.
"$PROGRAM" 'r*x*(1-x)' --from 2.8 --to 4 --out logistic > summary
grep -q '^2 → 4  *3.449489743' summary
grep -q '^64 → 128  *3.569891259 .* 4.6691$' summary
grep -q '^3 → 6  *3.841499008' logistic/doublings.txt
test "$(awk '/^window-/ { printf "%s ", $2 }' summary)" = '3 6 5 '
grep -q '^window-2.svg  *6  3.6266  3.6327$' summary
test "$(wc -l < logistic/columns.csv)" -eq 1201
for name in diagram window-1 window-1-branch window-2 window-2-branch window-3 window-3-branch; do
  test "$(tail -n 1 "logistic/$name.svg")" = '</svg>'
done

# Every column below 3 is period 1 or undecided, however slowly it settles.
test -z "$(awk -F, 'NR > 1 && $1 < 3 && $2 != "period 1" && $2 != "undecided"' logistic/columns.csv)"

# A formula may start with a dash, however the folder is given.
"$PROGRAM" '-x^2 + c' --from 0 --to 1 --width 10 -o first | grep -q '^1 → 2  *0.750000000'
"$PROGRAM" '-x^2 + c' --from 0 --to 1 --width 10 --out=second > summary
cmp first/diagram.svg second/diagram.svg

# The widest and the tallest pictures.
"$PROGRAM" 'r*x*(1-x)' --from 2.8 --to 4.1 --width 16384 --height 50 --windows 0 -o wide > summary
"$PROGRAM" 'r*x*(1-x)' --from 2.8 --to 4.1 --width 50 --height 16384 --windows 1 -o tall > summary
