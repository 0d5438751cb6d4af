#!/bin/sh
# Tries the built program, $PROGRAM, in an empty folder.
set -e
. "$(dirname "$0")/tables.sh"

# The lecturer's own case, at full size.
"$PROGRAM" 'r*x*(1-x)' --from 2.8 --to 4 --out logistic > summary
grep -q '^2 → 4  *3.449489743' summary
grep -q '^64 → 128  *3.569891259 .* 4.6691$' summary
grep -q '^3 → 6  *3.841499008' logistic/doublings.txt
test "$(awk '/^window-/ { printf "%s ", $2 }' summary)" = '3 6 5 '
grep -q '^window-2.svg  *6  3.6266  3.6327$' summary
test "$(wc -l < logistic/columns.csv)" -eq 1201
for name in diagram window-1 window-1-branch window-2 window-2-branch window-3 window-3-branch; do
  test "$(tail -n 1 "logistic/$name.svg")" = '</svg>'
done

# Every column below 3 is period 1 or undecided, however slowly it settles.
test -z "$(awk -F, 'NR > 1 && $1 < 3 && $2 != "period 1" && $2 != "undecided"' logistic/columns.csv)"

# A formula may start with a dash, however the folder is given.
"$PROGRAM" '-x^2 + c' --from 0 --to 1 --width 10 -o first | grep -q '^1 → 2  *0.750000000'
"$PROGRAM" '-x^2 + c' --from 0 --to 1 --width 10 --out=second > summary
cmp first/diagram.svg second/diagram.svg

# The widest and the tallest pictures.
"$PROGRAM" 'r*x*(1-x)' --from 2.8 --to 4.1 --width 16384 --height 50 --windows 0 -o wide > summary
"$PROGRAM" 'r*x*(1-x)' --from 2.8 --to 4.1 --width 50 --height 16384 --windows 1 -o tall > summary

# Beats in chaos and in a window. A repeat is the same sound again.
"$PROGRAM" 'r x (1 - x)' --from 2.8 --to 4 --width 100 --height 200 --windows 2 \
  --at 3.9 --at 3.83 --at 3.9 --out out > summary
diff - summary <<END
100 columns: 67 settled, 33 undecided (33 looking chaotic), 0 runaway.

$logistic_doublings
3 more cascades are in doublings.txt.

The widest calm windows
picture       period  from r    to r
window-1.svg       3  3.8284  3.8494
window-2.svg       5  3.7382  3.7430

Beat 1, at r = 3.9: undecided (looks chaotic)

Beat 2, at r = 3.83: period 3
  0.156149 0.504666 0.957417

Beat 3, at r = 3.9: undecided (looks chaotic)

Saved 13 files in out.
END
cmp out/beat-1.wav out/beat-3.wav
test "$(wc -c < out/beat-2.wav)" -eq $((44 + 64 * 4000))

# Many beats, and the longest voice with the most steps. Its cycle is printed in full.
"$PROGRAM" 'r*x*(1-x)' --from 2.8 --to 4 --width 50 --windows 0 $(seq -f '--at %g' 2.8 0.01 4) \
  -o many | grep -q '^Saved 245 files in many.$'
"$PROGRAM" 'r*x*(1-x)' --from 3.5699 --to 3.57 --width 1 --windows 0 --start 0.3 \
  --steps 10000000 --max-period 512 --at 3.569944 -o long > summary
grep -q '^Beat 1, at r = 3.569944: period 512$' summary
test "$(awk '/^  0/ { print NF }' summary)" -eq 512
test "$(wc -c < long/beat-1.wav)" -eq $((44 + 256 * 4000))
