#!/bin/sh
# Checks all that the built program, $PROGRAM, prints for sweeps whose columns fall awkwardly.
set -e
. "$(dirname "$0")/tables.sh"

prints() {
  "$PROGRAM" "$@" --height 100 --windows 2 --out out > summary
  diff - summary
}

prints 'r x (1 - x)' --from 2.6 --to 3.8 --width 150 <<END
150 columns: 123 settled, 27 undecided (27 looking chaotic), 0 runaway.

$logistic_doublings
2 more cascades are in doublings.txt.

The widest calm windows
picture       period  from r    to r
window-1.svg       6  3.6266  3.6327
window-2.svg       5  3.7382  3.7430

Saved 7 files in out.
END

prints 'r x (1 - x)' --from 2.3 --to 3.76 --width 200 <<END
200 columns: 176 settled, 24 undecided (24 looking chaotic), 0 runaway.

$logistic_doublings
2 more cascades are in doublings.txt.

The widest calm windows
picture       period  from r    to r
window-1.svg       6  3.6266  3.6327
window-2.svg       5  3.7382  3.7430

Saved 7 files in out.
END

prints '1 - a x^2' --from 0.5 --to 1.7 --width 120 <<END
120 columns: 93 settled, 27 undecided (27 looking chaotic), 0 runaway.

Doublings of period 1, as a rises
period              a          gap  ratio of gaps
1 → 2     0.750000000
2 → 4     1.250000000  0.500000000
4 → 8     1.368098939  0.118098939         4.2337
8 → 16    1.394046157  0.025947217         4.5515
16 → 32   1.399631239  0.005585082         4.6458
32 → 64   1.400828742  0.001197503         4.6639
64 → 128  1.401085271  0.000256529         4.6681
3 more cascades are in doublings.txt.

The widest calm windows
picture       period  from a    to a
window-1.svg       6  1.4747  1.4828
window-2.svg       5  1.6244  1.6310

Saved 7 files in out.
END

prints 'x^2 + c' --from -1.7 --to 0.2 --width 200 <<END
200 columns: 173 settled, 27 undecided (27 looking chaotic), 0 runaway.

Doublings of period 1, as c falls
period               c          gap  ratio of gaps
1 → 2     -0.750000000
2 → 4     -1.250000000  0.500000000
4 → 8     -1.368098939  0.118098939         4.2337
8 → 16    -1.394046157  0.025947217         4.5515
16 → 32   -1.399631239  0.005585082         4.6458
32 → 64   -1.400828742  0.001197503         4.6639
64 → 128  -1.401085271  0.000256529         4.6681
4 more cascades are in doublings.txt.

The widest calm windows
picture       period   from c     to c
window-1.svg       6  -1.4828  -1.4747
window-2.svg       5  -1.6310  -1.6244

Saved 7 files in out.
END

# A circle map's window of period 2 has slivers of chaos in it, which mustn't end it in only some sweeps.
circle='mod(x + r - 1.3 sin(2 pi x) / (2 pi), 1)'
for range in '0.03 --to 0.91' '0.3 --to 0.86'; do
  "$PROGRAM" "$circle" --from $range --width 20 --height 10 --windows 1 --out out > summary
  grep -q '^window-1.svg  *2  0.44005  0.55995$' summary
done

# This range also holds the window of period 1, which fills nearly half of it.
"$PROGRAM" "$circle" --from -0.29 --to 0.66 --width 20 --height 10 --windows 2 --out out > summary
grep -q '^window-1.svg  *1  -0.20691  0.20691$' summary
grep -q '^window-2.svg  *2   0.44005  0.55995$' summary

# A narrow window gets more places, in its own row alone.
"$PROGRAM" 'r x (1 - x)' --from 2.8 --to 4 --width 100 --height 20 --windows 3 --out out > summary
diff - summary <<END
100 columns: 67 settled, 33 undecided (33 looking chaotic), 0 runaway.

$logistic_doublings
3 more cascades are in doublings.txt.

The widest calm windows
picture       period   from r     to r
window-1.svg       3   3.8284   3.8494
window-2.svg       5   3.7382   3.7430
window-3.svg      18  3.63394  3.63405

Saved 9 files in out.
END

"$PROGRAM" 'r x (1 - x)' --from 2.8 --to 4 --width 300 --height 20 --windows 8 --out out > summary
grep -q '^window-8.svg .* 3.6019945  3.6020002$' summary
