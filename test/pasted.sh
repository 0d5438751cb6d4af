#!/bin/sh
# Gives the built program, $PROGRAM, formulas as they're pasted from slides.
set -e

"$PROGRAM" 'λ − x²' --from 0.5 --to 2 --width 100 --height 200 --windows 1 --at 1.76 \
  --out out > summary
diff - summary <<'END'
100 columns: 65 settled, 35 undecided (35 looking chaotic), 0 runaway.

Doublings of period 1, as λ rises
period              λ          gap  ratio of gaps
1 → 2     0.750000000
2 → 4     1.250000000  0.500000000
4 → 8     1.368098939  0.118098939         4.2337
8 → 16    1.394046157  0.025947217         4.5515
16 → 32   1.399631239  0.005585082         4.6458
32 → 64   1.400828742  0.001197503         4.6639
64 → 128  1.401085271  0.000256529         4.6681
4 more cascades are in doublings.txt.

The widest calm windows
picture       period  from λ    to λ
window-1.svg       3  1.7500  1.7798

Beat 1, at λ = 1.76: period 3
  -1.335601 -0.023831 1.759432

Saved 7 files in out.
END

# At full size, the signs change nothing in any file but the titles and the letter.
mkdir typed pasted
options='--from 2.8 --to 4 --windows 1 --at 3.5 --at 3.9 -o out'
(cd typed && "$PROGRAM" 'mu x(1-x)' $options > summary && mv summary out)
(cd pasted && "$PROGRAM" 'μ x(1−x)' $options > summary && mv summary out)
test "$(ls typed/out)" = "$(ls pasted/out)"
for name in $(ls typed/out); do
  case $name in
    *.svg) sed 's/μ/mu/g; s/(1−x)/(1-x)/' "pasted/out/$name" | cmp - "typed/out/$name" ;;
    summary | *.txt) sed 's/μ/mu/g' "pasted/out/$name" | diff -b - "typed/out/$name" ;;
    *) cmp "pasted/out/$name" "typed/out/$name" ;;
  esac
done

# The longest and deepest formula: 2,000 characters, in about three times as many bytes.
roots=$(printf '√%.0s' $(seq 1997))
"$PROGRAM" "${roots}x·μ" --from 1 --to 2 --width 2 --windows 0 --at 1.5 -o deep > summary
grep -q '^  1.500000$' summary
