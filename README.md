# The Road to Chaos

Repeats a formula across a range of settings and draws where its values land: a steady beat that splits into two, four and eight, and then turns chaotic. It locates the doubling points, and enlarges the calm windows in the chaos.

    stet build
    tmp/main 'r x (1 - x)' --from 2.8 --to 4 --out out/logistic

After a few seconds, that prints the first doublings and the widest windows:

    Doublings of period 1, as r rises
    period              r          gap  ratio of gaps
    1 → 2     3.000000000
    2 → 4     3.449489743  0.449489743
    4 → 8     3.544090360  0.094600617         4.7514
    8 → 16    3.564407266  0.020316907         4.6563
    …

| It saves | Which holds |
|-|-|
| diagram.svg | The shaded diagram. Under each column is its period, or a mark for undecided or runaway. Cycles that share a setting take four colors in turn. |
| window-1.svg, … | The widest calm windows, at full height |
| window-1-branch.svg, … | One branch of each, which is a small copy of the whole diagram |
| doublings.txt | Every doubling point that was found, including those inside windows |
| columns.csv | Each column's setting and label |

A later run in the same folder replaces those files, and removes any `window-N` pictures that it didn't make.

## Windows
A window is one calm stretch with chaos on both sides, and its period is the shortest in it. It's only found if a calm column lands in it, so a larger `--width` finds more. Its ends and its period don't depend on the range or the width, and windows are listed from the widest.

Very thin chaos can always hide. Each end is right to a five-hundredth of the window's width, before it's rounded for the table, and no band of chaos that wide is left inside. A narrower range prints more places.

In an extremely narrow window, such as one of the logistic map's below 1e-8, starts wander for so long that it looks chaotic in places. It takes more `--steps` to find or measure one of those.

## Formulas
Use `x` and one other name, which is the adjustable number. There are `+ - * / ^`, `pi`, `e`, `sin cos tan atan tanh exp ln log sqrt abs floor`, and `min max mod` with two arguments. A product needs no `*`, but two names need a space between them.

The adjustable number's name is one letter from a to z, or a Greek letter's English name other than pi, in lower case or with a capital first letter: `r`, `K`, `mu`, `lambda`, `Omega`. It can't be `x` or `e`. Any other word, such as `rx` or `rate`, is refused with its place in the formula, and nothing is saved.

    tmp/main 'r x - x^3' --from 0.5 --to 3.1 --out out/mirrored
    tmp/main 'exp(-6.2x^2) + b' --from -1 --to 1 --out out/mouse
    tmp/main 'r x (1 - x)' --from 3.54 --to 3.58 --view 0.46 0.57 --steps 100000 --windows 0 --out out/close

Each column is tried from twelve starts between -1.74 and 1.74, and only the cycles that they reach can be found. To choose your own, repeat `--start X`. `--help` lists the other options, and NOTES.md has the finer rules.

## How sure it is
Proved:
- A cycle's period repeats within tolerance over the last values that were looked at, and no smaller number of steps does.
- When a column's starts are gathered, no cycle is dropped unless it matches one that's kept, and every undecided or runaway start is counted.
- In the list of dots to draw, every point of a column's cycles that's in view has one, and there are no others.
- A value that's outside the view, or undefined, is given no row for shading.
- When the settings tried for a window are cut into calm runs, each run is calm throughout and reaches to a setting that isn't on each side, and no such run is missed.
- Each period in a cascade of doublings is twice the one before.

Only tested:
- Reading and evaluating formulas, which words can name the adjustable number, and comparing two values or two cycles.
- Telling settled, undecided, chaotic and runaway apart, against known periods and a long plain run.
- Where the doublings are, against published values and plain repetition on each side of them.
- Finding, measuring and ranking the windows, and that each has chaos on both sides. They're compared with the logistic map's true windows and plain repetition, from drawn ranges and widths.
- The shading, and writing the pictures and tables.
