# The Road to Chaos

This command shows how a steady beat splits into two, four and eight, and then turns chaotic. It's meant for a lecturer. You give it a formula in `x` with one adjustable number, and a range for that number. It repeats the formula across the range, and draws where the values land. It also locates the points where the rhythm doubles, enlarges the calm windows in the chaos, and prints, draws and plays the beat at any setting.

## A first run
Build the program, and give it the logistic map, with r going from 2.8 to 4:

    stet build
    tmp/main 'r x (1 - x)' --from 2.8 --to 4 --out out/logistic

After a few seconds, it prints this:

    1,200 columns: 810 settled, 390 undecided (386 looking chaotic), 0 runaway.

    Doublings of period 1, as r rises
    period              r          gap  ratio of gaps
    1 → 2     3.000000000
    2 → 4     3.449489743  0.449489743
    4 → 8     3.544090360  0.094600617         4.7514
    8 → 16    3.564407266  0.020316907         4.6563
    16 → 32   3.568759420  0.004352153         4.6682
    32 → 64   3.569691610  0.000932190         4.6687
    64 → 128  3.569891259  0.000199650         4.6691
    15 more cascades are in doublings.txt.

    The widest calm windows
    picture       period  from r    to r
    window-1.svg       3  3.8284  3.8494
    window-2.svg       6  3.6266  3.6327
    window-3.svg       5  3.7382  3.7430

    Saved 9 files in out/logistic.

Open out/logistic/diagram.svg in a browser to see the picture. `tmp/main --help` lists all the options.

## The words that it uses
- A **setting** is one value of the adjustable number, such as r = 3.2.
- A **column** is one pixel's width of the diagram, and shows one setting. `--width` says how many there are.
- A **start** is a first value of x. The formula is repeated from it, with each answer as the next x, for up to `--steps` steps. Those values are its **orbit**. Each column is tried from twelve starts between -1.74 and 1.74. To choose your own, repeat `--start X`.
- A **cycle** is a round of values that repeats, and its **period** is the number of steps in one lap. Two values count as the same if they're within `--tolerance`.
- A start has **settled** once it's on a cycle. It **runs away** if it becomes undefined or passes ±1e12 within its steps. Otherwise it's **undecided**, and it **looks chaotic** if it magnifies a tiny error.
- A **doubling** is a setting where a cycle gives way to one of twice the period.
- A **cascade** is a run of doublings that follow each other, such as 1 → 2, 2 → 4 and 4 → 8. In its table, a **gap** is the distance from the doubling before, and the ratio says how many times shorter that is than the gap before.
- A **window** is one calm stretch of settings with chaos on both sides. Its period is the shortest in it.
- A **beat** is what the formula does at one setting that you choose, with its values in the order that they come.

## What it saves
These files go in the `--out` folder.

| It saves | Which holds |
|-|-|
| diagram.svg | The shaded diagram. Under each column is its period, or a mark for undecided or runaway. Cycles that share a setting take four colors in turn. |
| window-1.svg, … | The widest calm windows, at full height |
| window-1-branch.svg, … | One branch of each, which is a small copy of the whole diagram |
| doublings.txt | Every doubling point that was found, including those inside windows |
| columns.csv | Each column's setting and label |
| beat-1.svg, … | The beat at each `--at`: x against step, and a cobweb |
| beat-1.wav, … | The same beat as sound, unless every start runs away |

A later run in the same folder replaces those files, and removes any `window-N` pictures, and any `beat-N` pictures and sounds, that it didn't make.

## Writing a formula
Use `x` and one other name, which is the adjustable number. There are `+ - * / ^`, `pi`, `e`, `sin cos tan atan tanh exp ln log sqrt abs floor`, and `min max mod` with two arguments. A product needs no `*`, but two names need a space between them, unless one is a Greek letter.

These commands draw a mirrored pair of cycles, a map whose rhythm doubles and then halves again, and a close-up of the first example:

    tmp/main 'r x - x^3' --from 0.5 --to 3.1 --out out/mirrored
    tmp/main 'exp(-6.2x^2) + b' --from -1 --to 1 --out out/mouse
    tmp/main 'r x (1 - x)' --from 3.54 --to 3.58 --view 0.46 0.57 --steps 100000 --windows 0 --out out/close

The adjustable number's name is one letter from a to z, or a Greek letter's English name other than pi, in lower case or with a capital first letter: `r`, `K`, `mu`, `lambda`, `Omega`. It can also be a pasted Greek letter, as below. It can't be `x` or `e`. Any other word, such as `rx` or `rate`, is refused with its place in the formula, and nothing is saved.

`e^2x` could mean `e^(2x)` or `e^2 * x`, so it's refused. A factor can only follow a `^` power with no `*`, with or without a space, if:
- the exponent is in parentheses, as in `e^(-2x) x`; or
- the exponent is a plain number, and the base is neither `e` nor a plain number, as in `x^2(1 - x)`, `pi^2 x` and `(1 - x)^-2 r`.

A sign before the exponent makes no difference, and `**` is the same as `^`.

### Pasted signs
A formula can be pasted from a slide, as in `μx(1−x)` or `λ − x²`. These signs mix freely with the typed ones:

| Sign | Means |
|-|-|
| `−` (U+2212), `–` (U+2013) | Minus |
| `×` (U+00D7), `·` (U+00B7), `⋅` (U+22C5) | Times |
| A no-break space (U+00A0), a thin space (U+2009) | A space |
| `π` | `pi` |
| Any other of `α` to `ω`, and `Ω` | The adjustable number |
| The micro sign (U+00B5) | `μ` (U+03BC), and is printed as that |
| `⁰ ¹ ² ³ ⁴ ⁵ ⁶ ⁷ ⁸ ⁹`, which may follow `⁻` | A power: `x²` is `x^2`, and `(1 + x)⁻⁸` is `(1 + x)^-8` |
| `√` | The square root, as in `√x` and `√(1 − x)`. It needs no `*` before it. |

A Greek letter needs no space beside a name, as in `μx` and `sin(πx)`. Raised digits plainly end, so a factor can follow them on any base: `e²x` is `e^2 * x`.

`√2x` could mean `√(2x)` or `√2 · x`, so it's refused, and so are `√x(1 − x)` and `√x²`. A root can only be followed by a power, or by a factor with no times sign, if it has parentheses. It's then just like `sqrt`, so `√(1 − x)²` is the square of the root.

Every picture's title shows the signs that were pasted, and the tables, the axes and the beats use the pasted letter. Any other sign is refused with its place, which is counted in characters from 1, and nothing is saved.

### Circle maps
If the whole formula is `mod(…, m)`, for a positive constant such as 1 or `2π`, then 0 and m are one point, as on a circle. Values are compared the short way round. A cycle's value that's at that point, but for rounding or the last of its settling, is printed, drawn and played as 0.

    tmp/main 'mod(x + 0.5 - K sin(2 pi x)/(2 pi), 1)' --from 0.4 --to 1.4 --at 1.1 --out out/circle

With any other use of `mod`, as in `mod(…, 1) - 0.5` or `mod(…, r)`, values lie on a line.

## Beats
The diagram shows where values land, but not their order. For that, give `--at` a setting within the range, as often as you like. It's tried just as a column is, and marked in the diagram with its number.

    tmp/main 'r x (1 - x)' --from 2.8 --to 4 --at 3.2 --at 3.5 --at 3.9 --out out/beats

Each cycle is printed in the order that its values are visited, from the lowest:

    Beat 1, at r = 3.2: period 2
      0.513045 0.799455

    Beat 2, at r = 3.5: period 4
      0.382820 0.826941 0.500884 0.874997

    Beat 3, at r = 3.9: undecided (looks chaotic)

Each cycle is also a **voice**, which is played, and is drawn both as x against step and as a **cobweb**, which plots each value against the next over the formula's curve. If any start is undecided, one more voice comes last: the first start that looks chaotic, or else the first undecided one. A voice lasts 64 steps, or two laps of the beat's longest cycle if that's more, up to 256.

All beats share one scale of x, which is `--view`, or else is fitted to the columns and the beats together. Each step is a note of an eighth of a second, from 220 Hz at the scale's bottom to 880 Hz at its top. A value outside the scale has no dot, and is silent. Voices play in turn, half a second apart.

## Doublings
Both ends of the range count alike. A doubling that's at an end, or within a billionth of the range of it, is listed, so a sweep from 3 to 4 begins with 1 → 2. One that's further outside is left out.

Cascades are in order of the distance from their first listed doubling to their last, longest first, and the first is printed. Those whose distances are equal, to the table's places, are in order of their first period, and then of their first setting.

An unbroken cascade is one table. When its cycle splits into a mirrored pair, as that of `x^3 - r x` does at 2, the pair's doublings carry it on.

If one column has a cycle, and another has the doubled cycle that grows out of it, that doubling is listed, however short-lived the new cycle is.

## Windows
A window's ends and its period don't depend on the range or the width, and windows are listed from the widest. One that's inside the range is listed however much of it it fills, and gets its two pictures even if they magnify nothing.

Each end is right to a five-hundredth of the window's width, before it's rounded for the table, and no band of chaos that wide is left inside. A narrower range prints more places, and so does a narrow window's own row: enough that one unit in the last place is at most a tenth of its width.

## Limits
### Of formulas
- A formula can have at most 2,000 characters, however many bytes they take.
- A fractional power is undefined below 0, so `x^(1/3)` is no cube root there. A start that goes there runs away.
- A formula that starts with `-o` has to follow `--`, as in `tmp/main --from 0 --to 1 --out out/dash -- '-o x^2 + 1'`.
- If a formula uses `mod` but isn't a circle map, a cycle with a value just where that `mod` wraps can get a false period, or show as two cycles.

### Of cycles
- Only the cycles that the starts reach can be found, and only up to a period of `--max-period`.
- The tolerance is absolute for values up to 1, so a cycle of very small values can merge into one point.
- A start that grows too slowly to run away, as in `x + r`, counts as undecided. So it can be shaded, drawn in a beat and played.
- Floating point can round chaos away, as it does in `mod(2x + r, 1)`. Such a start is undecided, but doesn't look chaotic.

### Of doublings
- A doubling to a short-lived cycle that no column shows can be missed.
- A very coarse sweep can lose a cascade, or its first rows. `r x^2 (1 - x)` from 3.98 to 7, at `--width 1`, misses 1 → 2, since no column or end lands on the cycle that doubles. A larger `--width` finds it.
- A doubling can be missed, at an end or not, if the range is far out of scale with its cascade, as with `r x (1 - x)` from 2.8 to 1e10.
- A cascade with periods in the thousands can stop short of `--max-period`.

### Of windows
- A window is only found if a calm column lands in it, so a larger `--width` finds more. One that's narrower than a thousandth of a column may be missed if that column hasn't settled.
- A window isn't listed if it runs off the range, or if its period is above `--max-period`. One that ends within about a millionth of its width of the range's end may be taken to run off it.
- A very narrow window, such as one of the logistic map's or `x^2 + c`'s below about 1e-6, may be missed even if a column lands in it. Starts wander there for so long that it looks chaotic in places. More `--steps` can help to find or measure one of those.
- Very thin chaos can always hide inside a window.

### Of pictures, sounds and files
- `--width` and `--height` can each be at most 16,384.
- A window's picture of one branch can be zoomed out, as for `mod(x + 0.3 - K sin(2 pi x)/(2 pi), 1)` from 0 to 6.
- A title of about 100 characters can run off diagram.svg at `--width 600`.
- A cobweb's curve may miss a gap or a spike that's narrower than half a pixel.
- A beat's cycle of more than 256 steps is printed in full, but only its first 256 are drawn and played.
- A sound that's too long for a WAV file, which takes thousands of different cycles at one setting, fails the run.
- An earlier run's files are known only by their names. So a file of your own in the `--out` folder is removed if it's named like one of them, as beat-7.wav is.

## What's proved, and what's only tested
The proofs are about the formula as the program evaluates it, in floating point, and about runs that finish. They cover where dots and shading belong, and what the tables should list. Putting a picture together, and wording and rounding a table, are only tested.

### Periods
It's proved that:
- Every cycle in a column is made of the last values that one of its starts reached. The exception is that a circle's value may be given as 0 if it's within 1e-9 × max(m, 1) of there. It always is if it's within both 1e-9 and the tolerance.
- A cycle's period is at most `--max-period`. It's the smallest that repeats within tolerance over that start's last 4 × `--max-period` values, either way round on a circle.
- A column's label and its line in columns.csv give just those periods.

It's only tested that a start is called settled when it has stopped closing in, and not sooner or later. The tests compare that with known periods and with a long plain run. Which formulas are on a circle, and that turning the circle changes no cycle, are only tested too.

### Starts
It's proved that:
- The starts are just the ones that were given, or else the usual twelve, and none is left out.
- Each really runs away, or is kept as undecided, or has its cycle or a matching one in the column.
- A column with an undecided start says so in its label, and one with no cycle is given no period.
- A start that ends by repeating exactly, with a period of at most `--max-period`, is never called chaotic.

Which of the other undecided starts look chaotic is only tested, and so is measuring how much they magnify an error.

### Dots and shading
It's proved that:
- In the diagram and its enlargements, each point of each cycle that's in view has a dot, however many cycles share the setting. Each dot is in its own column and at its own height, and there are no others.
- The diagram's fitted view leaves out no cycle.
- A pixel is only shaded if an undecided start lands in it. So starts that run away, and values outside the view, shade nothing, on the border or anywhere else.

The dots' colors and the views of the enlargements are only tested. It's also only tested that every visited pixel is shaded, and how darkly.

### Listed doublings
It's proved that:
- Each listed doubling is inside the range, ends included, and its new period is at most `--max-period`.
- In a cascade, each period is twice the one before, and the settings are in order, rising or falling.

It's only tested that the rhythm really doubles there, that no doubling is missed or listed twice, and that an unbroken cascade is one table. The same goes for the order of the tables, and for which doublings count as being at an end. The tests compare them with published values, over random ranges and widths, and with plain repetition on each side.

### Listed windows
It's proved that:
- The listed windows are inside the range, and there are no more of them than `--windows`. They're in order from the widest, by their measured ends.
- At both ends of each, to twelve digits, a start looks chaotic. Inside it, a start settles on a cycle of the listed period.
- An enlargement spans all of its window.

It's only tested that they're calm throughout, that their ends are accurate, that no shorter period is in them, that no wider one is missed, and that none is listed twice. The tests compare them with the logistic map's true windows and with plain repetition, over random ranges and widths. It's also only tested that each gets both of its enlargements, and that its two printed ends differ.

### Beats, and their pictures and sounds
It's proved that:
- Each `--at` has a beat, with just the cycles and undecided starts that a column there would have.
- None of its cycles is left out. Each begins at its lowest value and keeps its order. They're sorted by period, and then by lowest value.
- Each cycle's voice repeats just its values. The undecided voice and the voices' length are as "Beats" says above.
- Every beat's picture and sound are given the same scale, which is `--view` or else leaves out none of the beats' cycles.
- When a voice is drawn, each value in the scale has a dot at its own step. The cobweb has a dot for each value and the next, if both are in the scale. There are no other dots, and a voice's lines don't leave the scale.
- After its header, a sound file holds a note for each value of each voice, in order, with half a second's silence between voices. A note is given the pitch for its value, and is silent if that's outside the scale.

Printing a beat, with its label and its decimal places, is only tested, and so are the fitted scale's ends. It's only tested that the picture draws every voice on the scale that it's given, by comparing it with what's printed and played. The same goes for where lines are cut, the curve and its gaps, the axes, the key and the diagram's marks. A sound's header is only tested, and so is whether a note's samples have their pitch and fade in and out.

### Files
It's proved that:
- Only the `--out` folder is made, listed or saved in.
- A file there is only removed if it's named like an enlargement, or a beat's picture or sound, and this run didn't make it.
- A run that succeeds has saved every file that it made.

Which names are an enlargement's or a beat's is only tested. The runtime also refuses any path that no argument names, and a link that leads out of the folder.

### Formulas
It's proved that working out the formula's slope, as the search for doublings does, changes none of its values.

Reading a formula, evaluating it and finding its slope are only tested. That includes which exponents and roots are refused, and which words can name the adjustable number. It's also only tested that pasted signs give the same numbers and dots as typed ones, and how they're shown.

## Finding your way in the code
`stet prove --thorough` checks the proofs, and `stet test --thorough --scripts` runs all the tests. NOTES.md has the rules that must always hold, and the finer ones that aren't given here.

Start reading at `make` in src/atlas.stet, which puts a whole run together.

| Job | Modules in src/ |
|-|-|
| Reading the command line and the formula | main, parser, formula |
| Running one start, and judging whether it has settled | orbit, repetition, settling, rounding, space, wrap |
| Gathering starts into columns | sweep, span |
| Finding doublings across the range | doubling, seeds, tracking, range_ends, cascade |
| Solving for one cycle, and for the one that takes over from it | branch, successor, nudge, offshoot |
| Finding windows, and choosing their views | windows, stretch, framing |
| Drawing the diagrams, and wording the tables | plot, chart, ticks, report |
| Making a beat, its picture and its sound | beat, sketch, figure, sound |

A module's tests are in it or beside it. src/main.tests and src/command/ run the whole command on a simulated machine, and the scripts in test/ run the built program.
