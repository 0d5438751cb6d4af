# Notes

## Open questions
None.

## Rules that must always hold
1. A period that I'm shown is the smallest whole number of steps that repeats within tolerance. A circle map's wrap never lengthens it.
2. A column that hasn't settled is labeled undecided. It's never given a period because it's moving slowly.
3. A value that runs away, or is outside the frame or the scale, makes no dot, no shading and no note. It never smears along the border.
4. Two different cycles at the same setting are both drawn, however few starts reach one of them. A circle map's wrap never shows one cycle as two.
5. A listed doubling is where the rhythm really doubles, whatever the picture's width. It's within my range, ends included, and is listed once.
6. If my columns show a cycle and the doubled one that grows out of it, that doubling is listed. An unbroken cascade is one table, whichever range and width found it.
7. The windows that are enlarged are the widest calm stretches that were found with chaos on both sides, in order of their true widths.
8. A listed window has the same period, and the same ends within a five-hundredth of its width, whichever range and width found it. Its two printed ends differ, with the lower first.
9. A beat's label is just what a column at that setting would get, and none of its cycles is left out. What I read, see and hear of it are the same values, in the same order.
10. My formula means what it means on the blackboard, or I'm told what's wrong with it. So writing `μ` for `mu`, or `−` for `-`, changes no number in my tables and no dot in my diagram.
11. Nothing outside my `--out` folder is changed, and nothing in it is removed but an earlier run's enlargements, and its beats' pictures and sounds.

## Other rules
These are the rules that neither SPEC.md nor README.md gives.

### Columns
- A column's setting is the one at its center, so the ends of the range aren't drawn themselves.
- A column is labeled runaway only if every start runs away. Where starts end differently, the label names each ending, as in `period 1 + undecided`.
- An orbit that repeats within tolerance but is still closing in is undecided, and gets no period. So is one whose period could be due to rounding errors.
- A start that lands exactly on a cycle that repels, even to one side only, is undecided but doesn't look chaotic.
- A cycle that neither attracts nor repels only counts if a start 0.1 away lands on such a cycle too, as in `r - x`. Where a formula moves x by no more than rounding over that whole distance, it passes for period 1.
- An orbit looks chaotic if it multiplies a tiny error by e^20 over the second half of its steps, unless it's drifting away from 0.

### Tolerance
- The tolerance is from 1e-12 up to 1. For values beyond 1, it's relative.
- However fine the tolerance is, two cycles have to differ by more than 1e-9 to count as different.
- A loose `--tolerance` merges nearby points, but doesn't make a column settle sooner or change the doublings.

### Circle maps
- On a circle, the tolerance is never finer than 1e-14 of the way round.
- A loose `--tolerance` doesn't move a circle's value to 0 from further off. An undecided start's values are never moved there.
- If a circle's formula jumps at 0, as `mod(r x + 1 - r, 1)` does, a start that closes in on 0 is undecided where rounding carries it over.

### The diagram
- What's shaded is the second half of an undecided orbit's steps, less the last 100.
- The fitted view leaves out an undecided orbit's rare spikes. An orbit that grows too slowly to run away doesn't stretch it, unless there's nothing else to show.

### Doublings
- A doubling is listed if its new period is at most `--max-period`. It's found from a column or an end of the range that lands on the cycle that doubles, or on an earlier one in its cascade.
- A rhythm that halves and doubles again starts a new cascade, if a column lands between them. Mirrored cycles that double together are listed once.
- A doubling that's just outside the range is given the setting of that end, and its gap is measured from there. The table rounds it like any other. If two are given the same end, the second has no ratio. The billionth of the range is widened by about 1e-15 of the settings' size, for rounding.

### Windows
- A window runs from where chaos stops to where it begins again, so it includes its own doublings but not its own bands of chaos. Chaos from any one start ends it.
- A window's ends are judged with more steps than a column gets: 12 times `--steps` or 2,000 times `--max-period`, whichever is more, from 256,000 up to 10,000,000. So a column's label can disagree with the table, where chaos is very faint or a start is slow to settle.
- A cycle that's also there in the chaos on both sides doesn't make a window, and doesn't give one its period unless it's all there is in the middle.
- An enlargement is twice as wide as its window, even if that reaches past the range. `--view` applies to the full-height ones too.

### Beats
- A beat's values get 15 places if even those don't tell them all apart. A setting of -0 is printed as 0.
- A beat's steps are numbered from 1.
- The scale includes both of its ends. A voice that's wholly outside it is still in the key, and is played as silence.
- A cobweb's curve has a gap where the formula jumps, as `mod` and `floor` do.
- Beats are marked in the diagram, and not in the enlargements. They don't add to the search for doublings or windows, or to the count of columns.

### Formulas
- A refusal's place is counted from the formula's start, and a line break is one character.
- `log` is the natural logarithm.
- `1/2x` is refused as ambiguous, and so are `1/2π` and `1/2√x`.
- An exponent that's itself a power is neither a plain number nor in parentheses, so `e^-x^2 r` and `e^(x)^2 r` are refused. A base in parentheses isn't `e` or a plain number, so `(2)^3 x` is 8x.

### Pasted signs
- A pasted minus also works inside a number, as in `1e−3`. Only two typed stars make a power, so `x××2` is refused.
- `ς` is a name of its own. Accented letters and look-alikes, such as `ϕ`, `ϵ` and the ohm sign (U+2126), are refused.
- A Greek letter and its English name are the same adjustable number, so one formula can have both `μ` and `mu`. It's then called by the letter.
- A title keeps pasted spaces as they are, and shows the micro sign as `μ`.
- `x²^3` is refused as ambiguous, and so is `r ³√x`, which could be a cube root. `r³√x` is `r^3 sqrt(x)`.
- A sign under a root needs parentheses, as in `√(−x)`.

### The command
- A formula that starts with a dash can come anywhere on the line, even before `--out`, unless it starts with `-o`.
- An empty folder that's named like an earlier run's enlargement, or its beat's picture or sound, is removed as a file would be. A full one fails the run.
- The exit code is 2 for a mistake in the command line or the formula, and 1 if something can't be saved.
