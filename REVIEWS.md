# Reviews

## 2027-01-08, at 9c2099a
I looked where the review below didn't: about 60 runs of maps from 28 families, some with corners, flat tops or poles; the first cascade of seven maps, over about 1,100 ranges and widths; the branch pictures; rescaled and shifted maps; `--tolerance`, `--view` and hundreds of `--start`s or `--at`s; the pitches in the WAV files; and saves that fail. I saw no panic, no wrong setting in a table, no wrong note, and no run over 40 seconds. The code is the same as at that review, so its four bugs stand.

### Bugs, worst first
Add `--out FOLDER` to each command.

1. **A doubling is missed if the new cycle is short-lived, even where the diagram plainly shows it.**
   - Input: `'-r x + 0.1x^3 - x^5' --from 0.99 --to 1.01 --at 0.998 --at 1.002`
   - Right: 1 → 2 at r = 1, where the slope at 0 passes -1. The cycle of 2 grows out of 0 there, and lasts until 1.0025. Plain repetition agrees. Columns land on the cycle that doubles, so NOTES.md says that it's found, and with `0.2x^3` it is.
   - Got: "No doubling points were found.", though 536 columns and the first beat say `period 1`, and 115 columns and the second beat say `period 2`.
   - The logistic map with a ceiling loses one too. `'min(4x(1-x), h)' --from 0.5 --to 1` stops at 8 → 16. Repetition to 60 digits has 16 → 32 at 0.9262446116, with period 32 lasting less than 1e-10.
2. **A plain cascade is cut in two at some ranges, so the printed table stops early.**
   - Input: `'r x^2 (1-x)' --from 4 --to 6.75`, and then the same with `--to 6.5`.
   - Right: the same seven rows each time, from 1 → 2 to 64 → 128. It's one unbroken cascade. Unlike bug 2 of the last review, it has no mirrored split, so only one grouping is fair.
   - Got: the first stops at 8 → 16. The rest are far down in doublings.txt as "Doublings of period 16", which has lost one gap and two ratios (4.6582 and 4.6669). Six of 700 sweeps of this map did that, including `--from 3 --to 6.2 --width 200`.
3. **The picture of "one branch" can be zoomed out, and show no branch.**
   - Input: `'mod(x + 0.3 - K sin(2 pi x)/(2 pi), 1)' --from 0 --to 6`
   - Right: window-1-branch.svg is a close-up of one branch, as README.md and its own caption say. The branch of period 1 lies between 0.12 and 0.21.
   - Got: its axis runs from about -1 to 1.4, though every value is from 0 to 1. So it shows all of window-1.svg at less than half the size, and its box in the diagram takes the full height.
   - With `'x + r sin(2 pi x)' --from 0 --to 2`, that picture runs from about -15 to 22, and shows dozens of flat lines and specks.
4. **A cube root, written as the program advises, silently loses the negative values.**
   - Input: `'r ³√x'` is refused with the advice to write "a cube root as ^(1/3)". Then `'r x^(1/3)' --from 0.5 --to 2 --at 1`.
   - Right: two cycles, -1 and 1, as `r x/abs(x)^(2/3)` gives. Or else a word that this is no cube root below 0 (NOTES.md's rules 4 and 7). An owner could fairly want `^` to be undefined there, but then the advice is wrong, and neither README.md nor NOTES.md says so.
   - Got: only the cycle at 1. `-r x^(1/3)`, which has a cycle of 2 at every setting, gives "Every start ran away."
5. **A formula that starts with `-o` is refused.** This one is slight, since the message says what to do.
   - Input: `'-o x^2 + 1' --from 0 --to 2`
   - Right: what `-r x^2 + 1` gives. `o` is an allowed name, and NOTES.md says that a formula that starts with a dash can come anywhere on the line.
   - Got: exit 2, with "an argument that starts with -o could be that option or an operand".

I have no known gaps to add to the list below.

## 2027-01-07, at e56fb45
I tried about 100 odd typed and pasted formulas, about 50 maps (checking 32 maps' doublings against their columns, and the short ones against plain repetition), the ends of the options' ranges, the largest picture, windows from several ranges and widths, and `--out` folders with links, other people's files and two runs at once. I looked at 14 pictures. I saw no panic, no misread formula, no change outside `--out`, and no run over 30 seconds.

### Bugs, worst first
Add `--out FOLDER` to each command.

1. **Rounding gives the circle map false periods and extra cycles, where a cycle has a point at `mod`'s wrap.**
   - Input: `'mod(x + 0.5 − K sin(2πx)/(2π), 1)' --from 0 --to 1.4 --width 10 --windows 0 --at 0.5 --at 1.1 --at 1.25`
   - Right: all three settings have the same one cycle, 0 and 0.5, which attracts until K = √2. The program says so itself if the wrap is moved, as in `mod(x + 0.75 − K sin(2πx)/(2π), 1) - 0.25`. NOTES.md also allows "undecided", for a period that could be due to rounding.
   - Got: `period 2 + period 2`, then `period 2 + period 4`, then `period 2`. The period 4 is `0.000000000000000 0.500000000000000 1.000000000000000 0.500000000000000`.
   - It also sets the picture against the table, which breaks NOTES.md's rule 5. `'mod(x − K sin(2πx)/(2π), 1)' --from 0 --to 4 --at 1.5` rightly lists 1 → 2 at K = 2. But the columns say period 1 up to 1.25, flicker until 1.38, and say period 2 from there. The beat is `period 2`, and leaps between the ends of the scale. If 0 and 1 are meant to be different values, the labels should change at K = 1, so they're wrong either way.
2. **The width and the range decide whether doublings make one cascade, so the printed table can lose all but its first row.**
   - Input: `'x³ − r x' --from 0 --to 2.5 --windows 0`, and then the same with `--to 3`, or with `--width 100`.
   - Right: the same first table each time, since every sweep holds the whole cascade and finds it. Either grouping would be fair: the cycle of 2 splits into a mirrored pair at r = 2, between its doublings at 1 and √5.
   - Got: the first prints seven rows, with a gap of 1.236067977 and a ratio of 23.7871. The other two print only `1 → 2`. The rest become another cascade in doublings.txt, without that gap or ratio. The settings themselves agree.
3. **A long formula's title is cut off in the diagram, with no sign of it.**
   - Input: `'μ·(7.86x − 23.31x² + 28.75x³ − 13.302875x⁴) + 0.0001·sin(2πx)·exp(−6.2x²)·(1 + x)⁻⁸ − 0.00001·√(1 + x²)' --from 0.5 --to 1.07 --windows 1 --width 600 --height 300 --at 0.9`
   - Right: the whole formula, as in beat-1.svg. Every picture's title is to show it, and it's about 100 of the 2,000 characters that are allowed.
   - Got: in Chromium, diagram.svg's title runs off the page after `(1 + x)`, so it reads as a whole formula, but a different one.
4. **A deep cascade stops short of `--max-period`, with no warning.**
   - Input: `'r x(1-x)' --from 3.5 --to 3.57 --width 100 --steps 200000 --max-period 16384 --windows 0`
   - Right: a last row of 8192 → 16384, since NOTES.md lists a doubling whose new period is at most `--max-period`. Plain repetition to 40 digits puts it between 3.5699456706 and 3.5699456709.
   - Got: the table ends at 4096 → 8192. It does so at `--max-period 65536` too.

### Known gaps, for the owner to decide
README.md or NOTES.md names each of these, and I saw each happen.
- **Your own files can be removed.** A `beat-7.wav` and a `window-2.svg` that I had put in `--out` were deleted, and nothing said so.
- **The widest window can be left out.** `r x(1-x)` from 3.82 to 3.86 heads "The widest calm windows" with one of period 9. Period 3's is 55 times as wide, but takes up over a third of the range, and isn't mentioned.
- **A slow runaway is drawn and played.** `x+r` from -1 to 1 is shaded, and `--at 0.5` has dots and notes, since it counts as undecided. NOTES.md's rules 3 and 14 read as if that couldn't happen.
- **The full tent map sounds steady.** `r min(x,1-x)` with `--at 2` is labeled undecided, but is drawn and played as one unchanging value. At 1.999 it looks chaotic.
- **A second cycle is missed if it's far from the usual starts.** `r x^2/(100+x^2)` at 30 shows only 0, though 26.18 attracts too.
- **Very small values merge.** `r x(1-1e9 x)` with `--start 3e-10` gives period 1 at 3.5, where it's 4, and gives each window period 1.
- **Doublings are missed without a word.** `r x (1 - x)` from 3.99 to 4 at `--width 150` lists a window of period 5 and its 10 → 20, but not its 5 → 10. The three sweeps that README.md and NOTES.md name all print "No doubling points were found."
- **A very narrow window is missed.** `r x (1 - x)` from 3.9999623 to 3.9999624 finds no windows, though it lists the doublings inside one of period 9.
