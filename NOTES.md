# Notes

## Open questions
- **Is a chaotic column "undecided"?** The spec says that columns that haven't settled are labeled undecided, and chaos never settles. No finite run can tell chaos from a very long wait, either. So every such column is labeled undecided, and "looks chaotic" is added where nearby values are driven apart.

## Rules that must always hold
1. A period that I'm shown is the smallest whole number of steps that repeats within tolerance.
2. A column that hasn't settled is labeled undecided. It's never given a period because it's moving slowly.
3. Runaway values, and values outside the frame, leave no mark. They never smear along the border.
4. Two different cycles at the same setting are both drawn, however few starts reach one of them.
5. A doubling point in the table is where the rhythm really doubles, whatever the picture's width.
6. The windows that are enlarged are the widest calm stretches that were found with chaos on both sides.
7. My formula means what it means on the blackboard, or I'm told what's wrong with it.
