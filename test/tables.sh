# The tables that several scripts expect. They source this file, which isn't a test itself.

logistic_doublings='Doublings of period 1, as r rises
period              r          gap  ratio of gaps
1 → 2     3.000000000
2 → 4     3.449489743  0.449489743
4 → 8     3.544090360  0.094600617         4.7514
8 → 16    3.564407266  0.020316907         4.6563
16 → 32   3.568759420  0.004352153         4.6682
32 → 64   3.569691610  0.000932190         4.6687
64 → 128  3.569891259  0.000199650         4.6691'
