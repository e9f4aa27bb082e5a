# From the threshing floor.

beam north sill
outer missing
1.48 1.88 1.24 1.65 1.96 1.64 2.0 1.28 1.44 1.21 1.14 1.64 1.49 1.85 1.74 2.39 1.94 1.09 1.59 1.14
1.35 2.19 1.5 0 1.86 1.47 1.41 1.05 1.28 1.16 1.48 1.54 2.66 1.21 1.03 1.61 1.67 1.13 2.02 1.2
1.14 1.51 1.03 1.56 1.65 1.78 1.63 1.44 2.06 1.49
beam shim
outer bark
7 7 7 7 7 7 7 7 7 7 7 7 7 7 7 7 7 7 7 7
7 7 7 7 7 7 7 7 7 7 7 7 7 7 7 7 7 7 7 7
7 7 7 7 7 7 7 7 7 7
beam peg
outer bark
12
chronology Vale oak
first-year 1701
1.01 1.11 0.9 1.08 1.23 1.09 1.41 0.82 1.01 0.86 0.84 0.96 1.05 1.1 1.12 1.63 1.21 0.7 1.05 0.87
0.89 1.33 0.95 0.65 1.07 0.94 0.77 0.82 0.87 0.99 0.91 1.02 1.5 0.84 0.84 0.95 1.27 0.86 1.37 0.75
0.8 0.99 0.83 0.87 1.1 1.17 1.03 0.94 1.34 1.09
