# From the threshing floor. It's vale.txt's years 1704 to 1717, in other units.
beam sill
outer missing 9
1.7 1.2 0.8 1.5 2.1 1.1 1.3 0.7 1.6 1.8 0.9 1.4 1.0 1.9
