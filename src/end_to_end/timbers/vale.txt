chronology Vale
first-year 1701
10 14 9 17 12 8 15 21 11 13 7 16 18 9 14 10 19 12 8 13
