beam a
outer bark
1 2,5