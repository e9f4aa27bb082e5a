beam sill
outer bark
212 187 240
# Cracked here.198 176
chronology Vale oak
first-year 1701
100 90 110 95
