// The check of the count, as the whole program reports it.
import server/scenarios
import ../main { beam_dater, success }

test "an overlooked ring sends a beam for a recount" with scenarios {
  expect beam_dater("date upland_oak.txt overlooked_ring.txt") == success("""
    sill (89 rings): CHECK THE COUNT. A ring may have been overlooked near ring 69.
      If so, the last ring is 1753: felled in 1753 or the winter after.
      If not, the last ring is 1752: felled in 1752 or the winter after.
      Its t-value leads that of 1766 by 4.10.
      Chance of unrelated wood matching this well in 190 tries: under 0.01%.
                 last ring  t-value  correlation  overlap  chronology
      best            1752     7.05        0.612       89  Upland oak
      runner-up       1766     2.94        0.307       89  Upland oak
      runner-up       1715     2.83        0.296       89  Upland oak
      runner-up       1822     2.71        0.328       67  Upland oak

    Clearly dated: 0 of 1 beam.

    """)
}

test "a ring that was counted twice sends a beam for a recount, with only earliest years"
    with scenarios {
  expect beam_dater("date upland_oak.txt ring_counted_twice.txt") == success("""
    post (91 rings): CHECK THE COUNT. A ring may have been counted twice near ring 78.
      If so, the last ring is 1740: outer rings missing, so felled in 1749 at the earliest.
      If not, the last ring is 1741: outer rings missing, so felled in 1750 at the earliest.
      Its t-value leads that of 1715 by 3.68.
      Chance of unrelated wood matching this well in 192 tries: under 0.01%.
                 last ring  t-value  correlation  overlap  chronology
      best            1741     6.56        0.580       91  Upland oak
      runner-up       1715     2.88        0.298       91  Upland oak
      runner-up       1748     2.61        0.273       91  Upland oak
      runner-up       1811     2.47        0.276       80  Upland oak

    Clearly dated: 0 of 1 beam.

    """)
}

test "recounted beams, a copy, and a beam with an early miscount are clear matches" with scenarios {
  expect beam_dater("date upland_oak.txt recounted.txt") == success("""
    sill, recounted (90 rings): CLEAR MATCH.
      Last ring 1753: felled in 1753 or the winter after.
      Its t-value leads that of 1767 by 13.07.
      Chance of unrelated wood matching this well in 191 tries: under 0.01%.
                 last ring  t-value  correlation  overlap  chronology
      best            1753    16.32        0.872       90  Upland oak
      runner-up       1767     3.25        0.334       90  Upland oak
      runner-up       1739     3.02        0.313       90  Upland oak
      runner-up       1653     2.90        0.390       53  Upland oak

    post, recounted (90 rings): CLEAR MATCH.
      Last ring 1740: outer rings missing, so felled in 1749 at the earliest.
      Its t-value leads that of 1810 by 16.03.
      Chance of unrelated wood matching this well in 191 tries: under 0.01%.
                 last ring  t-value  correlation  overlap  chronology
      best            1740    18.86        0.899       90  Upland oak
      runner-up       1810     2.83        0.312       80  Upland oak
      runner-up       1754     2.44        0.258       90  Upland oak
      runner-up       1776     2.27        0.240       90  Upland oak

    sill, without its tenth ring (89 rings): CLEAR MATCH.
      Last ring 1753: felled in 1753 or the winter after.
      Its t-value leads that of 1739 by 8.12.
      Chance of unrelated wood matching this well in 190 tries: under 0.01%.
                 last ring  t-value  correlation  overlap  chronology
      best            1753    11.15        0.774       89  Upland oak
      runner-up       1739     3.03        0.316       89  Upland oak
      runner-up       1653     2.90        0.390       53  Upland oak
      runner-up       1807     2.48        0.274       82  Upland oak

    copy (70 rings): CLEAR MATCH.
      Last ring 1770: felled in 1770 or the winter after.
      Its t-value leads that of 1708 by 53.51.
      Chance of unrelated wood matching this well in 171 tries: under 0.01%.
                 last ring  t-value  correlation  overlap  chronology
      best            1770    56.57        1.000       70  Upland oak
      runner-up       1708     3.06        0.357       70  Upland oak
      runner-up       1719     2.99        0.350       70  Upland oak
      runner-up       1802     2.62        0.316       68  Upland oak

    Clearly dated: 4 of 4 beams.

    """)
}

test "a move has to gain at least 1" with scenarios {
  expect beam_dater("date upland_oak.txt gains_near_1.txt") == success("""
    gains just over 1 (79 rings): CHECK THE COUNT. A ring may have been overlooked near ring 72.
      If so, the last ring is 1760: felled in 1760 or the winter after.
      If not, the last ring is 1759: felled in 1759 or the winter after.
      Its t-value leads that of 1795 by 7.15.
      Chance of unrelated wood matching this well in 180 tries: 0.42%.
                 last ring  t-value  correlation  overlap  chronology
      best            1759    10.65        0.780       79  Upland oak
      runner-up       1795     3.51        0.380       79  Upland oak
      runner-up       1711     2.97        0.328       79  Upland oak
      runner-up       1659     2.81        0.361       59  Upland oak

    gains just under 1 (80 rings): CLEAR MATCH.
      Last ring 1760: felled in 1760 or the winter after.
      Its t-value leads that of 1712 by 4.72.
      Chance of unrelated wood matching this well in 181 tries: 0.79%.
                 last ring  t-value  correlation  overlap  chronology
      best            1760     8.50        0.703       80  Upland oak
      runner-up       1712     3.78        0.402       80  Upland oak
      runner-up       1774     3.29        0.357       80  Upland oak
      runner-up       1660     2.75        0.351       60  Upland oak

    Clearly dated: 1 of 2 beams.

    """)
}

test "a stretch has at least five rings" with scenarios {
  expect beam_dater("date upland_oak.txt short_stretches.txt") == success("""
    five rings move (69 rings): CHECK THE COUNT. A ring may have been overlooked near ring 63.
      If so, the last ring is 1749: felled in 1749 or the winter after.
      If not, the last ring is 1748: felled in 1748 or the winter after.
      Its t-value leads that of 1700 by 11.01.
      Chance of unrelated wood matching this well in 170 tries: under 0.01%.
                 last ring  t-value  correlation  overlap  chronology
      best            1748    14.58        0.878       69  Upland oak
      runner-up       1700     3.56        0.410       69  Upland oak
      runner-up       1686     2.77        0.329       69  Upland oak
      runner-up       1762     2.58        0.309       69  Upland oak

    only four would (70 rings): CLEAR MATCH.
      Last ring 1753: felled in 1753 or the winter after.
      Its t-value leads that of 1705 by 10.94.
      Chance of unrelated wood matching this well in 171 tries: 0.01%.
                 last ring  t-value  correlation  overlap  chronology
      best            1753    16.48        0.900       70  Upland oak
      runner-up       1705     5.53        0.569       70  Upland oak
      runner-up       1779     3.02        0.353       70  Upland oak
      runner-up       1691     2.84        0.334       70  Upland oak

    Clearly dated: 1 of 2 beams.

    """)
}

test "a beam can overhang both its chronology and the year 1 BC" with scenarios {
  expect beam_dater("date upland_oak.txt overhang_at_1_bc.txt") == success("""
    pile (99 rings): CHECK THE COUNT. A ring may have been overlooked near ring 70.
      If so, the last ring is 1: felled in 1 or the winter after.
      If not, the last ring is 1 BC: felled in 1 BC or the winter after.
      Its t-value leads that of 1703 by 5.34.
      Chance of unrelated wood matching this well in 350 tries: under 0.01%.
                 last ring  t-value  correlation  overlap  chronology
      best            1 BC     9.33        0.715       89  Valley fir
      runner-up       1703     3.99        0.382       99  Upland oak
      runner-up       1780     2.99        0.296       99  Upland oak
      runner-up       1744     2.65        0.265       99  Upland oak

    Clearly dated: 0 of 1 beam.

    """)
}

test "only a beam that would be a clear match is checked" with scenarios {
  expect beam_dater("date upland_oak.txt unclear_beams.txt") == success("""
    tie beam (119 rings): TOO CLOSE TO CALL. Another year fits nearly as well.
      Only if the last ring is 1779: felled in 1779 or the winter after.
      Its t-value leads that of 1780 by 0.76.
      Chance of unrelated wood matching this well in 220 tries: 0.63%.
                 last ring  t-value  correlation  overlap  chronology
      best            1779     5.60        0.466      119  Upland oak
      runner-up       1780     4.84        0.414      119  Upland oak
      runner-up       1849     3.17        0.368       70  Upland oak
      runner-up       1652     2.80        0.381       52  Upland oak

    brace (69 rings): NO CONVINCING MATCH. The best year could be luck.
      Only if the last ring is 1749: outer rings missing, so felled in 1750 at the earliest.
      Its t-value leads that of 1668 by 1.53.
      Chance of unrelated wood matching this well in 170 tries: 5.95%.
                 last ring  t-value  correlation  overlap  chronology
      best            1749     4.17        0.465       69  Upland oak
      runner-up       1668     2.65        0.318       68  Upland oak
      runner-up       1800     2.60        0.311       69  Upland oak
      runner-up       1707     2.28        0.276       69  Upland oak

    Clearly dated: 0 of 2 beams.

    """)
}
