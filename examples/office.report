Heat loss in watts.

Heated rooms        walls  floor  ceiling   windows   total
  Office             1613    140      600       240    2593

All heated rooms    walls  floor  ceiling   windows   total
  outdoors           1613      -      600       240    2453
  soil                  -    140        -         -     140
  voids                 -      -        -         -       -
  unheated rooms        -      -        -         -       -
  whole loss         1613    140      600       240    2593

Upgrades             area   cost    saves  per watt  so far
  Cavity fill     43.0000    860     1075      0.80    1075
  New roof        20.0000   1200      500      2.40    1575
  North cladding  12.5000   1500      391      3.84    1653
  Double glazing   2.0000   1000      170      5.88    1823

No enclosed voids.
