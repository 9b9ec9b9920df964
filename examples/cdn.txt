Records
  de, fr
    primary  ams=7 fra=3
    backup   lon=1
  uk
    primary  lon=1
    backup   ams=1
  us, br
    primary  canary=1 nyc=20 sfo=14
    backup   lon=1

Normal conditions (old -> new)
  de, fr: 0% moves
    ams  70.00%  ->  70.00%
    fra  30.00%  ->  30.00%
  uk: 0% moves
    lon  100%  ->  100%
  us, br: 1.86% moves
    canary   1.00%  ->   2.86%
    nyc     59.00%  ->  57.14%
    sfo     40.00%  ->  40.00%

Single-site outages (a region that isn't named is served as it is normally)
  down    regions   moves  largest changes (old -> new)
  ams     de, fr       0%  none
  fra     de, fr       0%  none
  lon     uk           0%  none
  nyc     us, br   59.00%  lon 59.00% -> 0%, sfo 40.00% -> 93.33%
  sfo     us, br    3.10%  nyc 98.33% -> 95.24%, canary 1.67% -> 4.76%
  canary  us, br    0.77%  nyc 59.60% -> 58.82%, sfo 40.40% -> 41.18%
  At worst, 59.00% moves, for us, br with nyc down.

Standbys left out (the old policy used them only with several sites down)
  de, fr: nyc
