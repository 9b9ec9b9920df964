// Policies from the owner, each with the report that it must give.
import ./cases { Case }

pub const only_differs_normally = Case {
  policy: `
    {"sites": ["ams", "fra"], "regions": ["de"], "policy": {"split": [{"percent": 99, "to": "ams"},
      {"percent": 1, "to": "fra"}]}}
    `,
  report: """
    Records
      de
        primary  ams=20 fra=1
        backup   (empty)

    Normal conditions (old -> new)
      de: 3.76% moves
        ams  99.00%  ->  95.24%
        fra   1.00%  ->   4.76%

    Single-site outages (a region that isn't named is served as it is normally)
      down  regions  moves  largest changes (old -> new)
      ams   de          0%  none
      fra   de          0%  none
      At worst, 3.76% moves, for de with every site healthy.

    """,
}

pub const differs_most_normally = Case {
  policy: `
    {"sites": ["ams", "fra", "lon"], "regions": ["nl", "de"], "policy": {"by_region": [{"regions":
      ["de"], "to": {"split": [{"percent": 98, "to": "ams"}, {"percent": 1, "to": "fra"},
      {"percent": 1, "to": "lon"}]}}, {"regions": ["nl"], "to": {"split": [{"percent": 98, "to":
      "ams"}, {"percent": 1, "to": "fra"}, {"percent": 1, "to": "lon"}]}}]}}
    `,
  report: """
    Records
      nl, de
        primary  ams=20 fra=1 lon=1
        backup   (empty)

    Normal conditions (old -> new)
      nl: 7.09% moves
        ams  98.00%  ->  90.91%
        fra   1.00%  ->   4.55%
        lon   1.00%  ->   4.55%
      de: 7.09% moves
        ams  98.00%  ->  90.91%
        fra   1.00%  ->   4.55%
        lon   1.00%  ->   4.55%

    With ams down (old -> new)
      nl: 0% moves
        fra  50.00%  ->  50.00%
        lon  50.00%  ->  50.00%
      de: 0% moves
        fra  50.00%  ->  50.00%
        lon  50.00%  ->  50.00%

    With fra down (old -> new)
      nl: 3.75% moves
        ams  98.99%  ->  95.24%
        lon   1.01%  ->   4.76%
      de: 3.75% moves
        ams  98.99%  ->  95.24%
        lon   1.01%  ->   4.76%

    With lon down (old -> new)
      nl: 3.75% moves
        ams  98.99%  ->  95.24%
        fra   1.01%  ->   4.76%
      de: 3.75% moves
        ams  98.99%  ->  95.24%
        fra   1.01%  ->   4.76%

    Single-site outages (a region that isn't named is served as it is normally)
      down  regions  moves  largest changes (old -> new)
      ams   nl          0%  none
      ams   de          0%  none
      fra   nl       3.75%  ams 98.99% -> 95.24%, lon 1.01% -> 4.76%
      fra   de       3.75%  ams 98.99% -> 95.24%, lon 1.01% -> 4.76%
      lon   nl       3.75%  ams 98.99% -> 95.24%, fra 1.01% -> 4.76%
      lon   de       3.75%  ams 98.99% -> 95.24%, fra 1.01% -> 4.76%
      At worst, 7.09% moves, for nl with every site healthy.

    """,
}
