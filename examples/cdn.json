{
  "sites": ["ams", "fra", "lon", "nyc", "sfo", "canary"],
  "regions": ["de", "fr", "uk", "us", "br"],
  "policy": {
    "by_region": [
      {
        "regions": ["de", "fr"],
        "to": {"failover": [
          {"split": [{"percent": 70, "to": "ams"}, {"percent": 30, "to": "fra"}]},
          "lon",
          "nyc"
        ]}
      },
      {"regions": ["uk"], "to": {"failover": ["lon", "ams"]}}
    ],
    "otherwise": {"split": [
      {"percent": 59, "to": {"failover": ["nyc", "lon"]}},
      {"percent": 40, "to": "sfo"},
      {"percent": 1, "to": "canary"}
    ]}
  }
}
