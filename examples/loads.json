{
  "traffic": {"de": 900, "fr": 600, "uk": 700, "us": 1800, "br": 400},
  "capacity": {"ams": 1800, "fra": 1500, "lon": 1500, "nyc": 2200, "sfo": 2200, "canary": 200}
}
