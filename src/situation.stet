// The situations that the report and the check on loads go through.

// Either every site is healthy, or just one is down.
pub type Situation = normal | outage(Text)

pub fn Situation.sites_down(self) -> Set<Text> {
  claim every name: Text { result.has(name) == (self is :outage(site) and site == name) }
  claim result.size == if self is :normal { 0 } else { 1 }

  var down = Set<Text>()
  if self is :outage(site) { down.add(site) }
  down
}

// It's normal conditions, or the outage of one of these sites.
pub spec fn Situation.is_among(self, sites: [Text]) -> Bool {
  match self {
    :normal => true
    :outage(site) => sites.has(site)
  }
}
