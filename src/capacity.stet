// The figures in the report's sections on loads, over normal conditions and every single outage.
import big { Nat }
import ./demand { Demand, Load }
import ./fraction { Fraction }
import ./input { Loads }
import ./policy { Policy }
import ./records { Record }

// `peak` has each model's own highest load. `lost_site` is from the first situation that gives the
// new model's.
pub data SiteLoads { normal: Load, peak: Load, lost_site: Text? }

fn SiteLoads.raise_peaks(edit self, load: Load, lost_site: Str) {
  if @peak.before.is_less_than(load.before) { @peak.before = load.before }
  if @peak.after.is_less_than(load.after) {
    @peak.after = load.after
    @lost_site = lost_site
  }
}

// `sites` is in the policy's order. `unanswered` is by the site that's down, since a policy that
// leaves a region with no answer normally is refused.
pub data Assessment { sites: List<SiteLoads>, unanswered: Map<Text, Nat> }

// Only one outage's loads are held at a time, since all of them would take far more memory.
pub fn assess(old_policy: Policy, converted: [Record], loads: Loads) -> Assessment {
  sites = loads.capacity.keys()
  traffic = Demand.of(old_policy, converted, loads.traffic)
  normal = traffic.situation(old_policy, sites, none)
  var found = Assessment {
    sites: normal.loads.map(load => SiteLoads { normal: load, peak: load, lost_site: none }),
    unanswered: Map(),
  }

  for lost_site in sites {
    outage = traffic.situation(old_policy, sites, lost_site)
    for at, load in outage.loads { found.sites[at].raise_peaks(load, lost_site) }
    if not outage.unanswered.is_zero() { found.unanswered[lost_site] = outage.unanswered }
  }

  found
}
