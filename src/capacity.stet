// The figures in the report's sections on loads, over normal conditions and every single outage.
part lemmas/overloading

import ./demand { Demand, Distribution, Load }
import ./fraction { Count, Fraction }
import ./input { Amount, Loads }
import ./load_model { exact_load }
import ./policy { Policy }
import ./ratio { Ratio }
import ./records { Record, times_listed }
import ./situation { Situation }

// Normally or in some single outage, the records put a site above both its capacity and its old
// load.
pub spec fn adds_overload(old_policy: Policy, converted: [Record], loads: Loads) -> Bool {
  adds_overload_in(:normal, old_policy, converted, loads)
    or any lost_site in loads.capacity.keys() {
      adds_overload_in(:outage(lost_site), old_policy, converted, loads)
    }
}

spec fn adds_overload_in(
  situation: Situation,
  old_policy: Policy,
  converted: [Record],
  loads: Loads,
) -> Bool {
  down = situation.sites_down()
  any entry in loads.capacity.entry_list() {
    is_above_both(
      exact_load(:after, old_policy, converted, loads.traffic, down, entry.key),
      entry.value,
      exact_load(:before, old_policy, converted, loads.traffic, down, entry.key),
    )
  }
}

spec fn is_above_both(new_load: Ratio, capacity: Int, old_load: Ratio) -> Bool {
  not new_load.is_at_most(Ratio.of(capacity, 1)) and not new_load.is_at_most(old_load)
}

// `peak` has each model's own highest load. `situation` is the first that gives the new model's.
pub data SiteLoads { normal: Load, peak: Load, situation: Situation }

fn SiteLoads.raise_peaks(edit self, load: Load, situation: Situation) {
  if @peak.before.is_less_than(load.before) { @peak.before = load.before }
  if @peak.after.is_less_than(load.after) {
    @peak.after = load.after
    @situation = situation
  }
}

// What the new records do to a site that one model or both overload.
pub table Effect | label: Str | is_harmful: Bool {
  new            | "new"      | true
  worse          | "worse"    | true
  no_worse       | "no worse" | false
  cured          | "cured"    | false
}

// Returns none if neither model overloads the site.
fn effect_on(load: Load, capacity: Amount) -> Effect? {
  claim (result is some(effect) and effect.is_harmful) == is_harmful(load, capacity)

  limit = Fraction.whole(capacity)
  match (limit.is_less_than(load.before), limit.is_less_than(load.after)) {
    (false, false) => none
    (false, true) => :new
    (true, false) => :cured
    (true, true) => if load.before.is_less_than(load.after) { :worse } else { :no_worse }
  }
}

// Only a harmful overload has `most_added_by`.
pub data Overload {
  situation: Situation,
  site: Text,
  load: Load,
  effect: Effect,
  most_added_by: Text? = none,
}

// An outage's row is left out if it would only repeat the normal one.
fn overloads_in(
  current: Distribution,
  normal: Distribution,
  capacities: Map<Text, Amount>,
) -> List<Overload> {
  proved require current.loads.size == capacities.size
  claim if has_harmful_row(result) { shows_harm(current, capacities) }
  claim if shows_harm(current, capacities) {
    has_harmful_row(result) or (current.situation is :outage(_) and shows_harm(normal, capacities))
  }

  var rows = List<Overload>()
  for at, site in capacities.keys() {
    invariant every done in 0..at {
      if is_harmful(current.loads[done], capacities.entry_list()[done].value) {
        has_harmful_row(rows)
          or (current.situation is :outage(_) and shows_harm(normal, capacities))
      }
    }

    load = current.loads[at]
    effect = effect_on(load, capacities[site]) else continue
    if current.situation is :outage(_) and load.equals(normal.loads[at]) {
      spec usual = normal.loads[at]
      proof equal_loads_are_as_high(
        load.after.value(),
        usual.after.value(),
        load.before.value(),
        usual.before.value(),
        capacities[site],
      )
      continue
    }

    rows.push(Overload { situation: current.situation, site, load, effect })
  }

  rows
}

fn with_causes(
  take rows: List<Overload>,
  traffic: Demand,
  current: Distribution,
) -> List<Overload> {
  claim has_harmful_row(result) == has_harmful_row(old rows)

  if not rows.any(row => row.effect.is_harmful) { return rows }
  growths = traffic.largest_growths(current)
  for edit row in rows {
    if not row.effect.is_harmful { continue }
    growth = growths.get(row.site) else panic("a load only grows if some region's traffic does")
    row.most_added_by = growth.region
  }

  rows
}

// It takes an outage, since a policy that leaves a region with no answer normally is refused.
pub data UnansweredTraffic { lost_site: Text, traffic: Count }

// Each list is in the policy's order of the sites.
pub data Assessment {
  sites: List<SiteLoads>,
  unanswered: List<UnansweredTraffic>,
  overloads: List<Overload>,
}

pub fn Assessment.harmful_count(self) -> Size { @overloads.count(row => row.effect.is_harmful) }

// Only one outage's loads are held at a time, since all of them would take far more memory.
pub fn assess(old_policy: Policy, converted: [Record], loads: Loads) -> Assessment {
  proved require every region, _ in loads.traffic { times_listed(converted, region) == 1 }
  proved require every record in converted { record.is_converted_from(old_policy) }
  proved require demand.are_all_sites(loads.capacity.keys(), old_policy)
  claim (result.harmful_count() > 0) == adds_overload(old_policy, converted, loads)

  // No traffic is lost or counted twice, in any situation or either model.
  claim every Demand.distribute returned distribution {
    distribution.accounts_for(loads.traffic.values().sum())
  }

  sites = loads.capacity.keys()
  traffic = Demand.of(old_policy, converted, loads.traffic, sites)
  normal = traffic.distribute(:normal)
  proof distribution_shows_exact_harm(normal, traffic, old_policy, converted, loads)
  var found = Assessment {
    sites: normal.loads.map(load => SiteLoads { normal: load, peak: load, situation: :normal }),
    unanswered: [],
    overloads: with_causes(overloads_in(normal, normal, loads.capacity), traffic, normal),
  }

  for done, lost_site in sites {
    invariant has_harmful_row(found.overloads)
      == (shows_harm(normal, loads.capacity) or any earlier in 0..done {
        adds_overload_in(:outage(sites[earlier]), old_policy, converted, loads)
      })

    outage = traffic.distribute(:outage(lost_site))

    // What's worked out for the groups is harmful just if the exact sum over the regions is.
    proof distribution_shows_exact_harm(outage, traffic, old_policy, converted, loads)
    for at, load in outage.loads { found.sites[at].raise_peaks(load, outage.situation) }
    if outage.unanswered > 0 {
      found.unanswered.push(UnansweredTraffic { lost_site, traffic: outage.unanswered })
    }

    rows = overloads_in(outage, normal, loads.capacity)
    found.overloads.append(with_causes(rows, traffic, outage))
  }

  found
}
