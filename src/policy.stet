// The old model: nested policies that choose by region, divide by percentage and fail over.
import ./shares { Shares, Stream }

pub type Policy =
  | site(Text)
  | split(List<Branch>)     // Branches that have an answer divide the traffic by their percentages.
  | failover(List<Policy>)  // The first that has an answer takes all of the traffic.
  | by_region(List<Rule>)   // The first rule that covers the region decides, even if it's down.

// A percentage with four decimal places.
pub type Millionths = Int where 0 <= it <= 1_000_000

pub data Branch { millionths: Millionths, policy: Policy }

// A rule with no set of regions covers them all.
pub data Rule { regions: Set<Text>?, policy: Policy }

fn Rule.covers(self, region: Str) -> Bool {
  if @regions is some(regions) { regions.has(region) } else { true }
}

// Returns each site's effective share of a region's traffic while the sites in `down` are down.
pub fn Policy.shares(self, region: Str, down: Set<Text>) -> Shares {
  match self {
    :site(site) => if down.has(site) { Shares.no_answer() } else { Shares.all_to(site) }
    :split(branches) => {
      var streams = List<Stream>()
      for branch in branches {
        if branch.millionths == 0 { continue }
        streams.push(Stream { size: branch.millionths, shares: branch.policy.shares(region, down) })
      }

      shares.blend(streams)
    }
    :failover(choices) => {
      for choice in choices {
        answer = choice.shares(region, down)
        if not answer.is_empty() { return answer }
      }

      Shares.no_answer()
    }
    :by_region(rules) => {
      for rule in rules {
        if rule.covers(region) { return rule.policy.shares(region, down) }
      }

      Shares.no_answer()
    }
  }
}
