// Works out what a policy does for the regions on one path, and visits only the branches and rules
// that concern them. The claims say that this gives just what policy.stet defines.
part of policy

pub spec fn are_shares(found: Shares, policy: Policy, region: Str, down: Set<Text>) -> Bool {
  found.is_empty() == not answers(policy, region, down)
    and (every site: Text { found.has(site) == serves(policy, region, down, site) })
    and (every site: Text { found.share(site).equals(share(policy, region, down, site)) })
    and every site: Text {
      serves(policy, region, down, site) == (share(policy, region, down, site).top > 0)
    }
}

// Returns each site's effective share of the traffic of any region on this path, while the sites in
// `down` are down.
pub fn Policy.shares(self, path: [Step], down: Set<Text>) -> Shares {
  claim every region: Text {
    if is_path(self, region, path) { are_shares(result, self, region, down) }
  }

  match self {
    :site(site) => if down.has(site) { Shares.no_answer() } else { Shares.all_to(site) }
    :split(branches) => split_shares(branches, path, down)
    :failover(branches) => failover_shares(branches, path, down)
    :by_region(rules) => {
      at = rules.taken(path) else return Shares.no_answer()
      rules.list[at].policy.shares(path_below(path, at), down)
    }
  }
}

fn split_shares(branches: Branches, path: [Step], down: Set<Text>) -> Shares {
  claim every region: Text {
    if is_path(:split(branches), region, path) {
      are_shares(result, :split(branches), region, down)
    }
  }

  positions = branches.index.serving(path)
  var streams = List<Stream>()
  for done, at in positions {
    invariant streams.size == done
    invariant every region: Text {
      if is_path(:split(branches), region, path) {
        are_streams(streams, branches.list, positions, region, down)
      }
    }

    branch = branches.list[at]
    found = branch.policy.shares(path_below(path, at), down)
    streams.push(Stream { size: branch.millionths, shares: found })
  }

  blended = shares.blend(streams)
  proof skipped_branches_have_nothing(branches, path, positions)
  prove every region: Text {
    if is_path(:split(branches), region, path) {
      are_shares(blended, :split(branches), region, down)
    }
  } by {
    if is_path(:split(branches), region, path) {
      blend_gives_split_shares(blended, streams, branches, positions, region, down)
    }
  }

  blended
}

fn failover_shares(branches: Branches, path: [Step], down: Set<Text>) -> Shares {
  claim every region: Text {
    if is_path(:failover(branches), region, path) {
      are_shares(result, :failover(branches), region, down)
    }
  }

  positions = branches.index.serving(path)
  proof skipped_branches_have_nothing(branches, path, positions)
  for done, at in positions {
    invariant every region: Text {
      every earlier, branch in branches.list {
        if is_path(:failover(branches), region, path) and positions[..done].has(earlier) {
          not answers(branch.policy, region, down)
        }
      }
    }

    answer = branches.list[at].policy.shares(path_below(path, at), down)
    if answer.is_empty() { continue }
    prove every region: Text {
      if is_path(:failover(branches), region, path) {
        are_shares(answer, :failover(branches), region, down)
      }
    } by {
      if is_path(:failover(branches), region, path) {
        first_answer_gives_failover_shares(answer, branches, at, region, down)
      }
    }

    return answer
  }

  prove every region: Text {
    every site: Text {
      if serves(:failover(branches), region, down, site) {
        answers(:failover(branches), region, down)
      }
    }
  } by {
    served_region_has_answer(:failover(branches), region, down, site)
  }

  Shares.no_answer()
}

// Adds each site that the regions on this path could reach, however many others have to be down
// first.
pub fn Policy.add_reachable_sites(self, path: [Step], edit found: Set<Text>) {
  claim every region: Text {
    every site: Text {
      if is_path(self, region, path) {
        found.has(site) == ((old found).has(site) or can_reach(self, region, site))
      }
    }
  }

  match self {
    :site(site) => found.add(site)
    :split(branches) | :failover(branches) => {
      positions = branches.index.serving(path)
      proof skipped_branches_have_nothing(branches, path, positions)
      for done, at in positions {
        invariant every region: Text {
          every site: Text {
            if is_path(self, region, path) {
              found.has(site)
                == ((old found).has(site) or any earlier, branch in branches.list {
                  positions[..done].has(earlier)
                    and not @drains(branch)
                    and can_reach(branch.policy, region, site)
                })
            }
          }
        }

        branch = branches.list[at]
        if not @drains(branch) {
          branch.policy.add_reachable_sites(path_below(path, at), edit found)
        }
      }
    }
    :by_region(rules) => {
      at = rules.taken(path) else return
      rules.list[at].policy.add_reachable_sites(path_below(path, at), edit found)
    }
  }
}

// No outage brings a branch of 0% into use.
fn Policy.drains(self, branch: Branch) -> Bool { self is :split(_) and branch.millionths == 0 }
