// Why the shares of a split or a failover follow from those of its branches.
part of policy

// There's a stream for each of these branches, with its percentage and its shares.
spec fn are_streams(
  streams: [Stream],
  branches: [Branch],
  positions: [Size],
  region: Str,
  down: Set<Text>,
) -> Bool {
  every i, stream in streams {
    i < positions.size
      and positions[i] < branches.size
      and stream.size == branches[positions[i]].millionths
      and are_shares(stream.shares, branches[positions[i]].policy, region, down)
  }
}

proof fn blend_gives_split_shares(
  blended: Shares,
  streams: [Stream],
  branches: Branches,
  positions: [Size],
  region: Str,
  down: Set<Text>,
) {
  require is_increasing(positions), streams.size == positions.size
  require are_streams(streams, branches.list, positions, region, down)
  require every at, branch in branches.list {
    positions.has(at) or has_nothing_for(branch.policy, region)
  }

  require blended.is_empty()
    == not any stream in streams { stream.size > 0 and not stream.shares.is_empty() }

  require every site: Text {
    blended.has(site) == any stream in streams { stream.size > 0 and stream.shares.has(site) }
  }

  require every site: Text {
    blended.share(site).equals(mean(streams.map(stream => stream.term(site))))
  }

  claim are_shares(blended, :split(branches), region, down)

  prove every site: Text {
    blended.has(site) == serves(:split(branches), region, down, site)
  }

  prove every site: Text {
    blended.share(site).equals(share(:split(branches), region, down, site))
  } by {
    found = streams.map(stream => stream.term(site))
    wanted = branches.list.map(branch => branch_term(branch, region, down, site))
    ratio.picked_terms_have_same_mean(found, positions.map(at => Int(at)), wanted)
    ratio.equality_is_transitive(blended.share(site), mean(found), mean(wanted))
  }
}

proof fn first_answer_gives_failover_shares(
  answer: Shares,
  branches: Branches,
  at: Int,
  region: Str,
  down: Set<Text>,
) {
  require 0 <= at < branches.list.size, not answer.is_empty()
  require are_shares(answer, branches.list[at].policy, region, down)
  require every earlier in 0..at { not answers(branches.list[earlier].policy, region, down) }
  claim are_shares(answer, :failover(branches), region, down)

  prove every site: Text {
    serves(:failover(branches), region, down, site)
      == serves(branches.list[at].policy, region, down, site)
  } by {
    prove every branch in branches.list {
      if serves(branch.policy, region, down, site) { answers(branch.policy, region, down) }
    } by {
      served_region_has_answer(branch.policy, region, down, site)
    }
  }
}
