// How one region's traffic is divided among sites. The arithmetic is exact, so that a tiny share
// never rounds to nothing, and equal shares are equal however they were arrived at.
import big { Nat }
import ./fraction { Fraction, divide, least_common_multiple, nat }

// Each site's share is its part divided by the sum of all the parts. A site that gets no traffic
// isn't listed, so a region that gets no answer has no parts.
pub data Shares { parts: Map<Text, Nat> }

pub fn Shares.no_answer() -> Shares { Shares { parts: Map() } }

pub fn Shares.all_to(site: Str) -> Shares {
  var parts = Map<Text, Nat>()
  parts[site] = nat(1)
  Shares { parts }
}

pub fn Shares.has(self, site: Str) -> Bool { @parts.has(site) }

pub fn Shares.is_empty(self) -> Bool { @parts.is_empty() }

pub fn Shares.total(self) -> Nat {
  var total = Nat.zero()
  for _, part in @parts { total = total.add(part) }
  total
}

// The caller passes `total()`, so that it isn't added up again for every site.
pub fn Shares.fraction(self, site: Str, total: Nat) -> Fraction {
  part = @parts.get(site) else return Fraction.zero()
  Fraction { numerator: part, denominator: total }
}

pub fn Shares.largest_part(self) -> Nat {
  claim every _, part in @parts { part.value() <= result.value() }

  var largest = Nat.zero()
  for _, part in @parts {
    if part.compare(largest) > 0 { largest = part }
  }

  largest
}

// Some of a region's traffic, and where it goes. `size` is relative to the other streams.
pub data Stream { size: Size, shares: Shares }

fn Stream.flows(self) -> Bool { @size > 0 and not @shares.is_empty() }

// Adds up streams. One that has no answer is left out, so the others take its traffic in
// proportion to their sizes.
pub fn blend(streams: [Stream]) -> Shares {
  claim result.is_empty() == not any stream in streams { stream.flows() }
  claim every site: Text {
    result.has(site) == any stream in streams { stream.size > 0 and stream.shares.has(site) }
  }

  var common_total = nat(1)
  for stream in streams {
    if not stream.flows() { continue }
    common_total = least_common_multiple(common_total, stream.shares.total())
  }

  var parts = Map<Text, Nat>()
  for stream in streams {
    if not stream.flows() { continue }
    scale = divide(common_total, stream.shares.total()).mul(nat(stream.size))
    for site, part in stream.shares.parts {
      edit sum = parts.get_or_insert(site, Nat.zero())
      sum = sum.add(part.mul(scale))
    }
  }

  Shares { parts }
}

// Returns the least portion of a region's traffic that has to go somewhere else to turn one set of
// shares into the other. Gaining or losing an answer moves all of it.
pub fn moved(before: Shares, after: Shares) -> Fraction {
  if before.is_empty() and after.is_empty() { return Fraction.zero() }
  if before.is_empty() or after.is_empty() { return Fraction.all() }

  total_before = before.total()
  total_after = after.total()
  var lost = Nat.zero()
  for site, part in before.parts {
    had = part.mul(total_after)
    kept = if after.parts.get(site) is some(now) { now.mul(total_before) } else { Nat.zero() }
    if had.checked_sub(kept) is some(loss) { lost = lost.add(loss) }
  }

  Fraction { numerator: lost, denominator: total_before.mul(total_after) }
}
