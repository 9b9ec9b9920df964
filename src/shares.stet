// How one region's traffic is divided among sites. The arithmetic is exact, so that a tiny share
// never rounds to nothing, and equal shares are equal however they were arrived at.
part lemmas/blending, lemmas/moving

import big { Nat }
import ./fraction { Count, Fraction, divide_exactly, least_common_multiple, nat }
import ./ratio { Ratio, Term, mean }

// Each site's share is its part divided by the sum of all the parts. A site that gets no traffic
// isn't listed, so a region that gets no answer has no parts.
pub type Shares { pub readonly parts: Map<Text, Nat> }
  claim every _, part in @parts { part.value() > 0 }

pub spec fn Shares.share(self, site: Str) -> Ratio { Ratio.of(@part(site), @whole()) }

pub spec fn Shares.part(self, site: Str) -> Int {
  if @parts.get(site) is some(part) { part.value() } else { 0 }
}

pub spec fn Shares.whole(self) -> Int {
  claim result >= 0, (result > 0) == not @parts.is_empty()

  @parts.entry_list().sum(entry => entry.value.value())
}

pub fn Shares.no_answer() -> Shares { Shares { parts: Map() } }

pub fn Shares.all_to(site: Str) -> Shares {
  var all = Shares.no_answer()
  all.add(site, nat(1))
  all
}

pub fn Shares.add(edit self, site: Str, take part: Nat) {
  proved require part.value() > 0
  claim every name: Text { @has(name) == ((old self).has(name) or name == site) }
  claim every name: Text {
    @part(name) == (old self).part(name) + if name == site { part.value() } else { 0 }
  }

  claim @whole() == (old self).whole() + part.value()

  if edit @parts.get(site) is some(sum) { sum = sum.add(part) } else { @parts[site] = part }
}

pub fn Shares.has(self, site: Str) -> Bool { @parts.has(site) }

pub fn Shares.is_empty(self) -> Bool { @parts.is_empty() }

pub fn Shares.total(self) -> Nat {
  claim result.value() == @whole()

  var total = Nat.zero()
  for _, part in @parts { total = total.add(part) }
  total
}

// The caller passes `total()`, so that it isn't added up again for every site.
pub fn Shares.fraction(self, site: Str, total: Nat) -> Fraction {
  proved require total.value() == @whole()
  claim result.value().equals(@share(site))

  part = @parts.get(site) else return Fraction.zero()
  Fraction { numerator: part, denominator: total }
}

pub fn Shares.largest_part(self) -> Nat {
  claim every _, part in @parts { part.value() <= result.value() }

  var largest = Nat.zero()
  for _, part in @parts {
    if part.compare(largest) > 0 { largest = part }
  }

  largest
}

// Some traffic, and where it goes. `size` is relative to the other streams.
pub data Stream { size: Count, shares: Shares }

fn Stream.flows(self) -> Bool { @size > 0 and not @shares.is_empty() }

// A stream that has no answer counts for nothing.
pub spec fn Stream.flow(self) -> Int {
  if @shares.is_empty() { 0 } else { @size }
}

pub spec fn Stream.term(self, site: Str) -> Term {
  Term { weight: @flow(), value: if @flow() > 0 { @shares.share(site) } else { Ratio.zero() } }
}

// Adds up streams. One that has no answer is left out, so the others take its traffic in
// proportion to their sizes.
pub fn blend(streams: [Stream]) -> Shares {
  claim result.is_empty() == not any stream in streams { stream.flows() }
  claim every site: Text {
    result.has(site) == any stream in streams { stream.size > 0 and stream.shares.has(site) }
  }

  claim every site: Text {
    result.share(site).equals(mean(streams.map(stream => stream.term(site))))
  }

  var common_total = nat(1)
  for stream in streams {
    invariant common_total.value() > 0

    if not stream.flows() { continue }
    common_total = least_common_multiple(common_total, stream.shares.total())
  }

  spec common = common_total.value()
  var blended = Shares.no_answer()
  for at, stream in streams {
    invariant blended.is_empty() == not any done in 0..at { streams[done].flows() }

    // Each unit of a stream's size adds `common` to the whole, divided as that stream divides it.
    invariant every done in 0..at { streams[done].fills(common) }
    invariant blended.whole() == common * streams[..at].sum(done => done.flow())
    invariant every site: Text {
      blended.part(site) == streams[..at].sum(done => done.amount(site, common))
    }

    if not stream.flows() { continue }
    scale = divide_exactly(common_total, stream.shares.total()).mul(nat(stream.size))
    prove scale.value() == stream.scale(common)
    prove stream.fills(common)
    blended.add_scaled(stream.shares, scale)
  }

  prove every site: Text {
    blended.share(site).equals(mean(streams.map(stream => stream.term(site))))
  } by {
    scaled_parts_make_mean(streams, site, common)
  }

  blended
}

fn Shares.add_scaled(edit self, other: Shares, scale: Nat) {
  proved require scale.value() > 0
  claim every site: Text { @has(site) == ((old self).has(site) or other.has(site)) }
  claim every site: Text {
    @part(site) == (old self).part(site) + other.part(site) * scale.value()
  }

  claim @whole() == (old self).whole() + other.whole() * scale.value()

  for site, part in other.parts { @add(site, part.mul(scale)) }
}

// Returns the least portion of a region's traffic that has to go somewhere else to turn one set of
// shares into the other. Gaining or losing an answer moves all of it.
pub fn moved(before: Shares, after: Shares) -> Fraction {
  claim if not before.is_empty() and not after.is_empty() {
    result.value() == Ratio.of(losses(before, after), before.whole() * after.whole())
  }

  // No difference is hidden or understated, whether a site loses or gains.
  claim result.is_zero() == every site: Text { before.share(site).equals(after.share(site)) }
  claim every site: Text {
    before.share(site).distance_to(after.share(site)).is_at_most(result.value())
  }

  prove every site: Text {
    0 <= before.part(site) <= before.whole() and 0 <= after.part(site) <= after.whole()
  }

  prove if not before.is_empty() { before.share(before.parts.keys()[0]).top > 0 }
  prove if not after.is_empty() { after.share(after.parts.keys()[0]).top > 0 }
  if before.is_empty() and after.is_empty() { return Fraction.zero() }
  if before.is_empty() or after.is_empty() { return Fraction.whole(1) }

  total_before = before.total()
  total_after = after.total()
  var lost = Nat.zero()
  for site, part in before.parts {
    had = part.mul(total_after)
    kept = if after.parts.get(site) is some(now) { now.mul(total_before) } else { Nat.zero() }
    if had.checked_sub(kept) is some(loss) { lost = lost.add(loss) }
  }

  prove lost.value() == losses(before, after)
  prove every site: Text {
    before.share(site).distance_to(after.share(site)).top <= lost.value()
  } by {
    losses_cover_each_change(before, after, site)
  }

  prove every site: Text {
    before.share(site)
      .distance_to(after.share(site))
      .is_at_most(Ratio.of(lost.value(), before.whole() * after.whole()))
  } by {
    scaling_keeps_order(
      before.share(site).distance_to(after.share(site)).top,
      lost.value(),
      before.whole() * after.whole(),
    )
  }

  prove if every site: Text { before.share(site).equals(after.share(site)) } {
    lost.value() == 0
  } by {
    prove every entry in before.parts.entry_list() { loss(entry, before, after) == 0 } by {
      prove before.share(entry.key).equals(after.share(entry.key))
    }
  }

  Fraction { numerator: lost, denominator: total_before.mul(total_after) }
}

// What one of the sites in `before` loses, over the product of the two wholes. A gain is negative.
spec fn loss(entry: MapEntry<Text, Nat>, before: Shares, after: Shares) -> Int {
  entry.value.value() * after.whole() - after.part(entry.key) * before.whole()
}

spec fn losses(before: Shares, after: Shares) -> Int {
  before.parts.entry_list().sum(entry => max(loss(entry, before, after), 0))
}
