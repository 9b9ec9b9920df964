// Why adding up only the losses also accounts for every gain.
part of shares

proof fn losses_cover_each_change(before: Shares, after: Shares, site: Str) {
  claim before.part(site) * after.whole() - after.part(site) * before.whole()
    <= losses(before, after)
  claim after.part(site) * before.whole() - before.part(site) * after.whole()
    <= losses(before, after)

  entries = before.parts.entry_list()
  only_entry_has_part(before, site)
  scaling_keeps_order(0, after.part(site), before.whole())
  sum_scaled(
    entries,
    after.whole(),
    entry => entry.value.value(),
    entry => entry.value.value() * after.whole(),
  )
  sum_scaled(
    entries,
    before.whole(),
    entry => after.part(entry.key),
    entry => after.part(entry.key) * before.whole(),
  )
  prove entries.sum(entry => loss(entry, before, after))
    == before.whole() * after.whole() - before.whole() * entries.sum(entry => after.part(entry.key))
  if before.parts.position(site) is some(at) {
    parts_fit_whole(after, entries.map(entry => entry.key))
    scaling_keeps_order(entries.sum(entry => after.part(entry.key)), after.whole(), before.whole())
    sum_without(entries, at, entry => loss(entry, before, after))
    sum_without(entries, at, entry => max(loss(entry, before, after), 0))
    sum_le(
      entries.without(at),
      entry => loss(entry, before, after),
      entry => max(loss(entry, before, after), 0),
    )
  } else {
    parts_fit_whole(after, entries.map(entry => entry.key) + [site])
    scaling_keeps_order(
      entries.sum(entry => after.part(entry.key)) + after.part(site),
      after.whole(),
      before.whole(),
    )
    sum_le(
      entries,
      entry => loss(entry, before, after),
      entry => max(loss(entry, before, after), 0),
    )
  }
}

pub proof fn parts_fit_whole(given: Shares, sites: [Text]) {
  require every i in 0..sites.size {
    every j in 0..i { sites[j] != sites[i] }
  }

  claim sites.sum(site => given.part(site))
    == given.parts.entry_list()
      .sum(entry => if sites.has(entry.key) { entry.value.value() } else { 0 })
  claim sites.sum(site => given.part(site)) <= given.whole()
  decreases sites.size

  if sites.size > 0 {
    parts_fit_whole(given, sites[..sites.size - 1])
    only_entry_has_part(given, sites[sites.size - 1])
  }
}

proof fn only_entry_has_part(given: Shares, site: Str) {
  claim given.part(site) == given.parts.entry_list()
    .sum(entry => if entry.key == site { entry.value.value() } else { 0 })
}
