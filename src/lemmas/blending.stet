// Why scaling each stream to a common total gives the weighted mean of their shares.
part of shares

// What `blend` multiplies the stream's parts by.
spec fn Stream.scale(self, common: Int) -> Int {
  if @flow() > 0 { common / @shares.whole() * @size } else { 0 }
}

spec fn Stream.amount(self, site: Str, common: Int) -> Int { @shares.part(site) * @scale(common) }

// Once they're scaled, the stream's parts add up to `common` for each unit of its size.
spec fn Stream.fills(self, common: Int) -> Bool {
  @shares.whole() * @scale(common) == common * @flow()
}

proof fn scaled_parts_make_mean(streams: [Stream], site: Str, common: Int) {
  require common > 0, every stream in streams { stream.fills(common) }
  claim Ratio.of(
    streams.sum(stream => stream.amount(site, common)),
    common * streams.sum(stream => stream.flow()),
  ).equals(mean(streams.map(stream => stream.term(site))))

  ratio.mean_over_common_denominator(
    streams.map(stream => stream.term(site)),
    streams.map(stream => stream.amount(site, common)),
    common,
  )
}
