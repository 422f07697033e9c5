test "campaigns come out sorted and without repeats, whatever came before" (
  rounds: List<List<u8>>,
) {
  var ranking = Ranking.new(256)
  for round in rounds {
    campaigns = round.map(campaign => Campaign(campaign))
    var expected = campaigns.sorted()
    expected.dedup()
    expect ranking.sorted(campaigns) == expected
  }
}
