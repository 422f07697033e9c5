test "a pile keeps just the chosen lanes, in order" {
  mask = each(0..256)
  lanes: Lanes = [10, 11, 12, 13, 14, 15, 16, 17]
  var pile = Pile.new()
  pile.reset(2 * lane_count)
  pile.push_first(lanes, 3)
  pile.push_chosen(lanes, u8(mask))
  chosen = lanes.filter(number => ((mask >> (number - 10)) & 1) == 1)
  expect pile.items() == lanes[..3].list() + chosen
}
