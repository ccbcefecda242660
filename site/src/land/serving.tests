test "a bowl is served with flat land, and open water for the whirlpool and the guest" {
  var rng = random.new(each(0..12))
  layout = Layout.new(edit rng)
  served = layout.serve(edit rng)
  land = served.piles.filter(pile => pile.size > sea_level)
  expect 1000 < land.size < 1200
  expect land.all(pile => pile.size == sea_level + 3)
  expect land.count(pile => pile.all(letter => letter == 'e')) > 100

  expect not served.is_dry(grid.plot_at(layout.whirlpool))
  expect served.height(grid.plot_at(guest_shoal)) == 0
}
