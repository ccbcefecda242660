import ../helpers/bank { bank_of_es, dig }
import ../spelling/alphabet { word_of }

// Each of these plots has lost `depth` letters.
fn dug_bank(plots: [Plot], depth: Int) -> Bowl {
  var soup = bank_of_es()
  for plot in plots {
    for _ in 0..depth { _ = dig(edit soup, plot) }
  }

  soup
}

test "a notch in a coast is an inlet, until the land beside it is worn away" {
  expect is_inlet(dug_bank([650], 6), 650)
  expect not is_inlet(dug_bank([650], 5), 650)
  expect not is_inlet(dug_bank([650, 651, 652], 6), 650)
}

// Every way for the two plots on either side of one to be wet or dry, across and then down.
test "land is on both sides just when it's within two plots each way" {
  step = each(1, grid.side)
  dry = [-2, -1, 1, 2].filter(_ => each(false, true))
  land = (dry + [-3, 3]).map(steps => 5050 + steps * step)
  piles = List.filled_by(
    grid.plot_count,
    plot => word_of("e".repeat(if land.has(plot) { 25 } else { 0 })),
  )
  soup = Bowl.serve(piles) else panic("there are enough")
  expect has_land_on_both_sides(soup, 5050)
    == (dry.any(steps => steps < 0) and dry.any(steps => steps > 0))
}
