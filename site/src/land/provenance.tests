import random
import shading { vec2 }
import ../spelling/alphabet { word_of }

test "swaps are listed in the whirlpool, newest first, and nowhere else" {
  var land = Country.new(random.new(1))
  for second in 1..=8 {
    _ = land.proofread(word_of("freind"), vec2(30, 0), :diner, second)
  }

  inside = Provenance.of(grid.plot_at(land.whirlpool + vec2(3, 0)), land)
  expect (inside.swapped, inside.stranded, inside.quarried) == (8, 0, 0)
  expect inside.latest.map(correction => correction.second) == [8, 7, 6, 5, 4, 3]

  outside = Provenance.of(grid.plot_at(land.whirlpool + vec2(5, 0)), land)
  expect outside.swapped == 0 and outside.latest == []
}

test "a touch on the arms of a maelstrom lists its swaps" {
  var land = Country.new(random.new(1))
  for _ in 0..1000 {
    _ = land.proofread(word_of("freind"), vec2(30, 0), :diner, 0)
  }

  arm = Provenance.of(grid.plot_at(land.whirlpool + vec2(6, 0)), land)
  expect (arm.swapped, arm.latest.size) == (1000, 6)
}
