// The bottom of the bowl is divided into square plots. A place is measured in plots from the middle
// of the bowl, with y running down.
import shading { Vec2, vec2 }

pub const side = 100
pub const plot_count = side * side
pub const radius: F32 = 50

pub type Plot = Int where 0 <= it < plot_count

pub fn center(plot: Plot) -> Vec2 { vec2(F32(plot % side), F32(plot / side)) + (0.5 - radius) }

// Beyond the grid's edge, this is the nearest plot inside it.
pub fn plot_at(place: Vec2) -> Plot {
  (place.y + radius).to_int_clamped(0, side - 1) * side
    + (place.x + radius).to_int_clamped(0, side - 1)
}

// The grid is square and the bowl is round, so the corners go unused.
pub fn is_in_bowl(plot: Plot) -> Bool { center(plot).length() < radius - 1 }

pub fn distance_squared(from: Plot, to: Plot) -> Int {
  (across, down) = (from % side - to % side, from / side - to / side)
  across * across + down * down
}

// At the grid's edge, a plot stands in for the neighbor that it lacks.
pub fn neighbors(plot: Plot) -> [Plot; 4] {
  claim every other: Plot {
    (other != plot and result.has(other)) == (distance_squared(plot, other) == 1)
  }

  [
    if plot % side > 0 { plot - 1 } else { plot },
    if plot % side < side - 1 { plot + 1 } else { plot },
    if plot >= side { plot - side } else { plot },
    if plot < plot_count - side { plot + side } else { plot },
  ]
}

test "a plot's center is in that plot" (plot: Plot) { expect plot_at(center(plot)) == plot }

expect neighbors(205) == [204, 206, 105, 305] and neighbors(99) == [98, 99, 99, 199]
expect distance_squared(205, 608) == 25 and distance_squared(99, 100) == 99 * 99 + 1
