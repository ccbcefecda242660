// Where a missing letter is quarried, and the marks that quarrying leaves.
import shading { Vec2, vec2 }
import ../spelling/alphabet { Letter }
import ./bowl { Bowl, Correction }
import ./grid { Plot, distance_squared }

// The sea is plainly darker where this many letters have gone, and half as many can notch a coast.
pub const least_deep = 12

pub fn is_deep(soup: Bowl, plot: Plot) -> Bool { soup.rise(plot) <= -least_deep }

// Whether the sea has been let in here, with land close by on both sides.
pub fn is_inlet(soup: Bowl, plot: Plot) -> Bool {
  if soup.is_dry(plot) or soup.rise(plot) > -least_deep / 2 { return false }
  has_land_on_both_sides(soup, plot)
}

// It looks two plots to the east and west, and then to the north and south.
pub fn has_land_on_both_sides(soup: Bowl, plot: Plot) -> Bool {
  [vec2(1, 0), vec2(0, 1)].any(
    step => is_land_ahead(soup, plot, step) and is_land_ahead(soup, plot, -step)
  )
}

fn is_land_ahead(soup: Bowl, plot: Plot, step: Vec2) -> Bool {
  [step, step * 2].any(offset => soup.is_dry(grid.plot_at(grid.center(plot) + offset)))
}

// A shore is either side of the waterline, so a bay gets deeper as well as longer.
pub fn is_shore(soup: Bowl, plot: Plot) -> Bool {
  claim result == any other: Plot {
    distance_squared(plot, other) == 1 and soup.is_dry(other) != soup.is_dry(plot)
  }

  grid.neighbors(plot).any(neighbor => soup.is_dry(neighbor) != soup.is_dry(plot))
}

pub spec fn is_on_a_shore(letter: Letter, soup: Bowl) -> Bool {
  any plot: Plot { is_shore(soup, plot) and soup.piles[plot].has(letter) }
}

// Whether `found` is a shore that has the letter, and no other such shore is nearer to `from`.
spec fn is_nearest_with(found: Plot, letter: Letter, from: Plot, soup: Bowl) -> Bool {
  is_shore(soup, found) and soup.piles[found].has(letter) and every plot: Plot {
    if is_shore(soup, plot) and soup.piles[plot].has(letter) {
      distance_squared(from, found) <= distance_squared(from, plot)
    }
  }
}

// Whether a correction takes any letter that it lacks from the shore that's nearest to `place`.
pub spec fn digs_nearest(correction: Correction, place: Vec2, soup: Bowl) -> Bool {
  letter = correction.fix.missing() else return true
  correction.quarried_at is some(quarry)
    and is_nearest_with(quarry, letter, grid.plot_at(place), soup)
}

// The nearest shore that has the letter, or none if no shore has it.
pub fn nearest_with(letter: Letter, from: Plot, soup: Bowl) -> Plot? {
  claim (result is not none) == is_on_a_shore(letter, soup)
  claim if result is some(found) { is_nearest_with(found, letter, from, soup) }

  var nearest: Plot? = none
  for plot in 0..grid.plot_count {
    invariant every seen in 0..plot {
      if is_shore(soup, seen) and soup.piles[seen].has(letter) {
        nearest is some(best) and distance_squared(from, best) <= distance_squared(from, seen)
      }
    }

    if nearest is some(best) and distance_squared(from, best) <= distance_squared(from, plot) {
      continue
    }

    if is_shore(soup, plot) and soup.piles[plot].has(letter) { nearest = plot }
  }

  nearest
}
