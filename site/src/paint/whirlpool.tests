import ../land/grid
import ../land/provenance { Provenance }
import ../meal { Meal }
import ./sea { cream, tomato }

test "a spot lists its own words if it has any, and else swaps just where the soup is stirred" {
  set_time_limit(480s)
  var dinner = Meal.new(each(143, 77))
  for seconds in [30.0, 270.0, 3300.0] {
    dinner.advance(seconds)
    (land, vortex) = (dinner.country, Whirlpool.of(dinner.country))
    for plot in 0..grid.plot_count {
      if (grid.center(plot) - vortex.at).length() > 14 { continue }
      found = Provenance.of(plot, land)
      if found.stranded + found.quarried > 0 {
        expect found.latest.all(one => one.stranded_at == plot or one.quarried_at == plot)
      } else if land.bowl.is_dry(plot) or (grid.center(plot) - vortex.at).length() > vortex.radius {
        expect found.latest == []
      } else if vortex.stir(tomato, cream, grid.center(plot), 0) != tomato {
        expect found.latest.size > 0 and found.swapped == land.chronicle.swaps
      }
    }
  }
}
