// Traces one plot back to the corrections that made it what it is.
import ./bowl { Correction }
import ./country { Country }
import ./grid { Plot }
import ./landmark { Place }

pub const most_listed = 6
const whirlpool_reach: F32 = 4

// `swapped` counts the pairs that have gone round the whirlpool, if the plot is in it. `latest`
// has the last few corrections that touched the plot, newest first.
pub data Provenance {
  height: Int,
  served: Int,
  stranded: Int,
  quarried: Int,
  swapped: Int,
  latest: List<Correction>,
}

pub fn Provenance.of(plot: Plot, land: Country) -> Provenance {
  is_in_whirlpool = (grid.center(plot) - land.whirlpool).length() < whirlpool_reach
  found = land.bowl.corrections.filter(
    one => one.stranded_at == plot
      or one.quarried_at == plot
      or (is_in_whirlpool and one.fix.mend is :swap(_))
  )

  Provenance {
    height: land.bowl.height(plot),
    served: land.bowl.served[plot].size,
    stranded: found.count(one => one.stranded_at == plot),
    quarried: found.count(one => one.quarried_at == plot),
    swapped: found.count(one => one.fix.mend is :swap(_)),
    latest: found[max(found.size - most_listed, 0)..].reversed(),
  }
}

// The heart of a named place. Its counts are the plot's, but it lists only the place's own words.
pub fn Provenance.of_place(place: Place, land: Country) -> Provenance {
  require land.chronicle.accounts_for(place)
  claim result.latest.size > 0
  claim every correction in result.latest { place.kind.is_made_by(correction, place.heart) }

  latest = land.chronicle.landmarks[place.id].latest_at(place.heart)
  Provenance { ..Provenance.of(place.heart, land), latest }
}
