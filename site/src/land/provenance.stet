// Traces one plot back to the corrections that made it what it is.
import ./bowl { Bowl, Correction, sea_level }
import ./country { Country }
import ./grid { Plot }
import ./landmark { Place, made_at }
import ./last_few { is_last_few, most_words_listed }

// `swapped` counts the pairs that have gone round the whirlpool, if the plot is in it. `latest`
// has the last few corrections of the plot's history, newest first. If they're a named place's own
// words instead, `place_name` says whose.
pub data Provenance {
  height: Int,
  served: Int,
  stranded: Int,
  quarried: Int,
  swapped: Int,
  latest: List<Correction>,
  place_name: Text? = none,
}

// Whether its counts are those of the bowl's record, and add up to the plot's height.
spec fn Provenance.adds_up(self, plot: Plot, soup: Bowl) -> Bool {
  @served == soup.served[plot].size
    and @stranded == soup.corrections.count(one => one.stranded_at == plot)
    and @quarried == soup.corrections.count(one => one.quarried_at == plot)
    and @height == soup.piles[plot].size - sea_level
    and @height == @served + @stranded - @quarried - sea_level
}

// Every correction that has moved a letter to or from a plot, oldest first. If none has, a plot in
// the whirlpool has the swaps. They're so many that they'd crowd out the others.
spec fn history(plot: Plot, land: Country) -> [Correction] {
  own = land.bowl.corrections.filter(one => one.stranded_at == plot or one.quarried_at == plot)
  if own.size > 0 or not is_in_whirlpool(plot, land) { return own }
  land.bowl.corrections.filter(one => one.fix.mend is :swap(_))
}

fn is_in_whirlpool(plot: Plot, land: Country) -> Bool {
  not land.bowl.is_dry(plot)
    and (grid.center(plot) - land.whirlpool).length() < land.whirlpool_radius()
}

pub fn Provenance.of(plot: Plot, land: Country) -> Provenance {
  claim result.adds_up(plot, land.bowl)
  claim result.swapped
    == if is_in_whirlpool(plot, land) {
      land.bowl.corrections.count(one => one.fix.mend is :swap(_))
    } else {
      0
    }

  // It lists the very last words that touched the plot, newest first.
  claim is_last_few(result.latest, history(plot, land))

  // The page takes an empty list to mean that no mistake has touched the plot.
  claim if result.latest.is_empty() {
    result.stranded == 0 and result.quarried == 0 and result.swapped == 0
  }

  // A hill or a bay lists only words that shaped it.
  claim if result.stranded + result.quarried > 0 {
    every one in result.latest { one.stranded_at == plot or one.quarried_at == plot }
  }

  record = land.bowl.corrections
  is_stirred = is_in_whirlpool(plot, land)
  var found = record.filter(one => one.stranded_at == plot or one.quarried_at == plot)
  if found.is_empty() and is_stirred { found = record.filter(one => one.fix.mend is :swap(_)) }

  Provenance {
    height: land.bowl.height(plot),
    served: land.bowl.served[plot].size,
    stranded: found.count(one => one.stranded_at == plot),
    quarried: found.count(one => one.quarried_at == plot),
    swapped: if is_stirred { land.chronicle.swaps } else { 0 },
    latest: found[max(found.size - most_words_listed, 0)..].reversed(),
  }
}

// The heart of a named place. Its counts are the plot's, but it lists only the place's own words.
// This is none if the country has no such words, as for a place from another diner's map.
pub fn Provenance.of_place(place: Place, land: Country) -> Provenance? {
  claim (result is not none) == land.chronicle.accounts_for(place)
  claim if result is some(found) {
    found.latest.size > 0 and every correction in found.latest {
      place.kind.is_made_by(correction, place.heart) and land.bowl.corrections.has(correction)
    }
  }

  claim if result is some(found) {
    is_last_few(found.latest, made_at(place.heart, land.chronicle.landmarks[place.id].marks))
      and found.adds_up(place.heart, land.bowl)
  }

  // Its words are headed by the name that the map has for it now, however long ago it was chosen.
  claim if result is some(found) {
    found.place_name is some(name) and every charted in land.chronicle.places(land.bowl) {
      if charted.id == place.id { charted.name == name }
    }
  }

  if not land.chronicle.accounts_for(place) { return none }
  known = land.chronicle.landmarks[place.id]
  latest = known.latest_at(place.heart)
  Provenance { ..Provenance.of(place.heart, land), latest, place_name: known.name(land.bowl) }
}
