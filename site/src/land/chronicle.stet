// A running summary of the corrections, so that the map needn't read them all for each frame.
import shading { Vec2 }
import ../spelling/alphabet { capitalized, text_of }
import ../spelling/mend { one_if }
import ./bowl { Bowl, Correction }
import ./grid { Plot }
import ./landmark { Kind, Landmark, Place, offer_word }

// A correction that's within this many plots of a landmark of its kind adds to that one.
const landmark_reach: F32 = 13

// Parsley sprouts on a slope that has been left alone for this long, and then takes a while to
// cover it. It can't live above the tree line.
const seconds_to_sprout = 100
const seconds_to_grow = 600
const tree_line = 8

// `disturbed_at` has the second in which each plot last changed. `noted` has all that it sums up,
// which only proofs need.
pub type Chronicle {
  pub readonly noted: ProofOnly<List<Correction>> = proof_only([]),
  pub readonly landmarks: List<Landmark> = [],
  pub readonly stranded: Int = 0,
  pub readonly quarried: Int = 0,
  pub readonly swaps: Int = 0,
  disturbed_at: List<Int>,
}
  claim @stranded == @noted.count(correction => correction.stranded_at is not none)
  claim @quarried == @noted.count(correction => correction.quarried_at is not none)
  claim @swaps == @noted.count(correction => correction.fix.mend is :swap(_))
  // A correction is credited to just one landmark of each kind that counts it, and to no other.
  claim every kind: Kind {
    every correction: Correction {
      times_credited(correction, kind, @landmarks)
        == if kind.counts(correction) { @noted.count(other => other == correction) } else { 0 }
    }
  }
  // So the counts of all the bays of Es, for example, add up to the Es that were dug.
  claim every kind: Kind {
    total_of(kind, @landmarks) == @noted.count(correction => kind.counts(correction))
  }
  // No landmark is credited with a correction that was never made.
  claim every known in @landmarks {
    every mark in known.marks { @noted.has(mark.correction) }
  }

// Each landmark that could be on the map still could be, with a name that starts as it did.
pub spec fn keeps_words(before: [Landmark], after: [Landmark]) -> Bool {
  before.size <= after.size and every id, known in before {
    later = after[id]
    if known.has_earned_a_name() {
      later.has_earned_a_name()
        and later.kind == known.kind
        and (known.kind == :guest_heap or later.word == known.word)
    }
  }
}

spec fn times_credited(correction: Correction, kind: Kind, landmarks: [Landmark]) -> Int {
  landmarks.sum(known => if known.kind == kind {
    known.marks.count(mark => mark.correction == correction)
  } else {
    0
  })
}

spec fn total_of(kind: Kind, landmarks: [Landmark]) -> Int {
  landmarks.sum(known => if known.kind == kind { known.corrections } else { 0 })
}

pub fn Chronicle.new() -> Chronicle { Chronicle { disturbed_at: List.filled(grid.plot_count, 0) } }

pub fn Chronicle.note(edit self, correction: Correction, whirlpool: Vec2) {
  claim @noted == old @noted + [correction]
  claim keeps_words(old @landmarks, @landmarks)

  // A place that has been chosen still has words to show, whatever happens to it afterward.
  claim every place: Place {
    if (old self).accounts_for(place) { @accounts_for(place) }
  }

  if correction.stranded_at is some(plot) and correction.fix.spare() is some(letter) {
    @stranded += 1
    @disturbed_at[plot] = correction.second
    kind: Kind = if correction.writer == :guest { :guest_heap } else { :heap(letter) }
    credit(edit @landmarks, kind, grid.center(plot), plot, correction)
  }

  if correction.quarried_at is some(plot) and correction.fix.missing() is some(letter) {
    @quarried += 1
    @disturbed_at[plot] = correction.second
    credit(edit @landmarks, :pit(letter), grid.center(plot), plot, correction)
  }

  if correction.fix.mend is :swap(_) {
    @swaps += 1
    credit(edit @landmarks, :whirlpool, whirlpool, grid.plot_at(whirlpool), correction)
  }

  @noted = proof_only(@noted + [correction])
}

// Adds a correction to the landmark of its kind that it's near, or else to a new one.
fn credit(
  edit landmarks: List<Landmark>,
  kind: Kind,
  at: Vec2,
  plot: Plot,
  correction: Correction,
) {
  proved require kind.is_made_by(correction, plot)
  claim keeps_words(old landmarks, landmarks)
  claim every place: Place {
    if has_words_for(place, old landmarks) { has_words_for(place, landmarks) }
  }

  // It credits this correction once, to a landmark of this kind, and credits nothing else.
  claim every other_kind: Kind {
    every other: Correction {
      times_credited(other, other_kind, landmarks)
        == times_credited(other, other_kind, old landmarks)
          + one_if(other_kind == kind and other == correction)
    }
  }

  claim every other: Kind {
    total_of(other, landmarks) == total_of(other, old landmarks) + one_if(other == kind)
  }

  claim every id, known in landmarks {
    every mark in known.marks {
      mark.correction == correction
        or (id < (old landmarks).size and (old landmarks)[id].marks.has(mark))
    }
  }

  word = capitalized(text_of(correction.fix.written))
  id = landmarks.find_where(
    other => other.kind == kind and (other.at - at).length() < landmark_reach
  ) else landmarks.size
  if id == landmarks.size { landmarks.push(Landmark.new(kind, word, at)) }
  offer_word(edit landmarks, id, word)
  landmarks[id].add(correction, plot)
}

// The places on the map. The guest's own comes first, and then the others from the greatest down.
pub fn Chronicle.places(self, soup: Bowl) -> List<Place> {
  claim every place in result {
    @accounts_for(place)
      and place.corrections == @landmarks[place.id].marks.size
      and place.name == @landmarks[place.id].name(soup)
  }

  claim every place in result { place.is_borne_out(soup) }

  // So `keeps_words` covers every place that has been on the map, and the word that it had there.
  claim every place in result {
    known = @landmarks[place.id]
    known.has_earned_a_name() and known.is_named_for_its_word(place.name)
  }

  // None is left out, or listed twice.
  claim every id, known in @landmarks {
    if known.on_map(id, soup) is not none { result.count(place => place.id == id) == 1 }
  }

  claim every later in 1..result.size {
    (first, second) = (result[later - 1], result[later])
    if (first.kind == :guest_heap) == (second.kind == :guest_heap) {
      first.corrections >= second.corrections
    } else {
      first.kind == :guest_heap
    }
  }

  var places = List<Place>()
  for id, known in @landmarks {
    invariant every place in places { place.id < id }
    invariant every seen in 0..id {
      if @landmarks[seen].on_map(seen, soup) is not none {
        places.count(place => place.id == seen) == 1
      }
    }

    if known.on_map(id, soup) is some(place) { places.push(place) }
  }

  places.sorted_by(place => (place.kind != :guest_heap, -place.corrections))
}

// Whether it has one of a place's own corrections on record, at that place's heart.
pub fn Chronicle.accounts_for(self, place: Place) -> Bool { has_words_for(place, @landmarks) }

fn has_words_for(place: Place, landmarks: [Landmark]) -> Bool {
  known = landmarks.get(place.id) else return false
  known.kind == place.kind and known.latest_at(place.heart).size > 0
}

// How thick the parsley is on a plot, from 0 to 1. It only grows on land that has been raised.
pub fn Chronicle.parsley(self, plot: Plot, soup: Bowl, seconds: F64) -> F32 {
  claim if result != 0 {
    soup.is_dry(plot) and soup.piles[plot].size > soup.served[plot].size
  }

  if soup.rise(plot) <= 0 or not (1 <= soup.height(plot) <= tree_line) { return 0 }
  growing_for = seconds - F64(@disturbed_at[plot] + seconds_to_sprout)
  shading.saturate(F32(growing_for) / F32(seconds_to_grow))
}
