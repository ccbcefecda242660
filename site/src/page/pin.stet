// The pin on the map: where it is, why it's there, and the history of its spot.
import ../land/country { Country }
import ../land/grid { Plot }
import ../land/landmark { Place }
import ../land/provenance { Provenance }
import ./screen

// The guest touched a spot, chose a place in the gazetteer, or chose a word in the letter.
type Reason = touch | place(Place) | word(position: Size)

data Pin { plot: Plot, reason: Reason }

var placed: Pin? = none

// Only `sound` has the land to look at. So a pin that's moved shows its last spot's history until
// then, and the paper doesn't blink.
pub var sounding: Provenance? = none

pub live plot = @placed?.plot
pub live is_at_chosen_place = @placed?.reason is some(:place(_))

// The position in the guest's letter of the word that put the pin in, if one did.
pub live traced_word: Size? = if @placed?.reason is some(:word(position)) { position } else { none }

pub fn put_at(plot: Plot) { @placed = Pin { plot, reason: :touch } }

// The pin stops at the side of the bowl. The map follows it, unless it all shows anyway.
pub fn move_to(plot: Plot) {
  if not grid.is_in_bowl(plot) { return }
  put_at(plot)
  if screen.sight.lens.scale > 1 { screen.center_on(plot) }
}

pub fn visit(place: Place) { go_to(place.heart, :place(place)) }

pub fn trace_word(position: Size, plot: Plot) { go_to(plot, :word(position)) }

fn go_to(plot: Plot, reason: Reason) {
  @placed = Pin { plot, reason }
  screen.center_on(plot, least_scale: 3)
}

// The pin stays where it is, as if that spot had been touched.
pub fn forget_word() {
  if @placed is some(Pin { plot, reason: :word(_) }) { put_at(plot) }
}

pub fn remove() { (@placed, @sounding) = (none, none) }

// Brings the history up to date. A place that this land has no words for loses its pin.
pub fn sound(land: Country) {
  pinned = @placed else return
  @sounding = match pinned.reason {
    :place(place) => Provenance.of_place(place, land)
    :touch | :word(_) => Provenance.of(pinned.plot, land)
  }

  if @sounding is none { remove() }
}
