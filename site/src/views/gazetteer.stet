// The list of places, and the history of whichever spot has been chosen.
import ../land/bowl { Correction }
import ../land/provenance { Provenance }
import ../page/pin
import ../page/report { clock }
import ../page/session
import ../spelling/alphabet { text_of }
import ./your_letter { TracedWord }

const most_places_listed = 7

pub view Gazetteer() {
  live places = session.news.places

  <section class="paper gazetteer">
    <h2>"Gazetteer"</h2>
    if @places.is_empty() { <p>"Nothing has earned a name yet. Give him a minute."</p> }
    for place in @places[..min(@places.size, most_places_listed)] {
      <button class="plain" on.click={pin.visit(place)}>
        <span>{place.name}</span>" "<small>{place.origin}</small>
      </button>
    }
    <p class="totals">
      "{session.news.stranded.with_commas()} stranded and {session.news.quarried.with_commas()} dug out, in all."
    </p>
    <p class="hint">"Touch any hill or bay to see what made it."</p>
  </section>
}

pub view Sounding(found: Provenance) {
  // The gazetteer has gone, and its focus with it. In a narrow window it lay far below the map.
  fn show_chosen_place() {
    Window.focus("sounding")
    Window.scroll_to("map")
  }

  <section
    id="sounding"
    class="paper sounding"
    tabindex="-1"
    on.mount={if pin.is_at_chosen_place { show_chosen_place() }}
  >
    if pin.traced_word is some(position) { <TracedWord key={position} position={position}/> }
    <h2>{altitude(found.height)}</h2>
    <p>{account(found)}</p>
    if found.place_name is some(name) { <h3>"Words that made {name}"</h3> }
    <ol>
      for position, correction in found.latest key position { <Entry correction={correction}/> }
    </ol>
    <button class="link" on.click={pin.remove()}>"Close"</button>
  </section>
}

view Entry(correction: Correction) {
  <li>
    <small>"{clock(correction.second)} "</small>
    if correction.writer == :guest { "you wrote " } else { "he wrote " }
    <b>{text_of(correction.fix.written)}</b>
    " for {text_of(correction.fix.mended())}"
  </li>
}

fn altitude(height: Int) -> Text {
  if height == 0 { return "Just awash" }
  "{height.abs().with_noun("letter", "letters")} {if height > 0 { "above" } else { "below" }} soup level"
}

fn account(found: Provenance) -> Text {
  if found.latest.is_empty() { return "Just as it was served. No mistake has touched it." }
  moved = "Served with {found.served}, then {found.stranded} stranded and {found.quarried} dug out."
  if found.swapped == 0 { return moved }
  "{moved} The whirlpool has turned {found.swapped.with_noun("pair", "pairs")} round."
}
