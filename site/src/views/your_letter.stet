// Shows the guest's letter, with the soup's marks on it. Each word can be traced to its spot.
import browser
import widgets/list_keys
import ../land/grid { Plot }
import ../meal { Turn }
import ../page/pin
import ../page/report { clock, remark_for }
import ../page/session
import ./marked_word { MarkedWord }

// Its vars and its Scroller's are positions in one letter, so it needs a new key for each sitting.
pub view YourLetter() {
  var chosen: Size? = none
  var focused: Size? = none

  // Only one word is a stop for Tab, so that the keyboard can pass the letter.
  live tab_stop: Int = @focused else @chosen else session.letter.turns.size - 1

  fn choose(position: Size) {
    @chosen = position
    correction = session.letter.turns[position].correction() else return
    go_to_spot(position, session.letter.traces_of(correction)[0].plot)
  }

  // The other keys are left to scroll the letter, which is how its waiting words are read.
  fn steer(event: KeyEvent) {
    move = list_keys.move_for(event.key, :row) else return
    if move is :next_page | :previous_page { return }
    next = list_keys.item_after(move, @focused, session.letter.turns.size, :stop, _ => true)
    Window.focus("word-{next else return}")
    event.prevent_default()
  }

  fn take_back() {
    session.take_back()
    Window.focus("line")
  }

  <section class="paper yours">
    <h2 id="yours">"Your letter"</h2>
    <Scroller>
      for position, turn in session.letter.turns key position {
        <button
          id="word-{position}"
          class="plain word"
          tabindex={if position == @tab_stop { 0 } else { -1 }}
          aria-current={@chosen == position}
          on.click={choose(position)}
          on.keydown={steer(event)}
          on.focus={@focused = position}
          on.blur={@focused = none}
        >
          <MarkedTurn turn={turn}/>
        </button>
        " "
      }
      <span class="waiting">{session.letter.waiting.join(" ")}</span>
    </Scroller>
    <p class="tally">{session.letter.tally()}</p>
    if not session.letter.waiting.is_empty() {
      words = session.letter.waiting.size.with_noun("word", "words")
      <button class="take-back" on.click={take_back()}>"Take back {words}"</button>
    }
    // While the note is shown at the word's spot, this copy is only for a screen reader.
    <p
      class="note"
      class.sr-only={@chosen is none or @chosen == pin.traced_word}
      aria-live="polite"
    >
      if @chosen is some(position) and session.letter.turns.get(position) is some(turn) {
        <Note turn={turn}/>
      }
    </p>
  </section>
}

// A line has this many blank pixels above and below its writing.
const line_margin = 3.0

// Follows the word whose turn it is, unless the guest has scrolled it out of sight. A browser may
// hide its scroll bars, so there's a sign on each side that has more.
view Scroller(children: view()) {
  var last_word = 0
  var last_top = 0.0
  var has_more_above = false
  var has_more_below = false

  fn set_signs() {
    box = document.element("div#words")
    @has_more_above = box.scroll_top > line_margin
    @has_more_below = F64(box.scroll_height - box.client_height) - box.scroll_top > line_margin
  }

  fn watch_size(part: HTMLElement) { ResizeObserver(_ => set_signs()).observe(part) }

  task follow_turns {
    restart on session.letter.turns.size

    await next_draw()
    if session.letter.turns.is_empty() { return }
    box = document.element("div#words")
    is_away = box.scroll_top != @last_top and not is_in_sight(word_at(@last_word), box)
    @last_word = session.letter.turns.size - 1
    if is_away { return }

    // It goes on the second line, so that the words on both sides of it show too.
    word = word_at(@last_word)
    if not is_in_sight(word, box) {
      box.scroll_top = word.offset_top - min(word.offset_height, box.client_height / 2)
    }

    @last_top = box.scroll_top
  }

  <div class="scroller">
    if @has_more_above { <small class="more above" aria-hidden="true">"more"</small> }
    <div
      id="words"
      class="words"
      role="toolbar"
      aria-labelledby="yours"
      on.mount={watch_size(element)}
      on.scroll={set_signs()}
    >
      <div on.mount={watch_size(element)}>children()</div>
    </div>
    if @has_more_below { <small class="more below" aria-hidden="true">"more"</small> }
  </div>
}

fn word_at(position: Int) -> HTMLElement {
  document.element("#word-{position}").as<HTMLElement>() else panic("each word is a button")
}

fn is_in_sight(word: HTMLElement, box: HTMLElement) -> Bool {
  top = F64(word.offset_top) - box.scroll_top
  top >= -1 and top + F64(word.offset_height) <= F64(box.client_height) + 1
}

// The word that led to the pin, which is shown above the spot's own history.
pub view TracedWord(position: Size) {
  turn = session.letter.turns.get(position) else return
  correction = turn.correction() else return

  <div id="traced" class="traced" on.mount={show_spot()}>
    <h2>"Your word"</h2>
    <q><MarkedTurn turn={turn}/></q>
    <p class="note"><Note turn={turn}/></p>
    for spot in session.letter.traces_of(correction) key spot.label {
      <button
        class="link"
        aria-pressed={pin.plot == spot.plot}
        on.click={go_to_spot(position, spot.plot)}
      >
        {spot.label}
      </button>
    }
  </div>
}

fn go_to_spot(position: Size, plot: Plot) {
  pin.trace_word(position, plot)
  show_spot()
}

// In a low window the word may be far down its column, and in a narrow one the map is far above.
fn show_spot() {
  Window.scroll_into_view("traced")
  Window.scroll_to("map")
}

view MarkedTurn(turn: Turn) {
  match turn {
    :floated(word) => <MarkedWord word={word}/>
    :no_pasta(text, _) => <span class="let-be">{text}</span>
  }
}

view Note(turn: Turn) { <small>"{clock(turn.second())} "</small>{remark_for(turn)} }
