// The card on which the guest writes, and gets the soup's remarks and the page's notices.
import ../page/keeping
import ../page/session

const most_characters = 1000

pub view GuestCard() {
  var draft = ""
  var composed = ""  // This is the part of the draft that an input method has yet to commit.
  live is_too_long = @draft.char_count() > most_characters

  fn take_edit(text: Str, change: TextEvent) {
    // An Undo that an extension asks for can't be prevented, so the draft is put back over it.
    if is_undo_or_redo(change) { return }

    // A browser may report a commit again as an edit, whose text still has the words that went in.
    if change.input_type == "insertCompositionText" and not change.is_composing { return }
    (@draft, @composed) = (text, if change.is_composing { change.text } else { "" })
    if not change.is_composing and not is_mid_word(change) { send_finished_words() }
  }

  // What's committed counts as pasted. A composition that's canceled commits no text.
  fn commit(text: Str, ending: TextEvent) {
    (@draft, @composed) = (text, "")
    if has_space(ending.text) { send_finished_words() }
  }

  // Each word goes into the soup as soon as there's a space after it.
  fn send_finished_words() {
    if @is_too_long { return }
    (finished, some(rest)) = @draft.cut_last(' ') else return
    session.dictate(finished)
    @draft = rest
  }

  // A keyboard that composes one word at a time may leave the last to be committed by Enter.
  fn send_all() {
    if @is_too_long or @composed.words().list().size > 1 { return }
    session.dictate(@draft)
    (@draft, @composed) = ("", "")
  }

  <form class="paper guest" on.submit={send_all()}>
    <label>
      "Add a line of your own"
      <input
        id="line"
        value={@draft}
        on.beforeinput={if is_undo_or_redo(event) { event.prevent_default() }}
        on.input={take_edit(value, event)}
        on.compositionend={commit(value, event)}
        placeholder="Spell badly…"
        autocomplete="off"
        autocapitalize="off"
        autocorrect="off"
        spellcheck="false"
      />
    </label>
    if @is_too_long {
      <p role="alert">
        "That’s too long. The soup takes up to {most_characters.with_commas()} characters at a time."
      </p>
    } else if keeping.words_cut_short > 0 {
      words = keeping.words_cut_short.with_noun("word", "words")
      <p role="alert">"The last bowl was taken away with {words} of yours still to come."</p>
    }
    if keeping.was_unreadable {
      <p role="alert">"The kept meal couldn’t be read, so this one starts afresh."</p>
    }
    match keeping.standing {
      some(:refused) => <p role="alert">
        "This meal isn’t being kept. The browser won’t store it."
      </p>
      some(:displaced) => <p role="alert">
        "This meal is no longer being kept. Its table was opened in another tab."
      </p>
      some(:kept) | none => {}
    }
    <p role="status">
      if session.percent_restored is none {
        {session.news.remark}
      } else {
        "What you write will wait until your meal is back."
      }
    </p>
  </form>
}

// These are refused, since the browser's history still has the words that were sent or taken back.
fn is_undo_or_redo(change: TextEvent) -> Bool { change.input_type.starts_with("history") }

// A text that's being cut down may reach the limit halfway through a word, which the soup would
// take for a slip. So nothing is sent by a deletion, or by a key that isn't a space.
fn is_mid_word(change: TextEvent) -> Bool {
  change.input_type.starts_with("delete")
    or (not change.text.is_empty() and not has_space(change.text))
}

fn has_space(text: Str) -> Bool { text.bytes.any(byte => byte.is_space()) }
