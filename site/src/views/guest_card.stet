// The card on which the guest writes, and gets the soup's remarks and the page's notices.
import ../page/field { Change, Draft, is_undo_or_redo, most_characters }
import ../page/keeping
import ../page/session

pub view GuestCard() {
  var draft = Draft.new()
  live is_too_long = @draft.is_too_long()

  fn take_change(text: Str, change: Change) {
    if @draft.change_to(text, change) is some(words) { session.dictate(words) }
  }

  fn send_all() {
    if @draft.enter() is some(line) { session.dictate(line) }
  }

  <form class="paper guest" on.submit={send_all()}>
    <label>
      "Add a line of your own"
      <input
        id="line"
        value={@draft.text}
        on.beforeinput={if is_undo_or_redo(event) { event.prevent_default() }}
        on.input={if Change.of_input(event) is some(change) { take_change(value, change) }}
        on.compositionend={take_change(value, :insertion(event.text))}
        placeholder="Spell badly…"
        autocomplete="off"
        autocapitalize="off"
        autocorrect="off"
        spellcheck="false"
      />
    </label>
    <Notices is_too_long={@is_too_long}/>
    <p role="status">
      if session.percent_restored is none {
        {session.news.remark}
      } else {
        "What you write will wait until your meal is back."
      }
    </p>
  </form>
}

view Notices(is_too_long: Bool) {
  if is_too_long {
    <p role="alert">
      "That’s too long. The soup takes up to {most_characters.with_commas()} characters at a time."
    </p>
  } else if keeping.words_cut_short > 0 {
    words = keeping.words_cut_short.with_noun("word", "words")
    <p role="alert">"The last bowl was taken away with {words} of yours still to come."</p>
  }
  if keeping.was_unreadable {
    <p role="alert">"The kept meal couldn’t be read, so this one starts afresh."</p>
  }
  match keeping.standing {
    some(:refused) => <p role="alert">"This meal isn’t being kept. The browser won’t store it."</p>
    some(:displaced) => <p role="alert">
      "This meal is no longer being kept. Its table was opened in another tab."
    </p>
    some(:kept) | none => {}
  }
}
