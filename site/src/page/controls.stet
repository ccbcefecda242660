// What the guest can do: write, set the pace, and send for another diner.
import ./report { clock }
import ./session { Pace }

pub view GuestCard() {
  var draft = ""

  // Each word goes into the soup as soon as there's a space after it.
  fn send_finished_words() {
    (finished, some(rest)) = @draft.cut_last(' ') else return
    session.dictate(finished)
    @draft = rest
  }

  <form class="paper guest" on.submit={session.dictate(replace(edit @draft, ""))}>
    <label>
      "Add a line of your own"
      <input
        value={edit @draft}
        on.input={send_finished_words()}
        maxlength="400"
        placeholder="Spell badly…"
        autocomplete="off"
        autocapitalize="off"
        autocorrect="off"
        spellcheck="false"
      />
    </label>
    <p role="status">{session.news.remark}</p>
  </form>
}

pub view Stove() {
  <section class="paper stove">
    <div class="segmented" role="group" aria-label="Pace">
      for pace in Pace.all {
        <button aria-pressed={session.pace == pace} on.click={session.set_pace(pace)}>
          {pace.label}
        </button>
      }
    </div>
    <p><span role="timer">{clock(session.news.seconds)}</span>" at table {session.seed}"</p>
    <button class="link" on.click={session.next_diner()}>"Next diner"</button>
  </section>
}
