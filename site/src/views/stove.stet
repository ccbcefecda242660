// The pace and the clock, and the buttons that send for a fresh bowl or another diner.
import widgets/dialog
import ../page/report { clock }
import ../page/session { Pace }

action ask_for_fresh_bowl() {
  skip if running

  is_wanted = not session.has_written()
    or await dialog.confirm(
      "Start this table again?",
      detail: "Your letter and all of this meal’s land will be forgotten.",
      accept: "Start again",
      decline: "Keep my letter",
      is_destructive: true,
    )

  if is_wanted { session.fresh_bowl() }
}

pub view Stove() {
  <section class="paper stove">
    <div class="segmented" role="group" aria-label="Pace">
      for pace in Pace.all {
        <button aria-pressed={session.pace == pace} on.click={session.set_pace(pace)}>
          {pace.label}
        </button>
      }
    </div>
    <p><span role="timer">{clock(session.news.seconds)}</span>" at table {session.seed}"</p>
    <button class="link" on.click={ask_for_fresh_bowl()}>"Fresh bowl"</button>
    <button class="link" on.click={session.next_diner()}>"Next diner"</button>
  </section>
}
