// The page: a bowl on a table, with papers on either side of it.
import browser
import widgets/dialog
import ./page/pin
import ./page/screen
import ./page/session
import ./views/chart { Chart }
import ./views/faults { Faults }
import ./views/gazetteer { Gazetteer, Sounding }
import ./views/guest_card { GuestCard }
import ./views/letter_home { LetterHome }
import ./views/stove { Stove }
import ./views/your_letter { YourLetter }

view Page() {
  live is_ready = session.percent_restored is none

  <main class="light">
    <Chart/>
    <div class="papers left" on.mount={screen.keep_clear_of(element)}>
      <header class="paper">
        <h1>"Islands of Bad Spelling"</h1>
        <p>"A diner is writing home in his soup, and the soup can’t help correcting him."</p>
      </header>
      if @is_ready {
        <LetterHome/>
        <Faults/>
      }
      <GuestCard/>
    </div>
    <div class="papers right">
      if session.letter.word_count() > 0 { <YourLetter key={session.sitting}/> }
      if pin.sounding is some(found) {
        <Sounding found={found}/>
      } else if @is_ready {
        <Gazetteer/>
      }
      <Stove/>
    </div>
    <dialog.ConfirmDialog/>
  </main>
}
