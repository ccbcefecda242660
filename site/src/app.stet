// The page: a bowl on a table, with papers on either side of it.
import browser
import ./page/controls { GuestCard, Stove }
import ./page/letter { Faults, LetterHome }
import ./page/session

view Page() {
  <main class="light">
    <div class="map">
      <canvas
        role="img"
        aria-label="A bowl of alphabet soup"
        on.mount={session.draw_on(element)}
      ></canvas>
      if session.has_gpu == false { <p class="paper notice">"This page needs WebGPU."</p> }
    </div>
    <div class="papers left">
      <header>
        <h1>"Islands of Bad Spelling"</h1>
        <p>"A diner is writing home in his soup, and the soup can’t help correcting him."</p>
      </header>
      <LetterHome/>
      <Faults/>
      <GuestCard/>
    </div>
    <div class="papers right">
      <Stove/>
    </div>
  </main>
}
