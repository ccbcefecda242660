// The guest's letter, with the soup's marks on it.
import ../meal { Turn }
import ./letter { MarkedWord }
import ./session

pub view YourLetter() {
  <section class="paper yours">
    <h2>"Your letter"</h2>
    <div class="words">
      for position, turn in session.letter.turns key position {
        <span class="word"><MarkedTurn turn={turn}/></span>
        " "
      }
      <span class="waiting">{session.letter.waiting.join(" ")}</span>
    </div>
    <p class="tally">{session.letter.tally()}</p>
  </section>
}

view MarkedTurn(turn: Turn) {
  match turn {
    :floated(word) => <MarkedWord word={word}/>
    :no_pasta(text, _) => <span class="let-be">{text}</span>
  }
}
