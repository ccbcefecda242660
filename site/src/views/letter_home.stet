// A sentence or two from the diner's letter.
import ../page/session
import ./marked_word { MarkedWord }

pub view LetterHome() {
  <section class="paper letter">
    <h2>"From his letter"</h2>
    <p>
      for position, word in session.news.excerpt key position {
        <MarkedWord word={word}/>
        " "
      }
    </p>
  </section>
}
