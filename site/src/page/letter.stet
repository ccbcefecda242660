// The diner's letter with the soup's marks on it, and a list of his faults.
import ../meal { Floater }
import ../spelling/alphabet { capitalized, text_of }
import ./session

pub view LetterHome() {
  <section class="paper letter">
    <h2>"From his letter"</h2>
    <p>
      for position, word in session.news.excerpt key position {
        <MarkedWord word={word}/>
        " "
      }
    </p>
  </section>
}

// The diner puts no punctuation before a word, so a mend's position is the same in his text.
view MarkedWord(word: Floater) {
  text = word.text

  match word.outcome {
    :right => <span>{text}</span>
    :unsure | :short | :glutted(_) => <span class="let-be">{text}</span>
    :corrected(correction) => <span>
      {text[..correction.fix.mend.at()]}
      match correction.fix.mend {
        :pluck(at) => { <del>{text[at..at + 1]}</del>{text[at + 1..]} }
        :insert(at, letter) => { <ins>{text_of([letter])}</ins>{text[at..]} }
        :exchange(at, letter) => {
          <del>{text[at..at + 1]}</del><ins>{text_of([letter])}</ins>{text[at + 1..]}
        }
        :swap(at) => { <mark>{text[at..at + 2]}</mark>{text[at + 2..]} }
      }
    </span>
  }
}

pub view Faults() {
  <section class="paper faults">
    <h2>"His faults, at present"</h2>
    <ul>
      for position, habit in session.news.habits key position {
        <li class.new={session.news.lesson?.picked_up == habit}>
          {capitalized(habit.description())}
        </li>
      }
      if session.news.lesson is some(lesson) {
        <li class="cured"><s>{capitalized(lesson.learned.description())}</s>" (cured)"</li>
      }
    </ul>
  </section>
}
