// The diner's letter with the soup's marks on it, and a list of his faults.
import ../meal { Floater }
import ../spelling/alphabet { Letter, capital, capitalized, text_of }
import ./session

pub view LetterHome() {
  <section class="paper letter">
    <h2>"From his letter"</h2>
    <p>
      for position, word in session.news.excerpt key position {
        <MarkedWord word={word}/>
        " "
      }
    </p>
  </section>
}

pub view MarkedWord(word: Floater) {
  text = word.text

  match word.outcome {
    :right => <span>{text}</span>
    :unsure | :short | :glutted(_) => <span class="let-be">{text}</span>
    :corrected(correction) => {
      at = alphabet.first_letter_at(text) + correction.fix.mend.at()
      <span>
        {text[..at]}
        match correction.fix.mend {
          :pluck(_) => { <del>{text[at..at + 1]}</del>{text[at + 1..]} }
          :insert(_, letter) => { <ins>{in_case_of(text, letter)}</ins>{text[at..]} }
          :exchange(_, letter) => {
            <del>{text[at..at + 1]}</del><ins>{in_case_of(text, letter)}</ins>{text[at + 1..]}
          }
          :swap(_) => { <mark>{text[at..at + 2]}</mark>{text[at + 2..]} }
        }
      </span>
    }
  }
}

// A word that's all in capitals is mended with one.
fn in_case_of(text: Str, letter: Letter) -> Text {
  if text == text.upper_ascii() { capital(letter) } else { text_of([letter]) }
}

pub view Faults() {
  <section class="paper faults">
    <h2>"His faults, at present"</h2>
    <ul>
      for position, habit in session.news.habits key position {
        <li class.new={session.news.lesson?.picked_up == habit}>
          {capitalized(habit.description())}
        </li>
      }
      if session.news.lesson is some(lesson) {
        <li class="cured"><s>{capitalized(lesson.learned.description())}</s>" (cured)"</li>
      }
    </ul>
  </section>
}
