// A word with the soup's marks on it, as both the diner's letter and the guest's show it.
import ../meal { Floater }
import ../spelling/alphabet { Letter, capital, text_of }

pub view MarkedWord(word: Floater) {
  text = word.text

  match word.outcome {
    :right => <span>{text}</span>
    :unsure | :short | :glutted(_) => <span class="let-be">{text}</span>
    :corrected(correction) => {
      at = alphabet.first_letter_at(text) + correction.fix.mend.at()
      <span>
        {text[..at]}
        match correction.fix.mend {
          :pluck(_) => { <del>{text[at..at + 1]}</del>{text[at + 1..]} }
          :insert(_, letter) => { <ins>{in_case_of(text, letter)}</ins>{text[at..]} }
          :exchange(_, letter) => {
            <del>{text[at..at + 1]}</del><ins>{in_case_of(text, letter)}</ins>{text[at + 1..]}
          }
          :swap(_) => { <mark>{text[at..at + 2]}</mark>{text[at + 2..]} }
        }
      </span>
    }
  }
}

// A word that's all in capitals is mended with one.
fn in_case_of(text: Str, letter: Letter) -> Text {
  if text == text.upper_ascii() { capital(letter) } else { text_of([letter]) }
}
