// The small part of a meal that the page's text is drawn from.
import ../diner/diner { Lesson }
import ../diner/habit { Habit }
import ../land/landmark { Place }
import ../meal { Floater, Meal, Turn }
import ../spelling/alphabet { capital, text_of }
import ../spelling/mend { Fix }

pub data Report {
  seconds: Int = 0,
  excerpt: List<Floater> = [],
  habits: List<Habit> = [],
  lesson: Lesson? = none,
  places: List<Place> = [],
  stranded: Int = 0,
  quarried: Int = 0,
  remark: Text = "Try “untill”, “lovly” or “freind”.",
}

pub fn Report.of(dinner: Meal) -> Report {
  // The gazetteer's totals are those of the bowl's record.
  spec record = dinner.country.bowl.corrections
  claim result.stranded == record.count(correction => correction.stranded_at is not none)
  claim result.quarried == record.count(correction => correction.quarried_at is not none)

  // Each place has words to list, its true count, and ground that bears out its name.
  spec chronicle = dinner.country.chronicle
  claim every place in result.places {
    chronicle.accounts_for(place)
      and place.corrections == chronicle.landmarks[place.id].marks.size
      and place.is_borne_out(dinner.country.bowl)
  }

  var report = Report {
    seconds: dinner.seconds.to_int_clamped(),
    excerpt: dinner.excerpt.words,
    habits: dinner.diner.habits,
    lesson: dinner.diner.lessons.last(),
    places: dinner.country.chronicle.places(dinner.country.bowl),
    stranded: dinner.country.chronicle.stranded,
    quarried: dinner.country.chronicle.quarried,
  }

  if dinner.turns.last() is some(turn) { report.remark = remark_for(turn) }
  report
}

// What the soup has to say to the guest.
pub fn remark_for(turn: Turn) -> Text {
  match turn {
    :floated(word) => remark_on(word)
    :no_pasta(text, _) => "The soup has no pasta for “{text}”."
  }
}

fn remark_on(word: Floater) -> Text {
  match word.outcome {
    :right => "“{word.text}” is quite right. The soup is a little disappointed."
    :unsure => "The soup isn’t sure about “{word.text}”, and lets it float by."
    :short => "The soup would mend “{word.text}”, but can’t find the letter for it."
    :glutted(letter) =>
      "The soup would mend “{word.text}”, but the land can’t take another {capital(letter)}."
    :corrected(correction) =>
      "“{text_of(correction.fix.mended())}”, surely. {deed(correction.fix)}."
  }
}

fn deed(fix: Fix) -> Text {
  match (fix.spare(), fix.missing()) {
    (some(spare), some(missing)) =>
      "Your {capital(spare)} is traded for the nearest {capital(missing)}"
    (some(spare), none) => "Your spare {capital(spare)} goes to your shoal"
    (none, some(missing)) => "Your {capital(missing)} is dug from the nearest shore"
    (none, none) => "Two letters go round the whirlpool"
  }
}

pub fn clock(seconds: Int) -> Text { "{seconds / 60}:{(seconds % 60).zero_pad(2)}" }
