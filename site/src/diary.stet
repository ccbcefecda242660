// All that a meal depends on, apart from its seed: what the guest sent and when, how long the diner
// waited for words that were taken back, and the clock. The page only writes in the diary, and the
// meal catches up with it. So coming back to a table runs the same code as staying there.
import json { Json }
import ./meal { Meal, Wait }

pub data Sent { second: F64, text: Text } where is_one_word(text)

fn is_one_word(text: Str) -> Bool { text.words().list() == [text] }

pub type Diary { pub readonly words: List<Sent>, pub readonly seconds: F64, waits: List<Wait> = [] }
  claim @seconds >= 0
  claim every word in @words { 0 <= word.second <= @seconds }
  claim every later in 1..@words.size { @words[later - 1].second <= @words[later].second }
  claim every wait in @waits { 0 <= wait.from <= wait.until <= @seconds }

pub Diary is Json

spec fn Diary.letter(self) -> [Text] { @words.map(word => word.text) }

// Whether the meal can catch up with this diary, as a new one can with any. Its waiting words don't
// count if it has yet to hear that they were taken back.
spec fn Diary.leads(self, dinner: Meal) -> Bool {
  dinner.words_with_turns().is_prefix_of(@letter())
    and (dinner.waits.size < @waits.size
      or (dinner.waits.size == @waits.size and dinner.letter().is_prefix_of(@letter())))
}

pub fn Diary.new() -> Diary { Diary { words: [], seconds: 0 } }

pub fn Diary.pass(edit self, seconds: F64) {
  require seconds >= 0
  claim every dinner: Meal {
    if (old self).leads(dinner) { @leads(dinner) }
  }

  @seconds += seconds
}

pub fn Diary.write(edit self, line: Str) {
  claim @letter() == old @letter() + line.words().list().map(word => "{word}")
  claim every dinner: Meal {
    if (old self).leads(dinner) { @leads(dinner) }
  }

  for text in line.words().list() { @words.push(Sent { second: @seconds, text }) }
}

// Erases the words that haven't had their turn, in a meal that has reached the diary's clock.
pub fn Diary.take_back(edit self, turns_had: Size) {
  // Each word that has had its turn stays, and no other does.
  claim every dinner: Meal {
    if (old self).leads(dinner) and turns_had == dinner.turns.size {
      @letter() == dinner.words_with_turns() and @leads(dinner)
    }
  }

  first = @words.get(turns_had) else return
  @waits.push(Wait { from: first.second, until: @seconds })
  @words.truncate(turns_had)
}

// Runs the meal on by at most `most_seconds`, and returns true once it has caught up.
pub fn Diary.replay(self, edit dinner: Meal, most_seconds: F64) -> Bool {
  claim if @leads(old dinner) { @leads(dinner) }

  // However it's sliced, the meal is handed each word once and in order, and in the end has them
  // all. That's so even after words were taken back, so only those in the diary ever have a turn.
  spec can_catch_up = @leads(old dinner) or (old dinner.letter()).is_prefix_of(@letter())
  claim if can_catch_up {
    dinner.letter().is_prefix_of(@letter()) and (if result { dinner.letter() == @letter() })
  }

  // Any words that have been sent since the last were taken back are handed over again below.
  if dinner.waits.size < @waits.size { dinner.take_back(@waits) }

  until = min(@seconds, dinner.seconds + most_seconds)
  while @words.get(dinner.words_sent()) is some(word) and word.second <= until {
    invariant if can_catch_up { dinner.letter().is_prefix_of(@letter()) }

    dinner.advance_to(word.second)
    dinner.take_dictation(word.text)
  }

  dinner.advance_to(until)
  until == @seconds
}
