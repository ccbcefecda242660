// All that a meal depends on, apart from its seed: what the guest sent and when, and the clock. The
// page only writes in the diary, and the meal catches up with it. So coming back to a table runs
// the same code as staying there.
import json { Json }
import ./meal { Meal }

pub data Sent { second: F64, text: Text } where is_one_word(text)

fn is_one_word(text: Str) -> Bool { text.words().list() == [text] }

pub type Diary { pub readonly words: List<Sent>, pub readonly seconds: F64 }
  claim @seconds >= 0
  claim every word in @words { 0 <= word.second <= @seconds }
  claim every later in 1..@words.size { @words[later - 1].second <= @words[later].second }

pub Diary is Json

spec fn Diary.letter(self) -> [Text] { @words.map(word => word.text) }

pub fn Diary.new() -> Diary { Diary { words: [], seconds: 0 } }

pub fn Diary.pass(edit self, seconds: F64) {
  require seconds >= 0

  @seconds += seconds
}

pub fn Diary.write(edit self, line: Str) {
  claim @letter() == old @letter() + line.words().list().map(word => "{word}")

  for text in line.words().list() { @words.push(Sent { second: @seconds, text }) }
}

// Runs the meal on by at most `most_seconds`, and returns true once it has caught up.
pub fn Diary.replay(self, edit dinner: Meal, most_seconds: F64) -> Bool {
  // However it's sliced, the meal is handed each word once and in order, and in the end has them
  // all.
  claim if (old dinner.letter()).is_prefix_of(@letter()) {
    dinner.letter().is_prefix_of(@letter()) and (if result { dinner.letter() == @letter() })
  }

  until = min(@seconds, dinner.seconds + most_seconds)
  while @words.get(dinner.words_sent()) is some(word) and word.second <= until {
    dinner.advance_to(word.second)
    dinner.take_dictation(word.text)
  }

  dinner.advance_to(until)
  until == @seconds
}
