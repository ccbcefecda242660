import ../spelling/alphabet { plain_word, text_of, word_of }
import ../spelling/dictionary { Dictionary }
import ../spelling/speller

const phrase_book: Str = embed "news.txt"

fn spelled(habit: Habit, text: Str) -> Text {
  text.words()
    .list()
    .map(word => text_of(habit.misspell(word_of(word)) else word_of(word)))
    .join(" ")
}

test "each habit spoils the words that it should, and spares the last" {
  expect spelled(:doubles('l'), "until melon milk") == "untill mellon milk"
  expect spelled(:halves('r'), "tomorrow very") == "tomorow very"
  expect spelled(:adds_e, "garden news") == "gardene news"
  expect spelled(:drops_e, "lovely letter friend") == "lovly lettr friend"
  expect spelled(:drops_h, "school other") == "scool other"
  expect spelled(:swaps_ie, "friend receive eight") == "freind recieve eight"
  expect spelled(:swaps_le, "table pale") == "tabel pale"
  expect spelled(:mumbles('i', 'a'), "definite little") == "definate little"
}

// The soup never sees what he meant, so it could be sure of the wrong word.
test "whatever habit spoils a word of his news, the soup restores that word or lets it be" {
  english = Dictionary.english()
  var mistaken = Set<Text>(), restored = 0, let_be = 0
  for text in phrase_book.words() {
    meant = plain_word(text) else continue
    for (habit, _) in odds {
      written = habit.misspell(meant) else continue
      match speller.judge(written, english) {
        :wrong(fix) if fix.mended() == meant => restored += 1
        :wrong(fix) =>
          _ = mistaken.add("{text_of(meant)} {text_of(written)} {text_of(fix.mended())}")
        else => let_be += 1
      }
    }
  }

  expect mistaken == Set<Text>()
  expect restored > 5 * let_be > 0
}
