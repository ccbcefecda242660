// What the diner has to say. news.txt lists the phrases for each topic, under a heading, and a
// phrase may have gaps for other topics. A gap that's written with a capital is filled with one.
import random { Rng }
import ../spelling/alphabet { capitalized }

const phrase_book: Str = embed "news.txt"

pub type News { topics: Map<Text, List<Text>> }

pub fn News.new() -> News {
  var topics = Map<Text, List<Text>>(), topic = ""
  for line in phrase_book.lines() {
    if line.strip_prefix("# ") is some(heading) {
      topic = heading
    } else if not line.is_blank() {
      for phrase in line.split('|') { topics.get_or_insert(topic, []).push(phrase.trim()) }
    }
  }

  News { topics }
}

pub fn News.opening(self, edit rng: Rng) -> Text { @fill(@pick("opening", edit rng), edit rng) }

// Several versions of one sentence, which differ in how its gaps are filled.
pub fn News.drafts(self, count: Size, edit rng: Rng) -> List<Text> {
  outline = @pick("sentence", edit rng)
  List.filled_by(count, _ => @fill(outline, edit rng))
}

fn News.pick(self, topic: Str, edit rng: Rng) -> Text {
  phrases = @topics.get(topic) else panic("news.txt has a gap with no topic")
  phrases[rng.below(phrases.size)]
}

fn News.fill(self, phrase: Str, edit rng: Rng) -> Text {
  var text = ""
  for piece in phrase.split('}') {
    (words, gap) = piece.cut('{')
    text.add(words)
    topic = gap else continue
    filling = @fill(@pick(topic.lower_ascii(), edit rng), edit rng)
    text.add(if topic == capitalized(topic) { capitalized(filling) } else { filling })
  }

  text
}
