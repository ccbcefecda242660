// What the diner has to say. news.txt lists the phrases for each topic, under a heading, and a
// phrase may have gaps for other topics. A gap that's written with a capital is filled with one.
import random { Rng }
import ../spelling/alphabet { capitalized }

const phrase_book: Str = embed "news.txt"

pub type News { topics: Map<Text, List<Text>> }

pub fn News.new() -> News {
  var topics = Map<Text, List<Text>>(), topic = ""
  for line in phrase_book.lines() {
    if line.strip_prefix("# ") is some(heading) {
      topic = heading
    } else if not line.is_blank() {
      for phrase in line.split('|') { topics.get_or_insert(topic, []).push(phrase.trim()) }
    }
  }

  News { topics }
}

pub fn News.opening(self, edit rng: Rng) -> Text { @phrase("opening", edit rng) }

pub fn News.sentence(self, edit rng: Rng) -> Text { @phrase("sentence", edit rng) }

fn News.phrase(self, topic: Str, edit rng: Rng) -> Text {
  phrases = @topics.get(topic.lower_ascii()) else panic("news.txt has a gap with no topic")
  var text = ""
  for piece in phrases[rng.below(phrases.size)].split('}') {
    (words, gap) = piece.cut('{')
    text.add(words)
    if gap is some(inner) { text.add(@phrase(inner, edit rng)) }
  }

  if topic == capitalized(topic) { capitalized(text) } else { text }
}
