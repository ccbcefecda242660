// The diner writes faster than anyone can read, so a sentence or two is copied out now and then.
import ./meal { Floater }

const least_words = 8
const seconds_shown = 9.0

// `finished_at` is none while words are still being copied.
pub type Excerpt {
  pub readonly words: List<Floater> = [],
  finished_at: F64? = none,
  is_between_sentences: Bool = true,
}

pub fn Excerpt.new() -> Excerpt { Excerpt {} }

pub fn Excerpt.overhear(edit self, word: Floater) {
  if @finished_at is some(time)
      and word.risen_at - time >= seconds_shown
      and @is_between_sentences {
    (@words, @finished_at) = ([], none)
  }

  @is_between_sentences = word.text.ends_with(".") or word.text.ends_with("?")
  if @finished_at is not none { return }
  @words.push(word)
  if @is_between_sentences and @words.size >= least_words { @finished_at = word.risen_at }
}
