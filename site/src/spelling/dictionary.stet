// The words that the soup knows. The lists in words/ have their plain forms, and their regular
// endings are added here.
import ./alphabet { Letter, Word, word_of }

const nouns: Str = embed "words/nouns.txt"
const verbs: Str = embed "words/verbs.txt"
const adjectives: Str = embed "words/adjectives.txt"

// Their past forms are among the others, which take no endings.
const irregular_verbs: Str = embed "words/irregular_verbs.txt"
const others: Str = embed "words/others.txt"

// Real words that are one likely slip from a word above, as they stand or with an ending: "dairy"
// from "diary", or "striped" from "stripped".
const lookalike_nouns: Str = embed "words/lookalikes/nouns.txt"
const lookalike_verbs: Str = embed "words/lookalikes/verbs.txt"
const lookalike_adjectives: Str = embed "words/lookalikes/adjectives.txt"
const lookalike_others: Str = embed "words/lookalikes/others.txt"
const lookalike_names: Str = embed "words/lookalikes/names.txt"

// The soup mends slips into its `words`. It knows the `lookalikes` only so as to leave them alone,
// or else "stooped" would make it unsure of "stoped".
pub type Dictionary { words: Set<Word>, lookalikes: Set<Word> }

pub fn Dictionary.english() -> Dictionary {
  var words = forms(nouns, verbs, adjectives, others)
  for verb in irregular_verbs.words() { words.extend([verb, with_s(verb), with_ing(verb)]) }

  uninflected = "{lookalike_others} {lookalike_names}"
  lookalikes = forms(lookalike_nouns, lookalike_verbs, lookalike_adjectives, uninflected)
  Dictionary.of(words, lookalikes: lookalikes)
}

pub fn Dictionary.of(words: [Text], lookalikes: [Text] = []) -> Dictionary {
  Dictionary {
    words: Set.of(words.map(word => word_of(word))),
    lookalikes: Set.of(lookalikes.map(word => word_of(word))),
  }
}

pub fn Dictionary.knows(self, word: Word) -> Bool { @words.has(word) or @lookalikes.has(word) }

// Whether a slip may be mended into this word.
pub fn Dictionary.suggests(self, word: Word) -> Bool { @words.has(word) }

fn forms(noun_list: Str, verb_list: Str, adjective_list: Str, uninflected: Str) -> List<Text> {
  var all = List<Text>()
  for noun in noun_list.words() { all.extend([noun, with_s(noun)]) }
  for verb in verb_list.words() {
    all.extend([verb, with_s(verb), with_ing(verb), ending(verb, "ed")])
  }

  for other in uninflected.words() { all.push(other) }
  for adjective in adjective_list.words() {
    all.extend([adjective, with_ly(adjective)])
    if takes_er(adjective) {
      all.extend([ending(adjective, "er"), ending(adjective, "est")])
    }
  }

  all
}

fn with_s(word: Str) -> Text {
  if turns_y_to_i(word) { return ending(word, "es") }
  hisses = ["s", "x", "z", "ch", "sh"].any(sound => word.ends_with(sound))
  if hisses { "{word}es" } else { "{word}s" }
}

fn with_ing(verb: Str) -> Text {
  if verb.strip_suffix("ie") is some(stem) { return "{stem}ying" }
  if ["y", "ee", "ye"].any(end => verb.ends_with(end)) { "{verb}ing" } else { ending(verb, "ing") }
}

fn with_ly(adjective: Str) -> Text {
  if adjective.ends_with("ic") { return "{adjective}ally" }
  if adjective.ends_with("ll") { return "{adjective}y" }
  if adjective.ends_with("le") and outline(adjective).ends_with("ccv") {
    return "{without_last(adjective)}y"
  }

  if turns_y_to_i(adjective) and adjective.size > 3 { return "{without_last(adjective)}ily" }
  "{adjective}ly"
}

// A short adjective takes -er and -est if it has one run of vowels, not counting a final E or Y.
// The few others that do, such as "clever", have those forms among the `others`.
fn takes_er(adjective: Str) -> Bool {
  shape = outline(adjective.strip_suffix("e") else adjective)
  adjective.size <= 6 and shape.split('c').list().count(run => not run.is_empty()) <= 1
}

// Adds an ending that begins with a vowel, as in "hoped", "hurried" and "hopped".
fn ending(word: Str, suffix: Str) -> Text {
  if word.ends_with("e") { return without_last(word) + suffix }
  if turns_y_to_i(word) { return "{without_last(word)}i{suffix}" }
  if doubles_last_letter(word) { return "{word}{word[word.size - 1..]}{suffix}" }
  word + suffix
}

fn turns_y_to_i(word: Str) -> Bool { word.ends_with("y") and outline(word).ends_with("cc") }

fn doubles_last_letter(word: Str) -> Bool {
  shape = outline(word)
  shape.ends_with("cvc")
    and shape.bytes.count(kind => kind == 'v') == 1
    and word[word.size - 1] is not 'w' | 'x' | 'y'
}

// A word's consonants and vowels, so that "stop" is "ccvc".
fn outline(word: Str) -> Text {
  word_of(word).map(letter => if alphabet.is_vowel(letter) { "v" } else { "c" }).join("")
}

fn without_last(word: Str) -> Str { word[..word.size - 1] }
