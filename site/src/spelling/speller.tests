import ./alphabet { text_of, word_of }

const everyday_words: Str = embed "samples/everyday.txt"
const first_names: Str = embed "samples/first_names.txt"
const short_forms: Str = embed "samples/short_forms.txt"

// Each word as the soup leaves it, with a question mark if it wasn't sure.
fn proofread(text: Str, dictionary: Dictionary) -> Text {
  words = text.words().list().map(word => match judge(word_of(word), dictionary) {
    :right => "{word}"
    :unsure => "{word}?"
    :wrong(fix) => text_of(fix.mended())
  })

  words.join(" ")
}

// Those of the words that the soup would change.
fn changed(words: [Str], dictionary: Dictionary) -> List<Text> {
  words.filter(word => judge(word_of(word), dictionary) is :wrong(_)).map(word => "{word}")
}

test "it mends the usual slips" {
  english = Dictionary.english()
  expect proofread("untill verry comeing picnick", english) == "until very coming picnic"
  expect proofread("lovly tomorow wich goverment", english) == "lovely tomorrow which government"
  expect proofread("recieve freind teh tabel", english) == "receive friend the table"
  expect proofread("seperate definately", english) == "separate definitely"
  expect proofread("becuase stoped comming", english) == "because stopped coming"
}

test "it plucks the last L of untill" {
  expect judge(word_of("untill"), Dictionary.english()) is :wrong(Fix { mend: :pluck(5), .. })
}

test "it leaves a real word alone, even if another was meant" {
  expect proofread("the diner was hopping", Dictionary.english()) == "the diner was hopping"
}

test "it leaves alone a real word that looks like a slip" {
  words = """
    dairy teen striped Brian sacred fist pest crave sliver warp hoop hiss rudder needless finale
    morale haven funding sporting currant mourning sticker taped starred scrapped freed freeing
    padding streamed mustache woolen skillful quarreled ageing
    """
  expect changed(words.words().list(), Dictionary.english()) == []
}

test "it leaves alone the endings of its lookalikes and odd words, and some short everyday ones" {
  words = "aced acing pouched wiling polos polices funnest fro til meta DNA CPU ETA"
  expect changed(words.words().list(), Dictionary.english()) == []
}

// If a new word or a new kind of slip makes this fail, add what it shows to words/lookalikes.
test "it changes none of some thousands of everyday words and first names" {
  set_time_limit(120s)
  words = "{everyday_words} {first_names} {short_forms}"
  expect changed(words.words().list(), Dictionary.english()) == []
}

test "it mends no slip into a lookalike, and a lookalike casts no doubt on a slip" {
  dictionary = Dictionary.of(["stopped"], lookalikes: ["stooped"])
  expect proofread("stooped stoped stoopedd", dictionary) == "stooped stopped stoopedd?"
}

// This is README.md's example of the limit.
test "it still takes a rare word that it doesn't know for a slip" {
  expect proofread("coir", Dictionary.english()) == "choir"
}

test "it lets a word float by if it could be either of two" {
  expect proofread("hopeing", Dictionary.of(["hoping"])) == "hoping"
  expect proofread("dinnr", Dictionary.of(["dinner"])) == "dinner"
  expect proofread("dinerr", Dictionary.of(["diner", "dinnerr"])) == "dinerr?"
}

test "it doesn't guess at strange words, or at near neighbors of words that it knows" {
  expect proofread("xyzzy gnocchi tarn blight", Dictionary.english())
    == "xyzzy? gnocchi? tarn? blight?"
  expect judge([], Dictionary.english()) == :unsure
}

fn would_mend(written: Str, meant: Str) -> Bool {
  proofread(written, Dictionary.of([meant])) == meant
}

// The claims take `is_likely` on trust, so each of its limits has a case on either side here.
test would_mend {
  // A spare letter.
  "redd", "red"           => true
  "iff", "if"             => false
  "shorte", "short"       => true
  "shope", "shop"         => false
  "panick", "panic"       => true
  "epick", "epic"         => false
  "pidgeons", "pigeons"   => true
  "pidgeon", "pigeon"     => false
  "colledge", "college"   => true
  "villagie", "village"   => false
  "especial", "special"   => false

  // A missing one.
  "sory", "sorry"         => true
  "mis", "miss"           => false
  "wil", "will"           => true
  "al", "all"             => false
  "wich", "which"         => true
  "wen", "when"           => false
  "oter", "other"         => false
  "lettr", "letter"       => true
  "latr", "later"         => false
  "suprise", "surprise"   => true
  "libary", "library"     => false
  "elephan", "elephant"   => false
  "nowledge", "knowledge" => false

  // The wrong one.
  "grammer", "grammar"    => true
  "doller", "dollar"      => false
  "grimmar", "grammar"    => false
  "umbrello", "umbrella"  => false
  "surprize", "surprise"  => false
  "grammzr", "grammar"    => false
  "gramaar", "grammar"    => false

  // A muddled pair.
  "teh", "the"            => true
  "hte", "the"            => false
}
