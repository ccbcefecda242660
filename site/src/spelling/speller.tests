import ./alphabet { text_of, word_of }

// Each word as the soup leaves it, with a question mark if it wasn't sure.
fn proofread(text: Str, dictionary: Dictionary) -> Text {
  words = text.words().list().map(word => match judge(word_of(word), dictionary) {
    :right => "{word}"
    :unsure => "{word}?"
    :wrong(fix) => text_of(fix.mended())
  })

  words.join(" ")
}

test "it mends the usual slips" {
  english = Dictionary.english()
  expect proofread("untill verry comeing picnick", english) == "until very coming picnic"
  expect proofread("lovly tomorow wich goverment", english) == "lovely tomorrow which government"
  expect proofread("recieve freind teh tabel", english) == "receive friend the table"
  expect proofread("seperate definately", english) == "separate definitely"
}

test "it plucks the last L of untill" {
  expect judge(word_of("untill"), Dictionary.english()) is :wrong(Fix { mend: :pluck(5), .. })
}

test "it leaves a real word alone, even if another was meant" {
  expect proofread("the diner was hopping", Dictionary.english()) == "the diner was hopping"
}

test "it lets a word float by if it could be either of two" {
  expect proofread("hopeing", Dictionary.of(["hoping"])) == "hoping"
  expect proofread("dinnr", Dictionary.of(["dinner"])) == "dinner"
  expect proofread("dinerr", Dictionary.of(["diner", "dinnerr"])) == "dinerr?"
}

test "it doesn't guess at strange words, or at near neighbors of words that it knows" {
  expect proofread("xyzzy gnocchi tarn blight", Dictionary.english())
    == "xyzzy? gnocchi? tarn? blight?"
  expect judge([], Dictionary.english()) == :unsure
}
