import ./helpers/meals { to_mum }

type Milliseconds = Int where 0 <= it <= 7500
type Slice = Int where 1 <= it <= 30

table Phrase | text: Str {
  right      | "soup"
  spare      | "(untill)"
  missing    | "“LOVLY!”"
  trade      | "Definately"
  no_pasta   | "42 🍅"
  several    | " freind  verry\txyzzy\n"
  long       | "an unquestionably incomprehensible misunderstanding"
  blank      | " "
}

type Step = frame(Milliseconds) | send(Phrase) | take_back | come_back(Slice)
type Steps = List<Step> where it.size <= 12

fn restored(diary: Diary, seed: Int, slice: F64) -> Meal {
  var dinner = Meal.new(seed)
  while not diary.replay(edit dinner, slice) {}
  dinner
}

fn expect_alike(one: Meal, other: Meal) {
  expect one.seconds == other.seconds
  expect one.turns == other.turns and one.guest_words == other.guest_words
  expect one.afloat == other.afloat and one.excerpt.words == other.excerpt.words
  expect one.diner.habits == other.diner.habits and one.diner.lessons == other.diner.lessons
  (soup, other_soup) = (one.country.bowl, other.country.bowl)
  expect soup.corrections == other_soup.corrections and soup.piles == other_soup.piles
  expect one.country.chronicle.places(soup) == other.country.chronicle.places(other_soup)
}

// The meal that stays has no diary, and is handed each frame and each line as it comes. It's told
// of no waits, since its diner really did wait.
test "a meal that's left and come back to is the one that stayed" (seed: Int, steps: Steps) {
  set_time_limit(960s)
  var stayed = Meal.new(seed), dinner = Meal.new(seed), diary = Diary.new()
  for step in steps + [:frame(7500)] {
    match step {
      :frame(time) => {
        stayed.advance(F64(time) / 1000)
        diary.pass(F64(time) / 1000)
        expect diary.replay(edit dinner, 8)
      }
      :send(phrase) => {
        stayed.take_dictation(phrase.text)
        diary.write(phrase.text)
        expect diary.replay(edit dinner, 8)
      }
      :take_back => {
        stayed.take_back([])
        diary.take_back(dinner.turns.size)
        expect diary.replay(edit dinner, 8)
      }
      :come_back(slice) => {
        diary = json.decode<Diary>(json.encode(diary))
        dinner = restored(diary, seed, F64(slice) / 3)
      }
    }
  }

  expect_alike(dinner, stayed)
}

test "an hour comes back pile for pile, and ten minutes on it has the record of one that stayed" {
  set_time_limit(960s)
  var stayed = Meal.new(143), diary = Diary.new()
  for frame in 0..7000 {
    if frame % 3000 == 1 {
      stayed.take_dictation(to_mum)
      diary.write(to_mum)
    }

    stayed.advance(3600.0 / 7000)
    diary.pass(3600.0 / 7000)
  }

  var dinner = restored(json.decode<Diary>(json.encode(diary)), 143, 8)
  expect dinner.turns.size == 36
  expect_alike(dinner, stayed)
  dinner.advance(600)
  stayed.advance(600)
  expect_alike(dinner, stayed)
}

// One of these waits on a fresh line, one for a word to sink, and one with nothing afloat.
test "whenever words are taken back, what's sent next comes up alike in a meal that's restored" {
  set_time_limit(480s)
  line = each("untill the the the unquestionably lovly", "{"ab".repeat(20)} ".repeat(4), "1 2 3 4")
  for tenths in 0..60 by 5 {
    var diary = Diary.new(), stayed = Meal.new(143)
    diary.pass(2)
    diary.write(line)
    diary.pass(F64(tenths) / 10)
    expect diary.replay(edit stayed, 8)
    diary.take_back(stayed.turns.size)
    diary.pass(F64(tenths % 2))
    diary.write("a verry")
    diary.pass(20)
    expect diary.replay(edit stayed, 30)
    expect_alike(restored(json.decode<Diary>(json.encode(diary)), 143, 8), stayed)
  }
}

test "words that were taken back leave the same diary, whatever they were" {
  var diary = Diary.new(), dinner = Meal.new(143)
  diary.pass(1)
  diary.write("42")
  diary.pass(0.25)
  diary.write(each("7", "my secret is 1234", "x".repeat(1000)))
  diary.pass(0.5)
  expect diary.replay(edit dinner, 8)
  for _ in 0..2 { diary.take_back(dinner.turns.size) }
  expect json.encode(diary)
    == `{"words":[{"second":1,"text":"42"}],"seconds":1.75,"waits":[{"from":1.25,"until":1.75}]}`
}

test "words that are taken back and replaced within one frame never come up" {
  var diary = Diary.new(), dinner = Meal.new(143)
  diary.write("soup untill lovly")
  diary.pass(0.25)
  expect diary.replay(edit dinner, 8)
  for line in ["parcell verry", "and bread"] {
    diary.take_back(dinner.turns.size)
    diary.write(line)
  }

  diary.pass(8)
  expect diary.replay(edit dinner, 8)
  expect dinner.turns.map(turn => turn.text()) == ["soup", "and", "bread"]
  expect dinner.country.bowl.corrections.all(one => one.writer == :diner)
}

test "a word that's sent while the meal is catching up goes in at the end" {
  var diary = Diary.new(), dinner = Meal.new(143)
  diary.write("untill")
  diary.pass(30)
  expect not diary.replay(edit dinner, 8) and dinner.seconds == 8
  diary.write("lovly")
  while not diary.replay(edit dinner, 8) { expect dinner.words_sent() == 1 }
  expect dinner.seconds == 30 and dinner.guest_words.stand_in() == ["lovly"]
}

test "whatever is typed can be read back" (line: Text) {
  var diary = Diary.new()
  diary.pass(0.1)
  diary.write(line)
  expect json.try_decode<Diary>(json.encode(diary)) == diary
}

test "a diary that no meal could have left can't be read" {
  expect json.try_decode<Diary>(`{"words":[{"second":1,"text":"a"}],"seconds":2}`) is not none
  text = each(
    `{}`,
    `{"words":[],"seconds":-1}`,
    `{"words":[],"seconds":1e999}`,
    `{"words":[{"second":3,"text":"a"}],"seconds":2}`,
    `{"words":[{"second":-1,"text":"a"}],"seconds":2}`,
    `{"words":[{"second":1,"text":""}],"seconds":2}`,
    `{"words":[{"second":1,"text":"a b"}],"seconds":2}`,
    `{"words":[],"seconds":2,"waits":[{"from":1,"until":3}]}`,
    `{"words":[],"seconds":2,"waits":[{"from":2,"until":1}]}`,
    `{"words":[{"second":1,"text":"a"},{"second":0,"text":"b"}],"seconds":2}`,
  )
  expect json.try_decode<Diary>(text) is none
}

// Browsers hold diaries from earlier releases. If a change to the diner, the dictionary or the land
// fails this, then it would also hand those guests a meal that they never had.
test "a diary from the first release that kept one still gives the same record" {
  set_time_limit(240s)
  diary = json.decode<Diary>(
    `{"words":[{"second":1.5,"text":"untill"},{"second":200.25,"text":"Definately"}],"seconds":400}`
  )
  record = restored(diary, 143, 8).country.bowl.corrections
  expect record.size == 3818
  expect record.sum(one => (one.stranded_at else 0) + (one.quarried_at else 0)) == 14_157_386
}
