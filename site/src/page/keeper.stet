// Keeps one table's meal in the browser's storage, until another tab opens that table.
import json { Json }
import page
import ../diary { Diary }

pub data Kept { diary: Diary, is_paused: Bool }
Kept is Json { is_saved = true }

// A keeper is `displaced` for good once the table has been opened again, in another tab.
pub type Standing = kept | refused | displaced

// Each keeper leaves its `mark` on the table, in place of the `last_mark`. That has a key of its
// own, so that an older tab's late save can't take the table back. `words_kept` is how many of the
// guest's words were in the last diary that was stored.
pub type Keeper {
  pub readonly seed: Int,
  pub readonly standing: Standing = :kept,
  pub readonly words_kept: Int = 0,
  opened_at: Int,
  mark: Text,
  last_mark: Text?,
}

pub const marks = "keeper/"

fn Keeper.meal_key(self) -> Text { "meal/{@seed}" }

fn mark_key(seed: Int) -> Text { "{marks}{seed}" }

// A mark starts with when its tab opened the table, in milliseconds. Earlier releases left a UUID.
fn time_of(mark: Str) -> Int? { mark.cut(' ').0.to_int() }

// Each mark is as long as a UUID, so that a full storage has room for one in place of another.
const mark_size = 36

pub fn Keeper.new(seed: Int) -> Keeper {
  last_mark = Storage.get(:local, mark_key(seed))

  // It comes after the last mark, even if the clock has been set back since.
  opened_at = max(Int(Clock.now().ms()), time_of(last_mark else "")?.checked_add(1) else 0)
  mark = "{opened_at} {page.uuid()}".first_bytes(mark_size)
  var keeper = Keeper { seed, opened_at, mark, last_mark }
  keeper.hold_the_table()
  keeper
}

// Counts as opening the table again, with the meal that this tab has.
pub fn Keeper.renew(edit self) {
  self = Keeper { ..Keeper.new(@seed), words_kept: @words_kept }
}

fn Keeper.opened_after(self, mark: Str) -> Bool {
  mark == @last_mark or (time_of(mark) is some(time) and time < @opened_at)
}

// If the storage is too full for its mark, it tries again at each save. By then an older tab may
// have found room for its own.
fn Keeper.hold_the_table(edit self) {
  if @standing == :displaced { return }
  found = Storage.get(:local, mark_key(@seed))
  @standing = if found == @mark {
    :kept
  } else if found is some(other) and not @opened_after(other) {
    :displaced
  } else if Storage.set(:local, mark_key(@seed), @mark) {
    :kept
  } else {
    :refused
  }
}

// A table with nothing kept has a new diary. This is none if what's kept can't be read.
pub fn Keeper.open(edit self) -> Kept? {
  text = Storage.get(:local, @meal_key()) else return Kept { diary: Diary.new(), is_paused: false }
  found = try json.try_decode<Kept>(text)
  @words_kept = found.diary.words.size
  found
}

pub fn Keeper.save(edit self, diary: Diary, is_paused: Bool) {
  @hold_the_table()
  if @standing != :kept { return }
  if Storage.set(:local, @meal_key(), json.encode(Kept { diary, is_paused })) {
    @words_kept = diary.words.size
  } else {
    @standing = :refused
  }
}

// Words that are sent in place of those taken back aren't kept until a save succeeds.
pub fn Keeper.forget_words_after(edit self, count: Size) { @words_kept = min(@words_kept, count) }

// A full storage would refuse a new diary, so the old one is removed first.
pub fn Keeper.forget(edit self) {
  @hold_the_table()
  if @standing != :displaced { _ = Storage.set(:local, @meal_key(), none) }
  @words_kept = 0
}
