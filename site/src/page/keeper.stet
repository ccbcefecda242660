// Keeps one table's meal in the browser's storage, until another tab opens that table.
//
// A tab takes a table by leaving its mark there, and looks at the mark before each save. The mark
// has a key of its own, so that an older tab's late save can't take the table back.
import json { Json }
import page
import ../diary { Diary }

pub data Kept { diary: Diary, is_paused: Bool }
Kept is Json { is_saved = true }

pub fn Kept.fresh() -> Kept { Kept { diary: Diary.new(), is_paused: false } }

// A keeper is `displaced` for good once the table has been opened again, in another tab.
pub type Standing = kept | refused | displaced

// `opened_at` is in milliseconds, and `last_mark` is the mark that was on the table then.
pub type Keeper {
  pub readonly seed: Int,
  pub readonly standing: Standing = :kept,
  opened_at: Int,
  uuid: Text,
  last_mark: Text?,
}

pub const marks = "keeper/"

fn meal_key(seed: Int) -> Text { "meal/{seed}" }

fn mark_key(seed: Int) -> Text { "{marks}{seed}" }

// Earlier releases left just a UUID. A mark is as long as one, so that a full storage has room for
// it in place of another.
const mark_size = 36

fn Keeper.mark(self) -> Text { "{@opened_at} {@uuid}".first_bytes(mark_size) }

fn time_of(mark: Str) -> Int? { mark.cut(' ').0.to_int() }

pub fn Keeper.take_table(seed: Int) -> Keeper {
  last_mark = Storage.get(:local, mark_key(seed))

  // It comes after the last mark, even if the clock has been set back since.
  opened_at = max(Int(Clock.now().ms()), time_of(last_mark else "")?.checked_add(1) else 0)
  var keeper = Keeper { seed, opened_at, uuid: page.uuid(), last_mark }
  keeper.hold_the_table()
  keeper
}

// If the storage is too full for its mark, it tries again at each save.
fn Keeper.hold_the_table(edit self) {
  if @standing == :displaced { return }
  found = Storage.get(:local, mark_key(@seed))
  @standing = if found == @mark() {
    :kept
  } else if found is some(other) and not @opened_after(other) {
    :displaced
  } else if Storage.set(:local, mark_key(@seed), @mark()) {
    :kept
  } else {
    :refused
  }
}

fn Keeper.opened_after(self, mark: Str) -> Bool {
  // The mark that was there first is older whatever it says. Its time can't always tell, since an
  // earlier release's has none, and the greatest time has none after it.
  if mark == @last_mark { return true }

  // Any other was left since, but it may be an older tab's, which had been waiting for room.
  time_of(mark) is some(time) and time < @opened_at
}

// A table with nothing kept has a fresh meal. This is none if what's kept can't be read.
pub fn Keeper.read_meal(self) -> Kept? {
  text = Storage.get(:local, meal_key(@seed)) else return Kept.fresh()
  json.try_decode<Kept>(text)
}

// Afterward, its standing is `kept` just if this diary was stored.
pub fn Keeper.save(edit self, diary: Diary, is_paused: Bool) {
  @hold_the_table()
  if @standing != :kept { return }
  is_stored = Storage.set(:local, meal_key(@seed), json.encode(Kept { diary, is_paused }))
  if not is_stored { @standing = :refused }
}

// A full storage would refuse a new diary, so the old one is removed first.
pub fn Keeper.forget_meal(edit self) {
  @hold_the_table()
  if @standing != :displaced { _ = Storage.set(:local, meal_key(@seed), none) }
}
