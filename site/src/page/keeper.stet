// Keeps one table's meal in the browser's storage.
import json { Json }
import ../diary { Diary }

pub data Kept { diary: Diary, is_paused: Bool }
Kept is Json { is_saved = true }

pub type Standing = kept | refused

// `words_kept` is how many of the guest's words were in the last diary that was stored.
pub type Keeper {
  pub readonly seed: Int,
  pub readonly standing: Standing = :kept,
  pub readonly words_kept: Int = 0,
}

fn Keeper.meal_key(self) -> Text { "meal/{@seed}" }

pub fn Keeper.new(seed: Int) -> Keeper { Keeper { seed } }

// A table with nothing kept has a new diary. This is none if what's kept can't be read.
pub fn Keeper.open(edit self) -> Kept? {
  text = Storage.get(:local, @meal_key()) else return Kept { diary: Diary.new(), is_paused: false }
  found = try json.try_decode<Kept>(text)
  @words_kept = found.diary.words.size
  found
}

pub fn Keeper.save(edit self, diary: Diary, is_paused: Bool) {
  is_stored = Storage.set(:local, @meal_key(), json.encode(Kept { diary, is_paused }))
  @standing = if is_stored { :kept } else { :refused }
  if is_stored { @words_kept = diary.words.size }
}
