// This tab's keeper, and what the guest has to be told about what it has and hasn't kept.
import ../diary { Diary }
import ./keeper { Keeper, Kept }

var current: Keeper? = none

// How many of the diary's words, from the first on, have been stored. Only `save` changes it during
// a meal, so that has to follow each change to the diary's words.
var words_kept = 0

pub var words_cut_short = 0  // These were waiting when the last meal ended, and couldn't be kept.
pub var was_unreadable = false
pub live standing = @current?.standing

// Leaves a meal, whose letter showed that `turns_seen` words had had their turn, and returns the
// one that's kept at this table.
pub fn change_table(seed: Int, left: Diary, turns_seen: Size) -> Kept {
  @words_cut_short = left.words.size - max(turns_seen, @words_kept)

  next = Keeper.take_table(seed)
  found = next.read_meal()
  kept = found else Kept.fresh()
  (@current, @was_unreadable, @words_kept) = (next, found is none, kept.diary.words.size)
  kept
}

// Counts as opening the table again, but keeps the meal that this tab has.
pub fn retake_table() {
  @current = @current.map(last => Keeper.take_table(last.seed))
}

pub fn save(diary: Diary, is_paused: Bool) {
  if edit @current is some(ready) { ready.save(diary, is_paused) }

  // If that failed, any words that have just left the diary no longer count, since those that are
  // sent in their place won't have been stored.
  words = diary.words.size
  @words_kept = if @standing == :kept { words } else { min(@words_kept, words) }
}

pub fn forget_meal() {
  if edit @current is some(ready) { ready.forget_meal() }
  clear_notices()
}

pub fn clear_notices() { (@words_cut_short, @was_unreadable) = (0, false) }
