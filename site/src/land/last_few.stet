// A spot and a named place both list just the last few words that shaped them.
import ./bowl { Correction }

pub const most_words_listed = 6

// Whether `latest` has the last six corrections, newest first. The number is README.md's.
pub spec fn is_last_few(latest: [Correction], all: [Correction]) -> Bool {
  latest.size == min(all.size, 6)
    and every age in 0..latest.size { latest[age] == all[all.size - 1 - age] }
}
