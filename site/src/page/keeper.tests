// Several tabs' keepers at one table, taking turns in any order.
import clock { FakeClock }
import tasks
import uuid

type Tab = Int where 0 <= it < 3
type Step = open(Tab) | save(Tab) | forget(Tab) | close(Tab) | fill | make_room | clear_site_data

fn open_table() -> Keeper {
  Window.uuid.answer_next(uuid.v4(Random.bytes(16)).text())
  Keeper.take_table(143)
}

// Each tab's letter is just its number.
fn save(edit keeper: Keeper, tab: Tab) {
  var diary = Diary.new()
  diary.write("{tab}")
  keeper.save(diary, is_paused: false)
}

test "of the tabs at a table, the one that was opened last is kept, once there's room" (
  starts_full: Bool,
  steps: List<Step>,
) {
  var storage = page.FakeStorage.new(), keepers = Map<Tab, Keeper>(), newest: Tab? = none
  storage.is_full = starts_full
  for step in steps {
    _ = tasks.sleep(1ms)
    match step {
      :open(tab) => {
        with Storage = edit storage { keepers[tab] = open_table() }
        newest = tab
      }
      :save(tab) => if edit keepers.get(tab) is some(open) {
        with Storage = edit storage { save(edit open, tab) }
      }
      :forget(tab) => if edit keepers.get(tab) is some(open) {
        with Storage = edit storage { open.forget_meal() }
      }
      :close(tab) => _ = keepers.swap_remove(tab)
      :fill => storage.is_full = true
      :make_room => storage.is_full = false
      :clear_site_data => storage = page.FakeStorage.new()
    }
  }

  // Each saves twice, since one may only hear of another the second time.
  last = newest else return
  if not keepers.has(last) { return }
  storage.is_full = false
  with Storage = edit storage {
    for tab in keepers.keys() + keepers.keys() { save(edit keepers[tab], tab) }
    for tab, open in keepers {
      expect open.standing == if tab == last { :kept } else { :displaced }
    }

    kept = json.decode<Kept>(Storage.get(:local, "meal/143") else "")
    expect kept.diary.words.map(word => word.text) == ["{last}"]
  }
}

test "a tab that opens later takes the table, though the clock was set back in between" {
  var storage = page.FakeStorage.new()
  with Storage = edit storage {
    var first = open_table()
    var second = with Clock = FakeClock { ms: 1_000 } { open_table() }
    for _ in 0..2 {
      save(edit first, 0)
      save(edit second, 1)
    }

    expect first.standing == :displaced and second.standing == :kept
  }
}

// The first is what earlier releases left. A full storage only takes a mark that's no longer.
test "any mark that was left on a table is replaced" {
  left = each("0b7e9c1a-52d4-4f0e-9a6b-3c8d1e2f4a5b", "", "-1 x", "9223372036854775807 x")
  var storage = page.FakeStorage.new()
  with Storage = edit storage {
    expect Storage.set(:local, "keeper/143", left)
    expect open_table().standing == :kept
    expect Storage.get(:local, "keeper/143") is some(mark) and mark != left and mark.size <= 36
  }
}
