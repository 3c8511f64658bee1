// Saves changes to the records, and wakes whoever follows them.
import error
import tasks
import server/rules
import ./presence
import ./records { database, Records }
import ./refusal { Refusal }
import ./stopwatch

// Runs `apply` on a draft of the records, and waits until its edits are on disk.
pub fn save<T: Copy + Owned>(apply: pure fn(edit Records) -> T fails Refusal uses nothing) -> T {
  notice_changes = database.state().notice_changes()
  _announcement = Announcement { notice_changes }
  database.change(rules.no_caller(), (records, _) => apply(edit records)) catch error.Error(e) {
    Log.line("can't save a change: {e}")
    fail Refusal.down
  }
}

// A change that fails may still have been saved, so the news goes out however it ends.
unique type Announcement { notice_changes: Int } cleanup announce(notice_changes)

fn announce(earlier_notice_changes: Int) {
  if database.state().notice_changes() != earlier_notice_changes { presence.wake_households() }
  presence.facts_changed.wake_all()
}

// Saves a new reading whenever the machine's clock has been set, and runs until it's canceled.
// Otherwise a restart would take that step for time that has passed, or has yet to. Each one would
// then begin the same rests again, or cut them short.
pub fn follow_the_clock() {
  loop {
    var pause = 1s
    reading = stopwatch.reading()
    if database.state().last_reading is some(saved) and reading.is_out_of_step_with(saved) {
      save(records => records.add_reading(reading)) catch _ { pause = 30s }
    }

    if tasks.sleep(pause) is not :woke { return }
  }
}
