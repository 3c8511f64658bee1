// The paths that have been closed since the broker started. A bridge that has washed out is gone
// whether or not the disk can say so, and a path is closed if either this or the records have it.
import shared_state { SharedState, Table, Visitor }
import tasks
import ./presence

pub shared port Closed = SharedState<Closures>

// Each CLOSE or OPEN is given a turn as it begins, and they're numbered in that order.
pub type Closures {
  revision: Int = 0,  // This goes up whenever a path is added or removed.
  last_turn: Int = 0,
  closed_by: Table<Text, Int> = Table(),   // the turn of each path's latest CLOSE
  unfinished: Table<Int, Text> = Table(),  // the path of each turn that hasn't ended
}

fn Closures.visit_tables(edit self, edit visitor: Visitor) {
  @closed_by.visit(edit visitor)
  @unfinished.visit(edit visitor)
}

pub fn new() -> SharedState<Closures> { shared_state.new(Closures {}, Closures.visit_tables) }

pub fn revision() -> Int { shared_state.read(Closed, closures => closures.revision) }

pub fn path_names() -> List<Text> {
  shared_state.read(Closed, closures => closures.closed_by.keys())
}

// ## Taking turns

// The store may save overlapping changes in either order, so those for one path wait in line.
// However a request ends, this is dropped, and the next one goes ahead.
pub unique type Turn { path: Text, number: Int } cleanup end_turn(number)

const turn_ended = tasks.Notify.new()

// A CLOSE takes effect here, before it waits for anything.
pub fn begin_turn(path: Str, is_open: Bool) -> Turn {
  number = shared_state.change(Closed, (closures, tx) => {
    tx.wake_all(presence.facts_changed)
    closures.begin_turn(path, is_open)
  })

  Turn { path, number }
}

// Returns the turn's number.
fn Closures.begin_turn(edit self, path: Str, is_open: Bool) -> Int {
  claim result == @last_turn and result > old @last_turn

  // A CLOSE closes its path, and an OPEN that has only begun opens nothing.
  claim @closed_by.get(path) == if is_open { (old self).closed_by.get(path) } else { result }
  claim @differs_only_for(old self, path)

  @last_turn += 1
  @unfinished.put(@last_turn, path)
  if not is_open {
    if not @closed_by.has(path) { @revision += 1 }
    @closed_by.put(path, @last_turn)
  }

  @last_turn
}

// Waits until every earlier turn for this path has ended. Returns false if the task is canceled.
pub fn Turn.wait(self) -> Bool {
  turn_ended.wait_until(() => shared_state.read(Closed, closures => {
    not closures.unfinished.any((number, path) => path == @path and number < @number)
  }))
}

fn end_turn(number: Int) {
  shared_state.change(Closed, (closures, tx) => {
    closures.unfinished.remove(number)
    tx.wake_all(turn_ended)
  })
}

// ## Opening

// Call this once the turn's OPEN is on disk.
pub fn Turn.open_path(self) {
  shared_state.change(Closed, (closures, tx) => {
    closures.open_path(@path, @number)
    tx.wake_all(presence.facts_changed)
  })
}

fn Closures.open_path(edit self, path: Str, turn: Int) {
  // An OPEN undoes the CLOSEs that began before it, and never one that began later.
  claim @closed_by.has(path) == ((old self).closed_by.get(path) is some(close) and close >= turn)
  claim if @closed_by.has(path) { identical(self, old self) }
  claim @differs_only_for(old self, path) and @last_turn == old @last_turn

  if @closed_by.get(path) is some(close) and close < turn {
    @revision += 1
    @closed_by.remove(path)
  }
}

// No other path has changed, and the revision shows whether this one has. A repeated CLOSE
// doesn't count, so someone who keeps trying on a bad disk calls for no new board.
spec fn Closures.differs_only_for(self, before: Closures, path: Text) -> Bool {
  @revision
      == before.revision + (if @closed_by.has(path) == before.closed_by.has(path) { 0 } else { 1 })
    and every other: Text {
      other == path or @closed_by.get(other) == before.closed_by.get(other)
    }
}
