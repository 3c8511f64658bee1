// Keeps the board up to date. One task makes each new board, so a burst of changes costs only a
// few.
import cores
import shared_state { SharedState }
import tasks
import server/saved_state
import ./board { Board, Contact, Facts }
import ./closures
import ./going
import ./misses { Elapsed }
import ./presence { Online }
import ./records { database, Records }
import ./stopwatch
import ./village { Village }

pub shared port Latest = SharedState<Edition>

// A board, and the version of the facts that it was made from. It expires when a rest ends.
pub data Edition { version: Version, board: Frozen<Board>, expires: Elapsed? = none }

// This differs after any change to what's saved, to who is connected or to what's closed, and once
// the last board has expired.
pub data Version { records: Int, presence: Int, closures: Int, expiries: Int }

pub fn new(village: Frozen<Village>) -> SharedState<Edition> {
  before_any = Version { records: -1, presence: -1, closures: -1, expiries: 0 }
  shared_state.new(Edition {
    version: before_any,
    board: Frozen.of(Board(village, stopwatch.timing())),
  })
}

pub fn version() -> Version {
  edition = last_made()
  Version {
    records: database.state().revision,
    presence: shared_state.read(Online, online => online.revision),
    closures: closures.revision(),
    expiries: edition.version.expiries + Int(edition.time_left() <= 0s),
  }
}

fn Edition.time_left(self) -> Duration {
  if @expires is some(time) { time - stopwatch.timing().now } else { forever }
}

// ## Reading

// Returns none while the board is older than `oldest`, in which case a newer one is on its way.
// Later changes don't hold it back, since they may come faster than boards do.
pub fn since(oldest: Version) -> Edition? {
  claim if result is some(edition) {
    edition.version.presence >= oldest.presence
      and edition.version.records >= oldest.records
      and edition.version.closures >= oldest.closures
  }

  edition = last_made()
  is_recent = edition.version.presence >= oldest.presence
    and edition.version.records >= oldest.records
    and edition.version.closures >= oldest.closures
  if is_recent { edition } else { none }
}

// Returns the paths that are closed on this board, and any that have closed since it was begun.
pub fn Edition.paths_to_avoid(self) -> Set<Text> {
  claim every path in @board.plan.terrain.closed { result.has(path) }

  // It has all that are closed now, unless no path has changed, saved or not.
  claim (last closed_paths returned closed and every path in closed { result.has(path) })
    or (last saved_state.Database<Records>.state returned saved
      and @version.records > saved.revision_before_path_change
      and last closures.revision returned current
      and @version.closures == current)

  planned = @board.plan.terrain.closed
  if @version.has_every_path_change() { return planned }
  planned.union(Set.of(closed_paths().filter(path => not planned.has(path)).sorted()))
}

// This spares each of a board's readers a look at every closed path. Those are kept in two places,
// and neither's counter sees a change to the other. A CLOSE counts in memory before it's saved, and
// may never be. The records change only as a save ends, which may be after its request has given
// up, and they alone have the closures from before a restart.
fn Version.has_every_path_change(self) -> Bool {
  // `revision` goes up with every receipt too, so the records mark their last change to a path.
  has_saved_ones = @records > database.state().revision_before_path_change
  has_saved_ones and @closures == closures.revision()
}

// A path may be listed twice.
fn closed_paths() -> List<Text> { database.state().closed_path_names() + closures.path_names() }

// Waits for a board that has every change so far. Returns none if the task is canceled.
pub fn fresh_board() -> Frozen<Board>? {
  now = version()
  _ = presence.new_board.wait_until(() => since(now) is not none)
  since(now)?.board
}

fn last_made() -> Edition { shared_state.read(Latest, edition => copy edition) }

// ## Making

// Runs until it's canceled.
pub fn keep_up_to_date() {
  while wait_for_change() {
    release(make_edition() else return)

    // Rest for as long as the board's followers take to read it. In a busy hour they then leave
    // half of the time to the households' phones, and in a quiet one this is no delay.
    started = Clock.monotonic()
    _ = tasks.sleep(0s)
    if tasks.sleep(Clock.monotonic() - started) is not :woke { return }
  }
}

// Returns false if the task is canceled.
fn wait_for_change() -> Bool {
  loop {
    timeout = max(last_made().time_left(), 0s)
    if presence.facts_changed.wait_until(timeout, () => last_made().version != version()) {
      return true
    }

    if tasks.is_canceled() { return false }
  }
}

fn make_edition() -> Edition? {
  previous = last_made().board

  // There's no wait between these two, so the version is that of the facts.
  now = version()
  facts = gather_facts(previous.village())
  cores.compute(() => {
    board = Frozen.of(previous.next(facts))
    Edition { version: now, expires: board.next_rest_end(), board }
  })
}

// Hands a board out to its readers, or drops it if a GOING has overtaken it.
fn release(edition: Edition) {
  if going.is_overlooked_by(edition.board.plan) { return }

  shared_state.change(Latest, (kept, tx) => {
    kept = edition
    tx.wake_all(presence.new_board)
  })
}

fn gather_facts(village: Village) -> Facts {
  saved = database.state()
  closed = closed_paths()
  timing = stopwatch.timing()
  shared_state.read(Online, online => Facts {
    notices: saved.live_notices(),
    contacts: village.households.map(household => Contact {
      receipts: saved.receipts_of(household.name),
      listening_from: online.listening_from(household.name),
      misses: saved.misses_of(household.name),
    }),
    offers: online.pledges().map(pledge => pledge.remainder(saved)),
    closed: Set.of(closed.sorted()),
    timing,
  })
}
