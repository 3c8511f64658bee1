// Keeps the latest board. A new one is made when someone asks and the facts have moved on, so
// nobody is shown a stale board, and a burst of changes costs only one.
import shared_state { SharedState }
import ./board { Board, Contact, Facts }
import ./presence { Online, Presence }
import ./records { database, Records }
import ./village { Village }

pub shared port Latest = SharedState<Cache>

pub type Cache { version: Version?, board: Frozen<Board> }

// This differs after any change to what's saved or to who is connected.
pub data Version { records: Int, presence: Int }

pub fn new(village: Frozen<Village>) -> SharedState<Cache> {
  shared_state.new(Cache { version: none, board: Frozen.of(Board(village)) })
}

pub fn version() -> Version {
  Version {
    records: database.state().revision,
    presence: shared_state.read(Online, online => online.revision),
  }
}

// Nothing here waits, so the facts can't change partway through.
pub fn board() -> Frozen<Board> {
  cache = shared_state.read(Latest, kept => copy kept)
  now = version()
  if cache.version == now { return cache.board }

  saved = database.state()
  facts = shared_state.read(Online, online => gather_facts(cache.board.village(), saved, online))
  fresh = Frozen.of(cache.board.next(facts))
  shared_state.change(Latest, (kept, _) => { kept = Cache { version: now, board: fresh } })
  fresh
}

fn gather_facts(village: Village, saved: Records, online: Presence) -> Facts {
  Facts {
    notices: saved.live_notices(),
    contacts: village.households.map(household => Contact {
      receipts: saved.receipts_of(household.name),
      listening_from: online.listening_from(household.name),
    }),
    offers: online.pledges()
      .map(pledge => pledge.remainder(saved.round_of(pledge.offer.volunteer), village)),
    closed: Set.of(saved.closed_path_names()),
  }
}
