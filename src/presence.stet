// Who is connected now. None of this is saved, so a departure never waits for the disk.
import shared_state { SharedState, Table, Visitor }
import tasks
import ./people { Person }

pub shared port Online = SharedState<Presence>

data Session { id: Int, person: Person }

// A person has one session at most, which is kept under their name.
pub type Presence { sessions: Table<Text, Session> = Table(), next_session: Int = 0 }

fn Presence.visit_tables(edit self, edit visitor: Visitor) { @sessions.visit(edit visitor) }

pub fn new() -> SharedState<Presence> { shared_state.new(Presence {}, Presence.visit_tables) }

// ## Arriving and leaving

// A connection's hold on its session. However the connection ends, even in a panic, this is
// dropped, and the person leaves.
pub unique type Seat { pub readonly person: Person, session: Int } cleanup leave(person, session)

// A phone that lost its signal calls again before we notice, so a new session replaces an old one.
pub fn join(person: Person) -> Seat {
  session = shared_state.change(Online, (presence, tx) => {
    id = presence.next_session
    presence.next_session += 1
    presence.sessions.put(person.name, Session { id, person })
    tx.wake_all(news_for(person))
    id
  })

  Seat { person, session }
}

fn leave(person: Person, session: Int) {
  shared_state.change(Online, (presence, _) => {
    if presence.has_session(person, session) { presence.sessions.remove(person.name) }
  })
}

pub fn Seat.is_replaced(self) -> Bool {
  not shared_state.read(Online, presence => presence.has_session(@person, @session))
}

fn Presence.has_session(self, person: Person, id: Int) -> Bool {
  @sessions.get(person.name) is some(session) and session.id == id
}

// ## Waking connections

const news = tasks.Notify.new()

// Returns what a person's connection waits on.
pub fn news_for(person: Person) -> tasks.Notify { news.derive_from_text(person.name) }

pub fn wake_everyone() {
  for name in shared_state.read(Online, presence => presence.sessions.keys()) {
    news.derive_from_text(name).wake_all()
  }
}
