// Who is connected now. None of this is saved, so a departure never waits for the disk.
import shared_state { SharedState, Table, Visitor }
import tasks
import ./people { Person, Role }
import ./pledge { Pledge }
import ./records { NoticeId }

pub shared port Online = SharedState<Presence>

// `first_notice` is the number of the first notice to be published after the session began.
data Session {
  id: Int,
  role: Role,
  first_notice: NoticeId,
  pledge: Pledge? = none,
  is_withdrawn: Bool = false,  // There was a pledge, and no other has taken its place.
}

// A person has one session at most, which is kept under their name.
pub type Presence {
  pub readonly revision: Int = 0,  // This goes up with every change.
  sessions: Table<Text, Session> = Table(),
}

fn Presence.visit_tables(edit self, edit visitor: Visitor) { @sessions.visit(edit visitor) }

pub fn new() -> SharedState<Presence> { shared_state.new(Presence {}, Presence.visit_tables) }

// Returns none unless the household's own phone is connected. If it has no token, a volunteer or a
// member of the committee may have the same name.
pub fn Presence.listening_from(self, household: Str) -> NoticeId? {
  claim (result is not none) == (@sessions.get(household)?.role == :household)

  session = try @sessions.get(household)
  if session.role is :household { session.first_notice } else { none }
}

// Returns the pledges in the order of the volunteers' names.
pub fn Presence.pledges(self) -> List<Pledge> {
  var pledges = List<Pledge>()
  @sessions.each((_, session) => {
    if session.pledge is some(pledge) { pledges.push(pledge) }
  })

  pledges.sorted_by(pledge => pledge.offer.volunteer)
}

// ## Arriving and leaving

// A connection's hold on its session. However the connection ends, even in a panic, this is
// dropped, and the person leaves.
pub unique type Seat { pub readonly person: Person, session: Int } cleanup leave(person, session)

// A phone that lost its signal calls again before we notice, so a new session replaces an old one.
pub fn join(person: Person, first_notice: NoticeId) -> Seat {
  session = shared_state.change(Online, (presence, tx) => {
    presence.revision += 1
    id = presence.revision
    presence.sessions.put(person.name, Session { id, role: person.role, first_notice })
    tx.wake_all(news_for(person))
    tx.wake_all(facts_changed)
    id
  })

  Seat { person, session }
}

fn leave(person: Person, session: Int) {
  shared_state.change(Online, (presence, tx) => {
    if not presence.has_session(person, session) { return }
    presence.revision += 1
    presence.sessions.remove(person.name)
    tx.wake_all(facts_changed)
  })
}

pub fn Seat.is_replaced(self) -> Bool {
  not shared_state.read(Online, presence => presence.has_session(@person, @session))
}

fn Presence.has_session(self, person: Person, id: Int) -> Bool {
  @sessions.get(person.name) is some(session) and session.id == id
}

// ## Offering

// A pledge replaces any earlier one, and lasts no longer than the session. To withdraw it, pass
// none.
pub fn Seat.set_pledge(self, pledge: Pledge?) {
  shared_state.change(Online, (presence, tx) => {
    if not presence.has_session(@person, @session) { return }
    presence.revision += 1
    edit session = presence.sessions.at_to_edit(@person.name)
    session.pledge = pledge
    session.is_withdrawn = pledge is none
    tx.wake_all(facts_changed)
  })
}

pub fn Seat.must_offer_again(self) -> Bool {
  shared_state.read(Online, presence => presence.sessions.get(@person.name)?.is_withdrawn == true)
}

// ## Waking tasks

// This is woken by any change that may alter the board.
pub const facts_changed = tasks.Notify.new()

// Volunteers and the committee follow the whole board. There are thousands of households, so each
// is woken by itself, and only for a notice or a newer session.
pub const new_board = tasks.Notify.new()
const household_news = tasks.Notify.new()

// Returns what a person's connection waits on.
pub fn news_for(person: Person) -> tasks.Notify {
  if person.role is :household { household_news.derive_from_text(person.name) } else { new_board }
}

pub fn wake_households() {
  for name in shared_state.read(Online, presence => presence.sessions.keys()) {
    household_news.derive_from_text(name).wake_all()
  }
}
