// Who is connected now. None of this is saved, so a departure never waits for the disk.
import shared_state { SharedState, Table, Visitor }
import tasks
import ./people { Person, Role }
import ./pledge { Pledge }
import ./records { NoticeId, Records, Report }
import ./village { HouseholdId }

pub shared port Online = SharedState<Presence>

// `first_notice` is the number of the first notice to be published after the session began.
data Session {
  id: Int,
  role: Role,
  first_notice: NoticeId,
  pledge: Pledge? = none,
  is_withdrawn: Bool = false,  // There was a pledge, and no other has taken its place.
  has_hung_up: Bool = false,   // The person has gone, but a request of theirs is still running.
}

// A person has one session at most, which is kept under their name.
pub type Presence {
  pub readonly revision: Int = 0,  // This goes up with every change.
  sessions: Table<Text, Session> = Table(),
}

fn Presence.visit_tables(edit self, edit visitor: Visitor) { @sessions.visit(edit visitor) }

pub fn new() -> SharedState<Presence> { shared_state.new(Presence {}, Presence.visit_tables) }

// Returns none unless the household's own phone is connected. If it has no token, a volunteer or a
// member of the committee may have the same name.
pub fn Presence.listening_from(self, household: Str) -> NoticeId? {
  claim (result is not none)
    == (@sessions.get(household) is some(found)
      and found.role is :household
      and not found.has_hung_up)

  session = try @sessions.get(household)
  if session.role is :household and not session.has_hung_up { session.first_notice } else { none }
}

// Returns the pledges in the order of the volunteers' names.
pub fn Presence.pledges(self) -> List<Pledge> {
  claim every at in 1..result.size { result[at - 1].offer.volunteer <= result[at].offer.volunteer }

  var pledges = List<Pledge>()
  @sessions.each((_, session) => {
    if session.pledge is some(pledge) and not session.has_hung_up { pledges.push(pledge) }
  })

  pledges.sorted_by(pledge => pledge.offer.volunteer)
}

// ## Arriving and leaving

// A connection's hold on its session. However the connection ends, even in a panic, this is
// dropped, and the person leaves.
pub unique type Seat { pub readonly person: Person, pub readonly session: Int }
  cleanup leave(person, session)

// A phone that lost its signal calls again before we notice, so a new session replaces an old one.
pub fn join(person: Person, first_notice: NoticeId) -> Seat {
  session = shared_state.change(Online, (presence, tx) => {
    tx.wake_all(news_for(person))
    tx.wake_all(facts_changed)
    presence.begin_session(person, first_notice)
  })

  Seat { person, session }
}

// Returns the session's id.
fn Presence.begin_session(edit self, person: Person, first_notice: NoticeId) -> Int {
  // An offer doesn't carry over from an earlier connection.
  claim @sessions.get(person.name) == Session { id: result, role: person.role, first_notice }
  claim result == @revision and @differs_only_for(old self, person.name)

  @revision += 1
  @sessions.put(person.name, Session { id: @revision, role: person.role, first_notice })
  @revision
}

fn leave(person: Person, session: Int) {
  shared_state.change(Online, (presence, tx) => {
    if presence.end_session(person, session) { tx.wake_all(facts_changed) }
  })
}

// Returns false if the session has been replaced.
fn Presence.end_session(edit self, person: Person, id: Int) -> Bool {
  claim result == ((old self).sessions.get(person.name)?.id == id)
  claim if result {
    @sessions.get(person.name) is none and @differs_only_for(old self, person.name)
  } else {
    identical(self, old self)
  }

  if not @has_session(person, id) { return false }
  @revision += 1
  @sessions.remove(person.name)
  true
}

// From now on, boards are made as if the person had left. They keep the session, so that the
// requests which they've sent already can finish.
pub fn Seat.hang_up(self) {
  shared_state.change(Online, (presence, tx) => {
    if presence.hang_up(@person, @session) { tx.wake_all(facts_changed) }
  })
}

// Returns false if the session has been replaced.
fn Presence.hang_up(edit self, person: Person, id: Int) -> Bool {
  claim result == ((old self).sessions.get(person.name)?.id == id)
  claim if result {
    @sessions.get(person.name) is some(session)
      and session.id == id
      and session.has_hung_up
      and @differs_only_for(old self, person.name)
  } else {
    identical(self, old self)
  }

  if not @has_session(person, id) { return false }
  @revision += 1
  @sessions.put(person.name, Session { ..@sessions.at(person.name), has_hung_up: true })
  true
}

// Nobody else's session has changed, and the revision shows that a new board is due.
spec fn Presence.differs_only_for(self, before: Presence, name: Text) -> Bool {
  @revision > before.revision and every other: Text {
    other == name or identical(@sessions.get(other), before.sessions.get(other))
  }
}

pub fn Seat.is_replaced(self) -> Bool {
  not shared_state.read(Online, presence => presence.has_session(@person, @session))
}

fn Presence.has_session(self, person: Person, id: Int) -> Bool {
  @sessions.get(person.name) is some(session) and session.id == id
}

// ## Offering

// A pledge replaces any earlier one, and lasts no longer than the session. To withdraw it, pass
// none.
pub fn Seat.set_pledge(self, pledge: Pledge?) {
  // Nobody offers in another's name.
  proved require if pledge is some(made) { made.offer.volunteer == @person.name }

  shared_state.change(Online, (presence, tx) => {
    if presence.set_pledge(@person, @session, pledge) { tx.wake_all(facts_changed) }
  })
}

// Has a report count against this session's offer once it's saved, and against no later offer.
pub fn Seat.note_report(self, report: Report, saved: Records) {
  shared_state.change(Online, (presence, tx) => {
    pledge = presence.sessions.get(@person.name)?.pledge else return
    if presence.set_pledge(@person, @session, pledge.with_report(report, saved)) {
      tx.wake_all(facts_changed)
    }
  })
}

// Returns false if the session has been replaced, since the newer one's offer isn't its to change.
fn Presence.set_pledge(edit self, person: Person, id: Int, pledge: Pledge?) -> Bool {
  claim result == ((old self).sessions.get(person.name)?.id == id)
  claim if result {
    @sessions.get(person.name) is some(session)
      and session.id == id
      and session.pledge == pledge
      and @differs_only_for(old self, person.name)
  } else {
    identical(self, old self)
  }

  if not @has_session(person, id) { return false }
  @revision += 1
  earlier = @sessions.at(person.name)
  @sessions.put(person.name, Session { ..earlier, pledge, is_withdrawn: pledge is none })
  true
}

pub fn Seat.must_offer_again(self) -> Bool {
  shared_state.read(Online, presence => presence.sessions.get(@person.name)?.is_withdrawn == true)
}

// ## Going to a door

// These two only hold the door. src/going.stet says when it changes, and why.
pub fn Seat.going_to(self) -> HouseholdId? {
  shared_state.read(Online, presence => presence.sessions.get(@person.name)?.pledge?.offer.going_to)
}

// To end a GOING, pass none. Returns false if the session has been replaced, or has no offer.
pub fn Seat.go_to(self, door: HouseholdId?) -> Bool {
  shared_state.change(Online, (presence, tx) => {
    pledge = presence.sessions.get(@person.name)?.pledge else return false
    tx.wake_all(facts_changed)
    presence.set_pledge(@person, @session, pledge.with_going_to(door))
  })
}

// ## Waking tasks

// This is woken by any change that may alter the board.
pub const facts_changed = tasks.Notify.new()

// Volunteers and the committee follow the whole board. There are thousands of households, so each
// is woken by itself, and only for a notice or a newer session.
pub const new_board = tasks.Notify.new()
const household_news = tasks.Notify.new()

// Returns what a person's connection waits on.
pub fn news_for(person: Person) -> tasks.Notify {
  if person.role is :household { household_news.derive_from_text(person.name) } else { new_board }
}

pub fn wake_households() {
  for name in shared_state.read(Online, presence => presence.sessions.keys()) {
    household_news.derive_from_text(name).wake_all()
  }
}
