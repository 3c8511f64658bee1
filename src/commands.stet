// Carries out the requests of people who have signed in.
import server/saved_state
import ./board { Board, Listing }
import ./closures { Turn }
import ./going
import ./latest
import ./plan { Offer }
import ./pledge { Pledge }
import ./presence { Seat }
import ./protocol { Request }
import ./records { database, MissReport, Notice, NoticeId, Receipt, Records, Serial, VisitReport }
import ./refusal { Refusal }
import ./saving { save }
import ./stopwatch
import ./village { Household, HouseholdId, PlaceId, Village }

// Returns the reply. A request that's saved gets its reply only once it's on disk.
pub fn run(village: Village, seat: Seat, request: Request) -> Text {
  // Only the committee publishes or ends a notice, closes or opens a path, wipes misses, or sees
  // the listings.
  claim if seat.person.role is not :committee {
    publish never called
      and end never called
      and set_path never called
      and retry never called
      and status never called
  }

  // Nor can anyone else get there by another command.
  claim if seat.person.role is not :committee {
    Records.publish never called
      and Records.end_notice never called
      and Records.set_path never called
      and Records.wipe_misses never called
      and closures.begin_turn never called
      and Board.listings never called
  }

  // Nobody confirms a notice or reports a visit in another's name.
  claim before Records.add_receipt(_, household, receipt) {
    if receipt.visitor is some(name) {
      seat.person.role is :volunteer and name == seat.person.name
    } else {
      seat.person.role is :household and household == seat.person.home(village)
    }
  }

  // Nor does anyone report a miss in another's name, and a miss never counts as a delivery.
  claim before Records.add_miss_report(_, report) {
    seat.person.role is :volunteer and report.volunteer == seat.person.name
  }

  claim if request is :missed(_, _) {
    Records.add_receipt never called and Records.add_visit_report never called
  }

  // These are answered OK only once the store has said that they're on disk.
  claim if succeeds
      and request is :publish(_, _)
        | :end(_)
        | :set_path(_, _)
        | :retry(_)
        | :visited(_, _)
        | :missed(_, _) {
    saved_state.Database.change returned _
  }

  // A GOING is only for a volunteer, and never goes to the disk.
  claim if seat.person.role is not :volunteer { Seat.go_to never called }
  claim if request is :going(_) { saved_state.Database.change never called }

  // The committee's CLOSE takes effect, whatever becomes of its save.
  claim if seat.person.role is :committee and request is :set_path(name, false) {
    closures.begin_turn(name, false) returned _ or not village.has_path(name)
  }

  // Only an OPEN undoes it, and only once the store has said that it's on disk.
  claim before Turn.open_path(_) {
    request is :set_path(_, true) and saved_state.Database.change returned _
  }

  if not request.is_allowed_for(seat.person.role) { fail Refusal.forbidden }
  match request {
    :ping => "OK"
    :publish(neighborhoods, message) => publish(village, Notice { neighborhoods, message })
    :end(id) => end(id)
    :set_path(name, is_open) => set_path(village, name, is_open)
    :retry(name) => retry(village.household(name) else fail Refusal.no_household)
    :status(id) => status(id)
    :got(id) => confirm(seat.person.home(village), id)
    :offer(doors, place) => offer(seat, village.place_id(place) else fail Refusal.no_place, doors)
    :going(name) => go_to(seat, village.household_id(name) else fail Refusal.no_household)
    :visited(name, notices) => {
      report_visit(seat, village.household(name) else fail Refusal.no_household, notices)
    }
    :missed(name, notices) => {
      report_miss(seat, village.household(name) else fail Refusal.no_household, notices)
    }
  }
}

fn publish(village: Village, notice: Notice) -> Text {
  if not notice.neighborhoods.all(name => village.has_neighborhood(name)) {
    fail Refusal.no_neighborhood
  }

  "OK {save(records => records.publish(notice))}"
}

fn end(id: NoticeId) -> Text {
  save(records => records.end_notice(id))
  "OK"
}

fn set_path(village: Village, name: Str, is_open: Bool) -> Text {
  // It goes to the disk only after its turn has begun, and the earlier ones for its path have
  // ended.
  claim before saved_state.Database.change(_, _, _) { Turn.wait returned true }

  if not village.has_path(name) { fail Refusal.no_path }
  turn = closures.begin_turn(name, is_open)
  if not turn.wait() { fail Refusal.down }
  save(records => records.set_path(name, is_open))
  if is_open { turn.open_path() }
  "OK"
}

fn retry(household: Household) -> Text {
  save(records => records.wipe_misses(household.name))
  "OK"
}

fn status(id: NoticeId) -> Text {
  database.state().check_was_published(id)
  board = fresh_board()
  if not board.notices.has(id) { fail Refusal.ended }

  listings = board.listings(id)
  var reply = "OK {listings.size}"
  for listing in listings { reply.add("\n{describe(board, listing)}") }

  reply
}

// The name doesn't come first, where a household called OK or BYE could pass for something else.
fn describe(board: Board, listing: Listing) -> Text {
  household = board.village().households[listing.household].name
  missed = if listing.misses > 0 { " missed {listing.misses}" } else { "" }
  match listing.standing {
    :sent(true) => "sent {household} confirmed"
    :sent(false) => "sent {household} unconfirmed"
    :visited(volunteer) => "visited {household} {volunteer}"
    :assigned(at) => "assigned {household} {board.plan.offers[at].volunteer}{missed}"
    :uncovered => "uncovered {household}{missed}"
  }
}

fn confirm(household: Household, id: NoticeId) -> Text {
  // A phone confirms every live notice each time that it connects, which needs no new write.
  if database.state().lacks_receipt(household, id) {
    _ = save(records => records.add_receipt(household, Receipt { notice: id, visitor: none }))
  }

  "OK"
}

fn offer(seat: Seat, place: PlaceId, doors: Size) -> Text {
  offered = Offer { volunteer: seat.person.name, place, doors }
  seat.set_pledge(Pledge { offer: going.carry_into(seat, offered) })
  "OK"
}

fn go_to(seat: Seat, door: HouseholdId) -> Text {
  going.begin(seat, door, fresh_board().plan)
  "OK"
}

fn report_visit(seat: Seat, household: Household, notices: [NoticeId]) -> Text {
  begin_report(seat, household, notices)
  report = VisitReport { volunteer: seat.person.name, household, notices }
  seat.note_report(:visit(report), database.state())
  save(records => records.add_visit_report(report))
  reply_to_report(seat)
}

fn report_miss(seat: Seat, household: Household, notices: [NoticeId]) -> Text {
  begin_report(seat, household, notices)
  report = MissReport {
    volunteer: seat.person.name,
    household,
    notices,
    timing: stopwatch.timing(),
    serial: Serial { revision: database.state().revision, session: seat.session },
  }

  reading = stopwatch.reading()
  seat.note_report(:miss(report), database.state())
  save(records => {
    records.add_miss_report(report)
    records.add_reading(reading)
  })

  reply_to_report(seat)
}

// The door needn't be on the volunteer's list, since they may have lost their signal on the way.
fn begin_report(seat: Seat, household: Household, notices: [NoticeId]) {
  for id in notices { database.state().check_addresses(household, id) }

  // Either they crossed before a path closed, or they're back and reporting late. A wrong guess
  // would send them over that path, so they have to say where they are.
  if fresh_board().plan.is_cut_off(seat.person.name, household.place) { seat.set_pledge(none) }
}

// If a save fails, the offer stays withdrawn, so the reply to their next try has to say so.
fn reply_to_report(seat: Seat) -> Text {
  if seat.must_offer_again() { "OK offer_again" } else { "OK" }
}

fn fresh_board() -> Frozen<Board> { latest.fresh_board() else fail Refusal.down }
