// How things stand at one moment: the live notices, who has each of them, and who will take them to
// the rest. The committee's listings and the volunteers' door lists are both read from it.
part listings, errands

import ./matching { load }
import ./misses { Elapsed, Misses, Timing }
import ./plan { Door, Need, Offer, Plan }
import ./records { Notice, NoticeId, Receipt }
import ./village { Household, HouseholdId, PlaceId, Village }
import ./walking { is_open, Route, Terrain }
import ./words { Name }

// What's known of one household. If its phone is connected, `listening_from` is the first notice
// that was published after it connected.
pub data Contact {
  receipts: List<Receipt>,
  listening_from: NoticeId?,
  misses: Map<NoticeId, Misses>,
}

// All that can change. There's a contact for each household on the map.
pub data Facts {
  notices: Map<NoticeId, Frozen<Notice>>,
  contacts: List<Contact>,
  offers: List<Offer>,
  closed: Set<Text>,
  timing: Timing,
}

// `assigned` holds a position in the plan's offers.
pub type Standing = sent(is_confirmed: Bool) | visited(Name) | assigned(Size) | uncovered

// Returns none if the household still needs a knock. A phone that was connected when the notice
// went out is trusted until it confirms or drops. One that connects later has to confirm first, or
// a weak signal would keep taking its door off a volunteer's list.
fn Contact.reached_by(self, id: NoticeId) -> Standing? {
  if @receipts.first_where(receipt => receipt.notice == id) is some(found) {
    return if found.visitor is some(volunteer) { :visited(volunteer) } else { :sent(true) }
  }

  if @listening_from is some(first) and first <= id { :sent(false) } else { none }
}

fn Contact.misses_to_show(self, id: NoticeId) -> Int {
  if @misses.get(id) is some(misses) and @reached_by(id) is none { misses.count } else { 0 }
}

fn awaits(home: Household, contact: Contact, id: NoticeId, notice: Notice) -> Bool {
  notice.addresses(home) and contact.reached_by(id) is none
}

fn need_of(
  home: Household,
  contact: Contact,
  notices: Map<NoticeId, Frozen<Notice>>,
  timing: Timing,
) -> Need {
  if notices.any((id, notice) => not contact.misses.has(id) and awaits(home, contact, id, notice)) {
    return :untried
  }

  is_due = contact.misses.any((id, misses) => {
    misses.allow_knock(timing)
      and notices.get(id) is some(notice)
      and awaits(home, contact, id, notice)
  })

  if is_due { :tried } else { :no_knock }
}

pub type Board {
  pub readonly notices: Map<NoticeId, Frozen<Notice>>,
  contacts: List<Contact>,
  timing: Timing,
  pub readonly plan: Frozen<Plan>,
}
  claim @contacts.size == @plan.needs.size

  // The plan is for exactly the doors where a notice is due.
  claim every at in 0..@contacts.size {
    @plan.needs[at]
      == need_of(@plan.terrain.village.households[at], @contacts[at], @notices, @timing)
  }

pub fn Board.village(self) -> read Village { @plan.terrain.village }

// A board with no notices, and nobody connected.
pub fn Board.new(village: Frozen<Village>, timing: Timing) -> Board {
  count = village.households.size
  plan =
    Plan(Terrain(village, Set()), [], List.filled(count, Need.no_knock), List.filled(count, none))
  Board {
    notices: Map(),
    contacts: List.filled(count, Contact { receipts: [], listening_from: none, misses: Map() }),
    timing,
    plan: Frozen.of(plan),
  }
}

// Returns the board that follows this one.
pub fn Board.next(self, take facts: Facts) -> Board {
  require facts.contacts.size == @contacts.size

  // The plan is for just these offers and paths. So a volunteer who has left has no doors, and the
  // rule on coverage applies to those who remain. All that a new plan takes from the old one is who
  // held each door, which gives them a head start, and settles a door that two are going to.
  claim result.plan.offers == facts.offers and result.plan.terrain.closed == facts.closed
  claim identical(result.notices, facts.notices) and identical(result.contacts, facts.contacts)
  claim result.timing == facts.timing

  // Distance alone never takes from a volunteer the door that they're going to.
  claim every at, offer in facts.offers {
    if offer.going_to is some(door)
        and door < @contacts.size
        and @plan.holder(door) == offer.volunteer {
      result.plan.holder(door) == offer.volunteer or result.plan.has_cause_to_take(at, door)
    }
  }

  needs = List.filled_by(facts.contacts.size, at => {
    need_of(@village().households[at], facts.contacts[at], facts.notices, facts.timing)
  })

  // Most changes, such as a phone's confirmation, leave the plan as it is.
  is_unchanged =
    @plan.needs == needs and @plan.offers == facts.offers and @plan.terrain.closed == facts.closed
  plan = if is_unchanged {
    @plan
  } else {
    holders = List.filled_by(needs.size, household => @plan.holder(household))
    Frozen.of(Plan(Terrain(@plan.terrain.village, facts.closed), facts.offers, needs, holders))
  }

  Board { notices: facts.notices, contacts: facts.contacts, timing: facts.timing, plan }
}

// Returns when the next rest ends. Until then, time alone changes nothing on the board.
pub fn Board.next_rest_end(self) -> Elapsed? {
  claim every contact in @contacts {
    every _, misses in contact.misses {
      if misses.is_resting(@timing) { result is some(end) and end <= misses.latest + @timing.rest }
    }
  }

  var next: Elapsed? = none
  for contact in @contacts {
    for _, misses in contact.misses {
      end = misses.latest + @timing.rest
      if misses.is_resting(@timing) { next = min(end, next else end) }
    }
  }

  next
}

// ## Terms for claims, which share nothing with the code that they judge

spec fn Contact.has_receipt(self, id: NoticeId) -> Bool {
  any receipt in @receipts { receipt.notice == id }
}

// Its phone has been connected since before the notice went out.
spec fn Contact.was_listening(self, id: NoticeId) -> Bool {
  @listening_from is some(first) and id >= first
}

spec fn Contact.needs_knock(self, id: NoticeId) -> Bool {
  not @has_receipt(id) and not @was_listening(id)
}

spec fn Board.is_addressed(self, household: HouseholdId, id: NoticeId) -> Bool {
  @notices.get(id) is some(notice)
    and notice.neighborhoods.has(@village().households[household].neighborhood)
}

spec fn Board.place_of(self, household: HouseholdId) -> PlaceId {
  @village().households[household].place
}

// Someone has to take this notice to this household.
spec fn Board.lacks(self, household: HouseholdId, id: NoticeId) -> Bool {
  @is_addressed(household, id) and @contacts[household].needs_knock(id)
}

spec fn Board.times_missed(self, household: HouseholdId, id: NoticeId) -> Int {
  @contacts[household].misses.get(id)?.count else 0
}

// The household lacks this notice, which isn't resting there and has fewer than two misses.
spec fn Board.is_due(self, household: HouseholdId, id: NoticeId) -> Bool {
  @lacks(household, id)
    and not (@contacts[household].misses.get(id) is some(misses)
      and (misses.count >= 2 or @timing.now - misses.latest < @timing.rest))
}

// The household lacks this notice, and nobody has missed it with that one.
spec fn Board.is_untried(self, household: HouseholdId, id: NoticeId) -> Bool {
  @lacks(household, id) and @times_missed(household, id) == 0
}

// What the plan takes a door to need, in those terms.
proof fn needs_follow_the_rules(board: Board, household: HouseholdId) {
  require household < board.contacts.size
  claim board.plan.needs[household].is_due
    == any id, _ in board.notices { board.is_due(household, id) }
  claim (board.plan.needs[household] is :untried)
    == any id, _ in board.notices { board.is_untried(household, id) }
}
