// How things stand at one moment: the live notices, who has each of them, and who will take them to
// the rest. The committee's listings and the volunteers' door lists are both read from it.
import ./plan { Offer, Plan }
import ./records { Notice, NoticeId, Receipt }
import ./village { Household, HouseholdId, Village }
import ./walking { Route, Terrain }
import ./words { Name }

// What's known of one household. If its phone is connected, `listening_from` is the first notice
// that was published after it connected.
pub data Contact { receipts: List<Receipt>, listening_from: NoticeId? }

// All that can change. There's a contact for each household on the map.
pub data Facts {
  notices: Map<NoticeId, Frozen<Notice>>,
  contacts: List<Contact>,
  offers: List<Offer>,
  closed: Set<Text>,
}

// `assigned` holds a position in the plan's offers.
pub type Standing = sent(is_confirmed: Bool) | visited(Name) | assigned(Size) | uncovered

// Returns none if the household still needs a knock. A phone that was connected when the notice
// went out is trusted until it confirms or drops. One that connects later has to confirm first, or
// a weak signal would keep taking its door off a volunteer's list.
fn Contact.reached_by(self, id: NoticeId) -> Standing? {
  if @receipts.first_where(receipt => receipt.notice == id) is some(found) {
    return if found.visitor is some(volunteer) { :visited(volunteer) } else { :sent(true) }
  }

  if @listening_from is some(first) and first <= id { :sent(false) } else { none }
}

fn awaits(home: Household, contact: Contact, id: NoticeId, notice: Notice) -> Bool {
  notice.addresses(home) and contact.reached_by(id) is none
}

pub type Board {
  pub readonly notices: Map<NoticeId, Frozen<Notice>>,
  contacts: List<Contact>,
  pub readonly plan: Frozen<Plan>,
}

pub fn Board.village(self) -> read Village { @plan.terrain.village }

// A board with no notices, and nobody connected.
pub fn Board.new(village: Frozen<Village>) -> Board {
  count = village.households.size
  plan = Plan(Terrain(village, Set()), [], List.filled(count, false), List.filled(count, none))
  Board {
    notices: Map(),
    contacts: List.filled(count, Contact { receipts: [], listening_from: none }),
    plan: Frozen.of(plan),
  }
}

// Returns the board that follows this one.
pub fn Board.next(self, take facts: Facts) -> Board {
  is_waiting = List.filled_by(facts.contacts.size, at => {
    facts.notices.any(
      (id, notice) => awaits(@village().households[at], facts.contacts[at], id, notice)
    )
  })

  // Most changes, such as a phone's confirmation, leave the plan as it is.
  is_unchanged = @plan.is_waiting == is_waiting
    and @plan.offers == facts.offers
    and @plan.terrain.closed == facts.closed
  plan = if is_unchanged {
    @plan
  } else {
    holders = List.filled_by(is_waiting.size, household => @plan.holder(household))
    Frozen.of(Plan(Terrain(@plan.terrain.village, facts.closed), facts.offers, is_waiting, holders))
  }

  Board { notices: facts.notices, contacts: facts.contacts, plan }
}

// ## For the committee

pub data Listing { household: HouseholdId, standing: Standing }

// Lists the households that a notice addresses, in the order of the map.
pub fn Board.listings(self, id: NoticeId) -> List<Listing> {
  require @notices.has(id)

  notice = @notices[id]
  var listings = List<Listing>()
  for household, home in @village().households {
    if notice.addresses(home) {
      listings.push(Listing { household, standing: @standing(id, household) })
    }
  }

  listings
}

pub fn Board.uncovered(self, id: NoticeId) -> List<HouseholdId> {
  require @notices.has(id)

  @listings(id).filter(listing => listing.standing is :uncovered).map(listing => listing.household)
}

fn Board.standing(self, id: NoticeId, household: HouseholdId) -> Standing {
  if @contacts[household].reached_by(id) is some(standing) { return standing }
  if @plan.owners[household] is some(at) { :assigned(at) } else { :uncovered }
}

// ## For a volunteer

// One knock, which carries all the notices that a household lacks.
pub data Errand { household: HouseholdId, notices: List<NoticeId>, route: Route }

pub fn Board.errands(self, volunteer: Str) -> List<Errand> {
  at = @plan.find_offer(volunteer) else return []
  @plan.doors(at).map(door => Errand {
    household: door.household,
    notices: @awaited_by(door.household),
    route: door.route,
  })
}

fn Board.awaited_by(self, household: HouseholdId) -> List<NoticeId> {
  home = @village().households[household]
  @notices.keys().filter(id => awaits(home, @contacts[household], id, @notices[id]))
}
