// How things stand at one moment: the live notices, who has each of them, and who will take them to
// the rest. The committee's listings and the volunteers' door lists are both read from it.
import ./misses { Elapsed, Misses, Timing }
import ./plan { Need, Offer, Plan }
import ./records { Notice, NoticeId, Receipt }
import ./village { Household, HouseholdId, PlaceId, Village }
import ./walking { is_open, Route, Terrain }
import ./words { Name }

// What's known of one household. If its phone is connected, `listening_from` is the first notice
// that was published after it connected.
pub data Contact {
  receipts: List<Receipt>,
  listening_from: NoticeId?,
  misses: Map<NoticeId, Misses>,
}

// All that can change. There's a contact for each household on the map.
pub data Facts {
  notices: Map<NoticeId, Frozen<Notice>>,
  contacts: List<Contact>,
  offers: List<Offer>,
  closed: Set<Text>,
  timing: Timing,
}

// `assigned` holds a position in the plan's offers.
pub type Standing = sent(is_confirmed: Bool) | visited(Name) | assigned(Size) | uncovered

// Returns none if the household still needs a knock. A phone that was connected when the notice
// went out is trusted until it confirms or drops. One that connects later has to confirm first, or
// a weak signal would keep taking its door off a volunteer's list.
fn Contact.reached_by(self, id: NoticeId) -> Standing? {
  if @receipts.first_where(receipt => receipt.notice == id) is some(found) {
    return if found.visitor is some(volunteer) { :visited(volunteer) } else { :sent(true) }
  }

  if @listening_from is some(first) and first <= id { :sent(false) } else { none }
}

fn Contact.misses_to_show(self, id: NoticeId) -> Int {
  if @misses.get(id) is some(misses) and @reached_by(id) is none { misses.count } else { 0 }
}

fn awaits(home: Household, contact: Contact, id: NoticeId, notice: Notice) -> Bool {
  notice.addresses(home) and contact.reached_by(id) is none
}

fn need_of(
  home: Household,
  contact: Contact,
  notices: Map<NoticeId, Frozen<Notice>>,
  timing: Timing,
) -> Need {
  if notices.any((id, notice) => not contact.misses.has(id) and awaits(home, contact, id, notice)) {
    return :untried
  }

  is_due = contact.misses.any((id, misses) => {
    misses.allow_knock(timing)
      and notices.get(id) is some(notice)
      and awaits(home, contact, id, notice)
  })

  if is_due { :tried } else { :no_knock }
}

pub type Board {
  pub readonly notices: Map<NoticeId, Frozen<Notice>>,
  contacts: List<Contact>,
  timing: Timing,
  pub readonly plan: Frozen<Plan>,
}
  claim @contacts.size == @plan.needs.size

  // The plan is for exactly the doors where a notice is due.
  claim every at in 0..@contacts.size {
    @plan.needs[at]
      == need_of(@plan.terrain.village.households[at], @contacts[at], @notices, @timing)
  }

pub fn Board.village(self) -> read Village { @plan.terrain.village }

// A board with no notices, and nobody connected.
pub fn Board.new(village: Frozen<Village>, timing: Timing) -> Board {
  count = village.households.size
  plan =
    Plan(Terrain(village, Set()), [], List.filled(count, Need.no_knock), List.filled(count, none))
  Board {
    notices: Map(),
    contacts: List.filled(count, Contact { receipts: [], listening_from: none, misses: Map() }),
    timing,
    plan: Frozen.of(plan),
  }
}

// Returns the board that follows this one.
pub fn Board.next(self, take facts: Facts) -> Board {
  require facts.contacts.size == @contacts.size

  // Nothing of the old plan outlives a change to the offers or the paths. So a volunteer who has
  // left has no doors, and the rule on coverage applies to those who remain.
  claim result.plan.offers == facts.offers and result.plan.terrain.closed == facts.closed
  claim identical(result.notices, facts.notices) and identical(result.contacts, facts.contacts)
  claim result.timing == facts.timing

  // Distance alone never takes from a volunteer the door that they're going to.
  claim every at, offer in facts.offers {
    if offer.going_to is some(door)
        and door < @contacts.size
        and @plan.holder(door) == offer.volunteer {
      result.plan.holder(door) == offer.volunteer or result.plan.has_cause_to_take(at, door)
    }
  }

  needs = List.filled_by(facts.contacts.size, at => {
    need_of(@village().households[at], facts.contacts[at], facts.notices, facts.timing)
  })

  // Most changes, such as a phone's confirmation, leave the plan as it is.
  is_unchanged =
    @plan.needs == needs and @plan.offers == facts.offers and @plan.terrain.closed == facts.closed
  plan = if is_unchanged {
    @plan
  } else {
    holders = List.filled_by(needs.size, household => @plan.holder(household))
    Frozen.of(Plan(Terrain(@plan.terrain.village, facts.closed), facts.offers, needs, holders))
  }

  Board { notices: facts.notices, contacts: facts.contacts, timing: facts.timing, plan }
}

// Returns when the next rest ends. Until then, time alone changes nothing on the board.
pub fn Board.next_rest_end(self) -> Elapsed? {
  claim every contact in @contacts {
    every _, misses in contact.misses {
      if misses.is_resting(@timing) { result is some(end) and end <= misses.latest + @timing.rest }
    }
  }

  var next: Elapsed? = none
  for contact in @contacts {
    for _, misses in contact.misses {
      end = misses.latest + @timing.rest
      if misses.is_resting(@timing) { next = min(end, next else end) }
    }
  }

  next
}

// ## Terms for claims, which share nothing with the code that they judge

spec fn Contact.has_receipt(self, id: NoticeId) -> Bool {
  any receipt in @receipts { receipt.notice == id }
}

// Its phone has been connected since before the notice went out.
spec fn Contact.was_listening(self, id: NoticeId) -> Bool {
  @listening_from is some(first) and id >= first
}

spec fn Contact.needs_knock(self, id: NoticeId) -> Bool {
  not @has_receipt(id) and not @was_listening(id)
}

spec fn Board.is_addressed(self, household: HouseholdId, id: NoticeId) -> Bool {
  @notices.get(id) is some(notice)
    and notice.neighborhoods.has(@village().households[household].neighborhood)
}

spec fn Board.place_of(self, household: HouseholdId) -> PlaceId {
  @village().households[household].place
}

// Someone has to take this notice to this household.
spec fn Board.lacks(self, household: HouseholdId, id: NoticeId) -> Bool {
  @is_addressed(household, id) and @contacts[household].needs_knock(id)
}

spec fn Board.times_missed(self, household: HouseholdId, id: NoticeId) -> Int {
  @contacts[household].misses.get(id)?.count else 0
}

// The household lacks this notice, which isn't resting there and has fewer than two misses.
spec fn Board.is_due(self, household: HouseholdId, id: NoticeId) -> Bool {
  @lacks(household, id)
    and not (@contacts[household].misses.get(id) is some(misses)
      and (misses.count >= 2 or @timing.now - misses.latest < @timing.rest))
}

// The household lacks this notice, and nobody has missed it with that one.
spec fn Board.is_untried(self, household: HouseholdId, id: NoticeId) -> Bool {
  @lacks(household, id) and @times_missed(household, id) == 0
}

// What the plan takes a door to need, in those terms.
proof fn needs_follow_the_rules(board: Board, household: HouseholdId) {
  require household < board.contacts.size
  claim board.plan.needs[household].is_due
    == any id, _ in board.notices { board.is_due(household, id) }
  claim (board.plan.needs[household] is :untried)
    == any id, _ in board.notices { board.is_untried(household, id) }
}

// ## For the committee

// `misses` is 0 for a household that has been reached.
pub data Listing { household: HouseholdId, standing: Standing, misses: Int }

// Lists the households that a notice addresses, in the order of the map.
pub fn Board.listings(self, id: NoticeId) -> List<Listing> {
  require @notices.has(id)

  // **Listings.** Each addressed household is listed once, and no other is.
  claim every at in 0..@village().households.size {
    times_listed(result, at) == if @is_addressed(at, id) { 1 } else { 0 }
  }

  claim every listing in result {
    listing.household < @contacts.size and listing.standing == @standing(id, listing.household)
  }

  claim every listing in result {
    listing.misses
      == if @lacks(listing.household, id) { @times_missed(listing.household, id) } else { 0 }
  }

  notice = @notices[id]
  var listings = List<Listing>()
  for household, home in @village().households {
    invariant every at in 0..@village().households.size {
      times_listed(listings, at)
        == if at < household and notice.addresses(@village().households[at]) { 1 } else { 0 }
    }

    if notice.addresses(home) {
      listings.push(Listing {
        household,
        standing: @standing(id, household),
        misses: @contacts[household].misses_to_show(id),
      })
    }
  }

  listings
}

spec fn times_listed(listings: [Listing], household: Int) -> Int {
  listings.count(listing => listing.household == household)
}

pub fn Board.uncovered(self, id: NoticeId) -> List<HouseholdId> {
  require @notices.has(id)

  // It has exactly the households that lack this notice and have no volunteer.
  claim every household in result { household < @contacts.size }
  claim every household in 0..@contacts.size {
    result.has(household) == (@lacks(household, id) and @plan.owners[household] is none)
  }

  @listings(id).filter(listing => listing.standing is :uncovered).map(listing => listing.household)
}

pub fn Board.unanswered(self, id: NoticeId) -> List<HouseholdId> {
  require @notices.has(id)

  // It has exactly the households that lack this notice and have a miss for it, in the map's order.
  claim every household in result { household < @contacts.size }
  claim every household in 0..@contacts.size {
    result.has(household) == (@lacks(household, id) and @times_missed(household, id) > 0)
  }

  claim every next in 1..result.size { result[next - 1] < result[next] }

  notice = @notices[id]
  var households = List<HouseholdId>()
  for household, home in @village().households {
    if @contacts[household].misses_to_show(id) > 0 and notice.addresses(home) {
      households.push(household)
    }
  }

  households
}

fn Board.standing(self, id: NoticeId, household: HouseholdId) -> Standing {
  require household < @contacts.size

  spec contact = @contacts[household]

  claim match result {
    :sent(true) => contact.receipts.has(Receipt { notice: id, visitor: none })
    :visited(name) => contact.receipts.has(Receipt { notice: id, visitor: name })
    :sent(false) => not contact.has_receipt(id) and contact.was_listening(id)
    :assigned(at) => contact.needs_knock(id) and @plan.owners[household] == at
    :uncovered => contact.needs_knock(id) and @plan.owners[household] is none
  }

  if @contacts[household].reached_by(id) is some(standing) { return standing }
  if @plan.owners[household] is some(at) { :assigned(at) } else { :uncovered }
}

// ## For a volunteer

// One knock, which carries all the notices that a household lacks.
pub data Errand { household: HouseholdId, notices: List<NoticeId>, route: Route }

pub fn Board.errands(self, volunteer: Str) -> List<Errand> {
  // **Capacity.** A list is no longer than its volunteer's offer, and is empty without one.
  claim result.is_empty()
    or any offer in @plan.offers { offer.volunteer == volunteer and result.size <= offer.doors }

  // **Closed paths.** No route on it uses one.
  claim every errand in result {
    every path in errand.route.paths { is_open(@village(), @plan.terrain.closed, path) }
  }

  // **Routes.** Each is a shortest walk from the volunteer to that door, and the nearest is first.
  claim every offer in @plan.offers {
    every errand in result {
      if offer.volunteer == volunteer {
        @plan.terrain.is_best_route(offer.place, errand.route, @place_of(errand.household))
      }
    }
  }

  claim every next in 1..result.size { result[next - 1].route.meters <= result[next].route.meters }

  // **One volunteer.** Every door on it is this volunteer's alone, and is on it once.
  claim every errand in result {
    @plan.holder(errand.household) is some(name) and name == volunteer
  }

  claim every household in 0..@contacts.size {
    result.count(errand => errand.household == household) <= 1
  }

  // A door has all the notices that its household lacks, and no others. There's at least one.
  claim every errand in result {
    not errand.notices.is_empty()
      and every id: NoticeId { errand.notices.has(id) == @lacks(errand.household, id) }
  }

  // **Due.** Nobody is sent to a door where none of them is due.
  claim every errand in result {
    any id, _ in @notices { @is_due(errand.household, id) }
  }

  // A household that the committee sees as assigned to them is on it, with that notice.
  claim every household in 0..@contacts.size {
    every id, _ in @notices {
      if @is_addressed(household, id)
          and @standing(id, household) is :assigned(at)
          and @plan.offers[at].volunteer == volunteer {
        any errand in result { errand.household == household and errand.notices.has(id) }
      }
    }
  }

  // **Coverage.** The list is full if they could walk to an uncovered door where a notice is due.
  claim every offer in @plan.offers {
    every id, _ in @notices {
      every household in @uncovered(id) {
        if offer.volunteer == volunteer
            and @is_due(household, id)
            and @plan.terrain.connects(offer.place, @place_of(household)) {
          result.size == offer.doors
        }
      }
    }
  }

  // **Untried first.** If that door is untried, so is every door on the list.
  claim every offer in @plan.offers {
    every id, _ in @notices {
      every household in @uncovered(id) {
        if offer.volunteer == volunteer
            and @is_untried(household, id)
            and @plan.terrain.connects(offer.place, @place_of(household)) {
          every errand in result {
            any other, _ in @notices { @is_untried(errand.household, other) }
          }
        }
      }
    }
  }

  prove every household in 0..@contacts.size {
    @plan.needs[household].is_due == (any id, _ in @notices { @is_due(household, id) })
      and (@plan.needs[household] is :untried)
        == (any id, _ in @notices { @is_untried(household, id) })
  } by {
    needs_follow_the_rules(self, household)
  }

  at = @plan.find_offer(volunteer) else return []
  prove every id, _ in @notices {
    every household in @uncovered(id) {
      every door in @plan.doors(at) {
        if @is_untried(household, id)
            and @plan.terrain.connects(@plan.offers[at].place, @place_of(household)) {
          @plan.needs[door.household] is :untried
        }
      }
    }
  }

  @plan.doors(at).map(door => Errand {
    household: door.household,
    notices: @awaited_by(door.household),
    route: door.route,
  })
}

// Returns the list to send once these paths are closed, which may be more than the plan allowed
// for. Its doors are shared out afresh only on the next board.
pub fn Board.errands_avoiding(self, volunteer: Str, closed: Set<Text>) -> List<Errand> {
  claim every errand in result {
    every path in errand.route.paths { is_open(@village(), closed, path) }
  }

  claim if identical(closed, @plan.terrain.closed) { result == @errands(volunteer) }
  claim is_part_of(result, @errands(volunteer))

  planned = @errands(volunteer)
  if closed == @plan.terrain.closed { return planned }
  is_blocked =
    planned.any(errand => errand.route.paths.any(id => closed.has(@village().paths[id].name)))
  if not is_blocked { return planned }

  at = @plan.find_offer(volunteer) else panic("only someone with an offer has a route")
  reroute(planned, @plan.offers[at].place, Terrain(@plan.terrain.village, closed))
}

// The list is no longer, and each of its doors is a planned one, with the same notices.
spec fn is_part_of(errands: [Errand], planned: [Errand]) -> Bool {
  errands.size <= planned.size and every errand in errands {
    any door in planned {
      door.household == errand.household and door.notices == errand.notices
    }
  }
}

fn reroute(planned: [Errand], start: PlaceId, terrain: Terrain) -> List<Errand> {
  claim is_part_of(result, planned)
  claim every errand in result {
    every path in errand.route.paths { is_open(terrain.village, terrain.closed, path) }
  }

  claim every errand in result {
    terrain.is_best_route(start, errand.route, terrain.village.households[errand.household].place)
  }

  claim every next in 1..result.size { result[next - 1].route.meters <= result[next].route.meters }

  // A door is left out only if it's cut off.
  claim every door in planned {
    if terrain.connects(start, terrain.village.households[door.household].place) {
      any errand in result { errand.household == door.household }
    }
  }

  walks = terrain.walks_from(start)
  var errands = List<Errand>()
  for door in planned {
    place = terrain.village.households[door.household].place
    if walks.meters_to(place) is not none {
      errands.push(Errand { ..door, route: terrain.route(walks, place) })
    }
  }

  errands.sort_by(errand => (errand.route.meters, errand.household))
  errands
}

fn Board.awaited_by(self, household: HouseholdId) -> List<NoticeId> {
  require household < @contacts.size
  claim every id: NoticeId { result.has(id) == @lacks(household, id) }
  claim if @plan.needs[household].is_due { not result.is_empty() }

  home = @village().households[household]
  @notices.keys().filter(id => awaits(home, @contacts[household], id, @notices[id]))
}
