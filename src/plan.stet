// Decides which volunteer knocks on which door, and how they get there.
import ./matching { Candidate, load }
import ./village { HouseholdId, PlaceId }
import ./walking { is_open, Route, Terrain, Walks }
import ./words { Name }

// A volunteer who has a door counts as this many meters nearer to it, so that a small saving
// doesn't change a list that someone is already walking.
const head_start = 100

// Where a volunteer is, how many more doors they'll knock on, and which one they're walking to.
pub data Offer { volunteer: Name, place: PlaceId, doors: Size, going_to: HouseholdId? = none }

// Whether a door is to be handed out. An untried one lacks a notice that has no miss.
pub table Need | is_due: Bool {
  no_knock     | false
  untried      | true
  tried        | true
}

// `needs` and `owners` have an item for each household, and an owner is a position in `offers`.
pub type Plan {
  pub readonly terrain: Terrain,
  pub readonly offers: List<Offer>,
  pub readonly needs: List<Need>,
  pub readonly owners: List<Size?>,
  walks: List<Walks>,
}
  claim @owners.size == @needs.size and @needs.size == @terrain.village.households.size
  claim @walks.size == @offers.size
  claim every at in 0..@offers.size {
    @walks[at].start == @offers[at].place and @terrain.has_no_shortcut(@walks[at])
  }

  claim has_one_offer_each(@offers)

  // **Capacity.** Nobody has more doors than they offered.
  claim every at in 0..@offers.size { load(@owners, at) <= @offers[at].doors }

  // Only a door that's due has an owner, who is one of those who offered.
  claim every home in 0..@owners.size {
    if @owners[home] is some(at) { at < @offers.size and @needs[home].is_due }
  }

  // **Coverage.** A door that's due is left over only if everyone who could walk to it is full.
  claim every home in 0..@owners.size {
    every at in 0..@offers.size {
      if @needs[home].is_due
          and @terrain.connects(@offers[at].place, @terrain.village.households[home].place) {
        @owners[home] is not none or load(@owners, at) == @offers[at].doors
      }
    }
  }

  // **Untried first.** Nobody has a tried door while one that they could walk to is left untried.
  claim every home in 0..@owners.size {
    every other in 0..@owners.size {
      if @needs[home] is :untried
          and @owners[home] is none
          and @owners[other] is some(at)
          and @terrain.connects(@offers[at].place, @terrain.village.households[home].place) {
        @needs[other] is :untried
      }
    }
  }

  // **Nearness.** A door's owner can reach it. Unless they're going to it, nobody with room is over
  // 100 meters nearer.
  claim every home in 0..@owners.size {
    if @owners[home] is some(owner) {
      distance(@terrain, @walks[owner], home) is some(meters) and every at in 0..@offers.size {
        if load(@owners, at) < @offers[at].doors
            and distance(@terrain, @walks[at], home) is some(other) {
          meters <= other + 100 or @offers[owner].going_to == home
        }
      }
    }
  }

  // **Going.** Whoever had it before, a door that someone is going to is theirs unless there's
  // cause to take it. If two are, one of them has it, though a tried door may give way for either.
  claim every at in 0..@offers.size {
    if @offers[at].going_to is some(door) and door < @owners.size {
      (@owners[door] is some(owner) and @offers[owner].going_to == door)
        or @has_cause_to_take(at, door)
        or (@needs[door] is :tried and has_rival(@offers, at))
    }
  }

// Someone else is going to the same door.
spec fn has_rival(offers: [Offer], at: Size) -> Bool {
  any other in 0..offers.size {
    other != at and offers[other].going_to == offers[at].going_to
  }
}

fn has_one_offer_each(offers: [Offer]) -> Bool {
  every later in 0..offers.size {
    every earlier in 0..later { offers[earlier].volunteer != offers[later].volunteer }
  }
}

// `holders` has who each door was assigned to before.
pub fn Plan.new(
  take terrain: Terrain,
  take offers: List<Offer>,
  take needs: List<Need>,
  holders: [Name?],
) -> Plan {
  require needs.size == terrain.village.households.size and holders.size == needs.size
  require has_one_offer_each(offers)
  claim identical(result.terrain, terrain)
  claim result.offers == offers and result.needs == needs

  // Someone who had the door that they're going to doesn't lose it to another who's going there.
  claim every at in 0..offers.size {
    if offers[at].going_to is some(door) and holders.get(door) == some(some(offers[at].volunteer)) {
      result.owners[door] == at or result.has_cause_to_take(at, door)
    }
  }

  walks = offers.map(offer => terrain.walks_from(offer.place))
  candidates = list_candidates(terrain, offers, walks, needs, holders)
  is_tried = needs.map(need => need is :tried)
  kept = List.filled_by(offers.size, at => {
    door = try offers[at].going_to
    keeper = keeper_of(door, terrain, offers, walks, holders[door])
    if needs[door].is_due and keeper == at { door } else { none }
  })

  owners = matching.assign(candidates, offers.map(offer => offer.doors), is_tried, kept)
  Plan { terrain, offers, needs, owners, walks }
}

// Returns who keeps a door, of those who are going to it and can still be sent there. They needn't
// have had it on the last plan, which they may never have been sent. So there can be two, if it
// passed to the second before the first was sent a list. It then stays with its holder, or else
// goes to the first by name.
fn keeper_of(
  door: HouseholdId,
  terrain: Terrain,
  offers: [Offer],
  walks: [Walks],
  holder: Name?,
) -> Size? {
  require walks.size == offers.size
  claim if result is some(at) {
    at < offers.size and can_go(door, terrain, offers[at], walks[at])
  }

  claim every at in 0..offers.size {
    if can_go(door, terrain, offers[at], walks[at]) {
      result is some(keeper)
        and (offers[at].volunteer != holder or offers[keeper].volunteer == holder)
    }
  }

  var first: Size? = none
  for at, offer in offers {
    if not can_go(door, terrain, offer, walks[at]) { continue }
    if offer.volunteer == holder { return at }
    if first is none { first = at }
  }

  first
}

fn can_go(door: HouseholdId, terrain: Terrain, offer: Offer, walks: Walks) -> Bool {
  offer.going_to == door
    and offer.doors > 0
    and walks.meters_to(terrain.village.households[door].place) is not none
}

// Pairs each volunteer with each door that's due and that they can reach.
fn list_candidates(
  terrain: Terrain,
  offers: [Offer],
  walks: [Walks],
  needs: [Need],
  holders: [Name?],
) -> List<Candidate> {
  require needs.size == terrain.village.households.size
  claim every pair in result { pair.door < needs.size and needs[pair.door].is_due }
  claim every pair in result {
    pair.volunteer < walks.size and is_priced(terrain, walks[pair.volunteer], pair)
  }

  claim every at in 0..walks.size {
    every home in 0..needs.size {
      if needs[home].is_due and can_reach(terrain, walks[at], home) { has_pair(result, at, home) }
    }
  }

  var candidates = List<Candidate>()
  for volunteer, from_there in walks {
    candidates.append(
      candidates_of(terrain, volunteer, offers[volunteer], from_there, needs, holders)
    )
  }

  candidates
}

fn candidates_of(
  terrain: Terrain,
  volunteer: Size,
  offer: Offer,
  walks: Walks,
  needs: [Need],
  holders: [Name?],
) -> List<Candidate> {
  require needs.size == terrain.village.households.size
  claim every pair in result { pair.door < needs.size and needs[pair.door].is_due }
  claim every pair in result {
    pair.volunteer == volunteer and is_priced(terrain, walks, pair)
  }

  claim every home in 0..needs.size {
    if needs[home].is_due and can_reach(terrain, walks, home) { has_pair(result, volunteer, home) }
  }

  var candidates = List<Candidate>()
  for door, household in terrain.village.households {
    if needs[door].is_due and walks.meters_to(household.place) is some(meters) {
      cost = if holders[door] == offer.volunteer { meters - head_start } else { meters }
      candidates.push(Candidate { volunteer, door, cost })
    }
  }

  candidates
}

// The volunteer has no room, or the door isn't due, or no open path leads there. Or else it's a
// tried door, and they can reach an untried one.
pub spec fn Plan.has_cause_to_take(self, at: Size, door: HouseholdId) -> Bool {
  @offers[at].doors == 0
    or not @needs[door].is_due
    or not @terrain.connects(@offers[at].place, @terrain.village.households[door].place)
    or (@needs[door] is :tried and any other in 0..@needs.size {
      @needs[other] is :untried and can_reach(@terrain, @walks[at], other)
    })
}

spec fn has_pair(candidates: [Candidate], volunteer: Int, door: Int) -> Bool {
  any pair in candidates { pair.volunteer == volunteer and pair.door == door }
}

spec fn can_reach(terrain: Terrain, walks: Walks, home: HouseholdId) -> Bool {
  distance(terrain, walks, home) is not none
}

spec fn distance(terrain: Terrain, walks: Walks, home: HouseholdId) -> Int? {
  walks.meters_to(terrain.village.households[home].place)
}

spec fn is_priced(terrain: Terrain, walks: Walks, pair: Candidate) -> Bool {
  distance(terrain, walks, pair.door) is some(meters) and meters - head_start <= pair.cost <= meters
}

pub fn Plan.holder(self, household: HouseholdId) -> Name? {
  @offers[try @owners[household]].volunteer
}

pub fn Plan.find_offer(self, volunteer: Str) -> Size? {
  claim (result is none) == every offer in @offers { offer.volunteer != volunteer }
  claim if result is some(at) { at < @offers.size and @offers[at].volunteer == volunteer }

  @offers.find_where(offer => offer.volunteer == volunteer)
}

// Returns true if the volunteer has an offer, and no open path leads from its place to this one.
pub fn Plan.is_cut_off(self, volunteer: Str, place: PlaceId) -> Bool {
  @find_offer(volunteer) is some(at) and @walks[at].meters_to(place) is none
}

// ## A volunteer's doors

pub data Door { household: HouseholdId, route: Route }

// Returns the doors of the volunteer who made `offers[at]`, nearest first.
pub fn Plan.doors(self, at: Size) -> List<Door> {
  require at < @offers.size
  claim result.size == load(@owners, at)
  claim every next in 1..result.size { result[next - 1].route.meters <= result[next].route.meters }

  // The list has exactly this volunteer's doors, once each.
  claim every home in 0..@owners.size { result.count(door => door.household == home) <= 1 }
  claim every door in result { @owners.get(door.household) == some(some(at)) }
  claim every home in 0..@owners.size {
    if @owners[home] == at {
      any door in result { door.household == home }
    }
  }

  claim every door in result {
    every path in door.route.paths { is_open(@terrain.village, @terrain.closed, path) }
  }

  claim every door in result {
    @terrain.is_best_route(
      @offers[at].place,
      door.route,
      @terrain.village.households[door.household].place,
    )
  }

  @route_doors(at, @terrain, @walks[at])
}

// Returns the same doors once these paths are closed, which may be more than the plan allowed for,
// less any that they cut off. The doors are shared out afresh only by the next plan.
pub fn Plan.doors_avoiding(self, at: Size, closed: Set<Text>) -> List<Door> {
  require at < @offers.size
  claim every door in result {
    every path in door.route.paths { is_open(@terrain.village, closed, path) }
  }

  claim result.size <= load(@owners, at)
  claim every door in result { @owners.get(door.household) == some(some(at)) }

  planned = @doors(at)
  is_blocked =
    planned.any(door => door.route.paths.any(id => closed.has(@terrain.village.paths[id].name)))
  if is_blocked { @reroute(at, Terrain(@terrain.village, closed)) } else { planned }
}

fn Plan.reroute(self, at: Size, terrain: Terrain) -> List<Door> {
  proved require at < @offers.size and identical(terrain.village, @terrain.village)

  spec start = @offers[at].place

  claim result.size <= load(@owners, at)
  claim every next in 1..result.size { result[next - 1].route.meters <= result[next].route.meters }
  claim every door in result {
    @owners.get(door.household) == some(some(at))
      and terrain.is_best_route(start, door.route, terrain.village.households[door.household].place)
      and every path in door.route.paths { is_open(terrain.village, terrain.closed, path) }
  }

  // A door is left out only if no open path leads there.
  claim every home in 0..@owners.size {
    if @owners[home] == at and terrain.connects(start, terrain.village.households[home].place) {
      any door in result { door.household == home }
    }
  }

  @route_doors(at, terrain, terrain.walks_from(@offers[at].place))
}

// Routes and orders every list, over the plan's own terrain or a later one. Ties go by the map.
fn Plan.route_doors(self, at: Size, terrain: Terrain, walks: Walks) -> List<Door> {
  proved require identical(terrain.village, @terrain.village) and terrain.has_no_shortcut(walks)

  // It has only this volunteer's doors, once each, and the nearest is first.
  claim every door in result { @owners.get(door.household) == some(some(at)) }
  claim every home in 0..@owners.size { result.count(door => door.household == home) <= 1 }
  claim every next in 1..result.size { result[next - 1].route.meters <= result[next].route.meters }

  // It has each of theirs that the walks reach.
  claim every home in 0..@owners.size {
    if @owners[home] == at and can_reach(terrain, walks, home) {
      any door in result { door.household == home }
    }
  }

  claim result.size <= load(@owners, at)
  claim result.size == load(@owners, at)
    or any home in 0..@owners.size { @owners[home] == at and not can_reach(terrain, walks, home) }

  claim every door in result {
    every path in door.route.paths { is_open(terrain.village, terrain.closed, path) }
  }

  claim every door in result {
    terrain.is_best_route(walks.start, door.route, terrain.village.households[door.household].place)
  }

  var doors = List<Door>()
  for household, owner in @owners {
    invariant every home in 0..@owners.size {
      doors.count(door => door.household == home) <= Int(home < household)
    }

    if owner != at { continue }
    place = terrain.village.households[household].place
    if walks.meters_to(place) is not none {
      doors.push(Door { household, route: terrain.route(walks, place) })
    }
  }

  doors.sort_by_int(door => door.route.meters)
  doors
}
