// What the committee reads from a board: who has a notice, and who has yet to get it.
part of board

// `misses` is 0 for a household that has been reached.
pub data Listing { household: HouseholdId, standing: Standing, misses: Int }

// Lists the households that a notice addresses, in the order of the map.
pub fn Board.listings(self, id: NoticeId) -> List<Listing> {
  require @notices.has(id)

  // **Listings.** Each addressed household is listed once, and no other is.
  claim every at in 0..@village().households.size {
    times_listed(result, at) == if @is_addressed(at, id) { 1 } else { 0 }
  }

  claim every listing in result {
    listing.household < @contacts.size and listing.standing == @standing(id, listing.household)
  }

  claim every listing in result {
    listing.misses
      == if @lacks(listing.household, id) { @times_missed(listing.household, id) } else { 0 }
  }

  notice = @notices[id]
  var listings = List<Listing>()
  for household, home in @village().households {
    invariant every at in 0..@village().households.size {
      times_listed(listings, at)
        == if at < household and notice.addresses(@village().households[at]) { 1 } else { 0 }
    }

    if notice.addresses(home) {
      listings.push(Listing {
        household,
        standing: @standing(id, household),
        misses: @contacts[household].misses_to_show(id),
      })
    }
  }

  listings
}

spec fn times_listed(listings: [Listing], household: Int) -> Int {
  listings.count(listing => listing.household == household)
}

pub fn Board.uncovered(self, id: NoticeId) -> List<HouseholdId> {
  require @notices.has(id)

  // It has exactly the households that lack this notice and have no volunteer.
  claim every household in result { household < @contacts.size }
  claim every household in 0..@contacts.size {
    result.has(household) == (@lacks(household, id) and @plan.owners[household] is none)
  }

  @listings(id).filter(listing => listing.standing is :uncovered).map(listing => listing.household)
}

pub fn Board.unanswered(self, id: NoticeId) -> List<HouseholdId> {
  require @notices.has(id)

  // It has exactly the households that lack this notice and have a miss for it, in the map's order.
  claim every household in result { household < @contacts.size }
  claim every household in 0..@contacts.size {
    result.has(household) == (@lacks(household, id) and @times_missed(household, id) > 0)
  }

  claim every next in 1..result.size { result[next - 1] < result[next] }

  notice = @notices[id]
  var households = List<HouseholdId>()
  for household, home in @village().households {
    if @contacts[household].misses_to_show(id) > 0 and notice.addresses(home) {
      households.push(household)
    }
  }

  households
}

fn Board.standing(self, id: NoticeId, household: HouseholdId) -> Standing {
  require household < @contacts.size

  spec contact = @contacts[household]

  claim match result {
    :sent(true) => contact.receipts.has(Receipt { notice: id, visitor: none })
    :visited(name) => contact.receipts.has(Receipt { notice: id, visitor: name })
    :sent(false) => not contact.has_receipt(id) and contact.was_listening(id)
    :assigned(at) => contact.needs_knock(id) and @plan.owners[household] == at
    :uncovered => contact.needs_knock(id) and @plan.owners[household] is none
  }

  if @contacts[household].reached_by(id) is some(standing) { return standing }
  if @plan.owners[household] is some(at) { :assigned(at) } else { :uncovered }
}
