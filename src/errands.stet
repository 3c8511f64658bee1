// What a volunteer reads from a board: their list of doors.
part of board

// One knock, which carries all the notices that a household lacks.
pub data Errand { household: HouseholdId, notices: List<NoticeId>, route: Route }

pub fn Board.errands(self, volunteer: Str) -> List<Errand> {
  // **Capacity.** A list is no longer than its volunteer's offer, and is empty without one.
  claim result.is_empty()
    or any offer in @plan.offers { offer.volunteer == volunteer and result.size <= offer.doors }

  // **Closed paths.** No route on it uses one.
  claim every errand in result {
    every path in errand.route.paths { is_open(@village(), @plan.terrain.closed, path) }
  }

  // **Routes.** Each is a shortest walk from the volunteer to that door, and the nearest is first.
  claim every offer in @plan.offers {
    every errand in result {
      if offer.volunteer == volunteer {
        @plan.terrain.is_best_route(offer.place, errand.route, @place_of(errand.household))
      }
    }
  }

  claim every next in 1..result.size { result[next - 1].route.meters <= result[next].route.meters }

  // **One volunteer.** Every door on it is this volunteer's alone, and is on it once.
  claim every errand in result {
    @plan.holder(errand.household) is some(name) and name == volunteer
  }

  claim every household in 0..@contacts.size {
    result.count(errand => errand.household == household) <= 1
  }

  // A door has all the notices that its household lacks, and no others. There's at least one.
  claim every errand in result {
    not errand.notices.is_empty()
      and every id: NoticeId { errand.notices.has(id) == @lacks(errand.household, id) }
  }

  // **Due.** Nobody is sent to a door where none of them is due.
  claim every errand in result {
    any id, _ in @notices { @is_due(errand.household, id) }
  }

  // A household that the committee sees as assigned to them is on it, with that notice.
  claim every household in 0..@contacts.size {
    every id, _ in @notices {
      if @is_addressed(household, id)
          and @standing(id, household) is :assigned(at)
          and @plan.offers[at].volunteer == volunteer {
        any errand in result { errand.household == household and errand.notices.has(id) }
      }
    }
  }

  // **Coverage.** The list is full if they could walk to an uncovered door where a notice is due.
  claim every offer in @plan.offers {
    every id, _ in @notices {
      every household in @uncovered(id) {
        if offer.volunteer == volunteer
            and @is_due(household, id)
            and @plan.terrain.connects(offer.place, @place_of(household)) {
          result.size == offer.doors
        }
      }
    }
  }

  // **Untried first.** If that door is untried, so is every door on the list.
  claim every offer in @plan.offers {
    every id, _ in @notices {
      every household in @uncovered(id) {
        if offer.volunteer == volunteer
            and @is_untried(household, id)
            and @plan.terrain.connects(offer.place, @place_of(household)) {
          every errand in result {
            any other, _ in @notices { @is_untried(errand.household, other) }
          }
        }
      }
    }
  }

  // It's the plan's list, which is what `errands_avoiding` is compared with.
  claim if @plan.find_offer(volunteer) is some(at) {
    result.size == load(@plan.owners, at) and every household in 0..@contacts.size {
      if @plan.owners[household] == at {
        any errand in result {
          errand.household == household and errand.notices == @awaited_by(household)
        }
      }
    }
  }

  prove every household in 0..@contacts.size {
    @plan.needs[household].is_due == (any id, _ in @notices { @is_due(household, id) })
      and (@plan.needs[household] is :untried)
        == (any id, _ in @notices { @is_untried(household, id) })
  } by {
    needs_follow_the_rules(self, household)
  }

  at = @plan.find_offer(volunteer) else return []
  errands = @errands_at(@plan.doors(at))
  prove every errand in errands { @plan.owners[errand.household] == at }
  prove every id, _ in @notices {
    every household in @uncovered(id) {
      every errand in errands {
        if @is_untried(household, id)
            and @plan.terrain.connects(@plan.offers[at].place, @place_of(household)) {
          any other, _ in @notices { @is_untried(errand.household, other) }
        }
      }
    }
  } by {
    needs_follow_the_rules(self, errand.household)
  }

  errands
}

// Returns the list to send once these paths are closed, which may be more than the plan knew of.
pub fn Board.errands_avoiding(self, volunteer: Str, closed: Set<Text>) -> List<Errand> {
  claim every errand in result {
    every path in errand.route.paths { is_open(@village(), closed, path) }
  }

  claim if @errands(volunteer) returns planned {
    is_part_of(result, planned)
      and (result == planned or not identical(closed, @plan.terrain.closed))
  }

  if closed == @plan.terrain.closed { return @errands(volunteer) }
  at = @plan.find_offer(volunteer) else return []
  @errands_at(@plan.doors_avoiding(at, closed))
}

// The list is no longer, and each of its doors is a planned one, with the same notices.
spec fn is_part_of(errands: [Errand], planned: [Errand]) -> Bool {
  errands.size <= planned.size and every errand in errands {
    any door in planned {
      door.household == errand.household and door.notices == errand.notices
    }
  }
}

inline fn Board.errands_at(self, doors: [Door]) -> List<Errand> {
  doors.map(door => Errand {
    household: door.household,
    notices: @awaited_by(door.household),
    route: door.route,
  })
}

fn Board.awaited_by(self, household: HouseholdId) -> List<NoticeId> {
  require household < @contacts.size
  claim every id: NoticeId { result.has(id) == @lacks(household, id) }
  claim if @plan.needs[household].is_due { not result.is_empty() }

  home = @village().households[household]
  @notices.keys().filter(id => awaits(home, @contacts[household], id, @notices[id]))
}
