// Divides doors among volunteers: the doors that they keep, then untried doors, and then cheapest
// walks first. Both are known here only by their positions.

// A door that a volunteer could be sent to.
pub data Candidate { volunteer: Size, door: Size, cost: Int }

// How many doors a volunteer has.
pub spec fn load(owners: [Size?], volunteer: Int) -> Int {
  owners.count(owner => owner is some(each) and each == volunteer)
}

// The pair's door has gone to a candidate that costs no more.
pub spec fn is_taken_for(candidates: [Candidate], owners: [Size?], pair: Candidate) -> Bool {
  any won in candidates {
    won.door == pair.door
      and won.cost <= pair.cost
      and owners.get(won.door) == some(some(won.volunteer))
  }
}

// The door has gone to the volunteer who keeps it.
pub spec fn is_kept(kept: [Size?], owners: [Size?], door: Size) -> Bool {
  owners.get(door) is some(some(volunteer)) and kept.get(volunteer) == some(some(door))
}

// Each volunteer is a candidate for the door that they keep, and nobody else keeps it.
pub spec fn can_be_kept(candidates: [Candidate], kept: [Size?]) -> Bool {
  every volunteer in 0..kept.size {
    if kept[volunteer] is some(door) {
      (any pair in candidates { pair.door == door and pair.volunteer == volunteer })
        and every other in 0..kept.size { other == volunteer or kept[other] != door }
    }
  }
}

// The door is tried, and the volunteer is a candidate for an untried one.
pub spec fn may_give_way(
  candidates: [Candidate],
  is_tried: [Bool],
  volunteer: Int,
  door: Size,
) -> Bool {
  is_tried.get(door) == true and any pair in candidates {
    pair.volunteer == volunteer and is_tried.get(pair.door) == false
  }
}

// Returns each door's volunteer, if it has one. `room` has how many doors each volunteer will take.
// `is_tried` has an item for each door, and the tried ones share the room that the others leave.
// `kept` has the door that each volunteer keeps, if any, for which they have to be a candidate.
// A tried one is given up only if an untried door would otherwise be left over.
// Of two candidates that cost the same, the earlier goes first.
pub fn assign(
  take candidates: List<Candidate>,
  room: [Size],
  is_tried: [Bool],
  take kept: List<Size?>,
) -> List<Size?> {
  proved require kept.size == room.size and can_be_kept(candidates, kept)

  spec door_count = is_tried.size

  claim result.size == door_count

  // Nobody gets more doors than they have room for.
  claim every volunteer in 0..room.size { load(result, volunteer) <= room[volunteer] }

  // A door goes only to one of its candidates.
  claim every door in 0..door_count {
    if result[door] is some(volunteer) {
      volunteer < room.size
        and any pair in old candidates { pair.door == door and pair.volunteer == volunteer }
    }
  }

  // A door is left over only if all its candidates are full.
  claim every pair in old candidates {
    pair.door < door_count
      and pair.volunteer < room.size
      and (result[pair.door] is not none or load(result, pair.volunteer) == room[pair.volunteer])
  }

  // A candidate who has room left didn't lose the door to a dearer one, unless that one kept it.
  claim every pair in old candidates {
    load(result, pair.volunteer) == room[pair.volunteer]
      or is_taken_for(old candidates, result, pair)
      or is_kept(old kept, result, pair.door)
  }

  // A candidate for an untried door that's left over has no tried one.
  claim every pair in old candidates {
    every door in 0..door_count {
      if result[pair.door] is none and result[door] == pair.volunteer {
        is_tried[pair.door] or not is_tried[door]
      }
    }
  }

  // Someone with any room has the door that they keep, unless it's one that may have to give way.
  claim every volunteer in 0..room.size {
    if (old kept)[volunteer] is some(door) and room[volunteer] > 0 {
      result[door] == volunteer or may_give_way(old candidates, is_tried, volunteer, door)
    }
  }

  candidates.sort_by_int(pair => pair.cost)
  candidates.sort_by_int(pair => Int(is_tried[pair.door]))  // A sort keeps the order of ties.

  // Sorting adds no candidate.
  prove every pair in candidates { (old candidates).has(pair) }

  // Nor does it lose one.
  prove every pair in old candidates { candidates.has(pair) }

  // Starting again hands out the doors just as if those that were given up had never been kept.
  loop {
    invariant differs_by_giving_way(candidates, is_tried, old kept, kept)

    owners = hand_out(candidates, room, is_tried, kept)
    prove every pair in old candidates {
      if is_taken_for(candidates, owners, pair) { is_taken_for(old candidates, owners, pair) }
    }

    if not give_way(candidates, owners, is_tried, edit kept) { return owners }
  }
}

// The untried doors come first, and each door's candidates go by their cost.
spec fn is_in_order(candidates: [Candidate], is_tried: [Bool]) -> Bool {
  every later in 0..candidates.size {
    every earlier in 0..later {
      first = candidates[earlier]
      second = candidates[later]
      (first.door != second.door or first.cost <= second.cost)
        and not (is_tried.get(first.door) == true and is_tried.get(second.door) == false)
    }
  }
}

// Hands out the kept doors, and then goes through the candidates in order.
fn hand_out(candidates: [Candidate], room: [Size], is_tried: [Bool], kept: [Size?]) -> List<Size?> {
  proved require kept.size == room.size and can_be_kept(candidates, kept)
  proved require is_in_order(candidates, is_tried)

  spec door_count = is_tried.size

  claim result.size == door_count
  claim every volunteer in 0..room.size { load(result, volunteer) <= room[volunteer] }
  claim every door in 0..door_count {
    if result[door] is some(volunteer) {
      volunteer < room.size
        and any pair in candidates { pair.door == door and pair.volunteer == volunteer }
    }
  }

  claim every volunteer in 0..room.size {
    if kept[volunteer] is some(door) and room[volunteer] > 0 {
      result.get(door) == some(some(volunteer))
    }
  }

  claim every pair in candidates {
    pair.door < door_count
      and pair.volunteer < room.size
      and (result[pair.door] is not none or load(result, pair.volunteer) == room[pair.volunteer])
  }

  claim every pair in candidates {
    load(result, pair.volunteer) == room[pair.volunteer]
      or is_taken_for(candidates, result, pair)
      or is_kept(kept, result, pair.door)
  }

  claim every pair in candidates {
    every door in 0..door_count {
      if result[pair.door] is none and result[door] == pair.volunteer {
        is_tried[pair.door] or not is_tried[door] or kept[pair.volunteer] == door
      }
    }
  }

  var owners: List<Size?> = List.filled(is_tried.size, none), left = copy room
  for volunteer, choice in kept {
    if choice is some(door) and left[volunteer] > 0 {
      owners[door] = volunteer
      left[volunteer] -= 1
    }
  }

  for at, pair in candidates {
    invariant every volunteer in 0..room.size {
      load(owners, volunteer) + left[volunteer] == room[volunteer]
    }

    // This is why no door is left over while one of its candidates has room.
    invariant every done in candidates[..at] {
      done.door < door_count
        and done.volunteer < room.size
        and (owners[done.door] is not none or left[done.volunteer] == 0)
    }

    invariant every done in candidates[..at] {
      left[done.volunteer] == 0
        or is_taken_for(candidates, owners, done)
        or is_kept(kept, owners, done.door)
    }

    invariant every door in 0..door_count {
      owners[door] is none
        or is_kept(kept, owners, door)
        or any won in candidates[..at] { won.door == door and owners[door] == won.volunteer }
    }

    is_free = owners[pair.door] is none
    if left[pair.volunteer] > 0 and is_free {
      owners[pair.door] = pair.volunteer
      left[pair.volunteer] -= 1
    }
  }

  owners
}

// The same doors are kept, but for some that may give way.
spec fn differs_by_giving_way(
  candidates: [Candidate],
  is_tried: [Bool],
  before: [Size?],
  after: [Size?],
) -> Bool {
  after.size == before.size and every volunteer in 0..before.size {
    after[volunteer] == before[volunteer]
      or (after[volunteer] is none
        and before[volunteer] is some(door)
        and may_give_way(candidates, is_tried, volunteer, door))
  }
}

// For each untried door that's left over, its first candidate who keeps a tried door gives that up.
// Returns false if nobody has to.
fn give_way(
  candidates: [Candidate],
  owners: [Size?],
  is_tried: [Bool],
  edit kept: List<Size?>,
) -> Bool {
  claim differs_by_giving_way(candidates, is_tried, old kept, kept)
  claim result
    or (kept == old kept and every pair in candidates {
      if owners[pair.door] is none and kept.get(pair.volunteer) is some(some(door)) {
        is_tried.get(pair.door) == true or is_tried.get(door) == false
      }
    })

  var is_provided_for = owners.map(owner => owner is not none), has_given_way = false
  for pair in candidates {
    invariant is_provided_for.size == owners.size and every door in 0..owners.size {
      has_given_way or is_provided_for[door] == (owners[door] is not none)
    }

    is_left_untried = not is_provided_for[pair.door] and not is_tried[pair.door]
    if is_left_untried and kept[pair.volunteer] is some(door) and is_tried[door] {
      kept[pair.volunteer] = none
      is_provided_for[pair.door] = true
      has_given_way = true
    }
  }

  has_given_way
}
