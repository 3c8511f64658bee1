// `costs` has a row for each volunteer, and in it the cost of each door.
fn assign_by(
  costs: List<List<Int>>,
  room: List<Size>,
  tried: List<Int> = [],
  kept: List<Size?> = [],
) -> List<Size?> {
  var candidates = List<Candidate>()
  for volunteer, row in costs {
    for door, cost in row { candidates.push(Candidate { volunteer, door, cost }) }
  }

  is_tried = List.filled_by(costs[0].size, door => tried.has(door))
  assign(candidates, room, is_tried, kept + List.filled(room.size - kept.size, none))
}

test "each door goes to the nearest volunteer who has room" {
  expect assign_by([[10, 90, 20], [50, 30, 40]], [3, 3]) == [0, 1, 0]
  expect assign_by([[10, 90, 20], [50, 30, 40]], [1, 3]) == [0, 1, 1]
}

test "when there's too little room, the farthest doors are left" {
  expect assign_by([[30, 10, 20]], [2]) == [none, 0, 0]
  expect assign_by([[30, 10, 20]], [0]) == [none, none, none]
}

test "a tie goes to the earlier volunteer and the earlier door" {
  expect assign_by([[5, 5, 5], [5, 5, 5]], [1, 1]) == [0, 1, none]
}

test "tried doors share the room that's left, however near they are" {
  expect assign_by([[30, 10, 20]], [1], tried: [1, 2]) == [0, none, none]
  expect assign_by([[30, 20, 10]], [2], tried: [1, 2]) == [0, none, 0]
  expect assign_by([[10, 0], [20, 90]], [1, 1], tried: [1]) == [0, 1]
}

test "a kept door stays with its volunteer if they have any room, and takes up one of their doors" {
  expect assign_by([[90, 10, 20], [0, 30, 40]], [2, 3], kept: [0]) == [0, 0, 1]
  expect assign_by([[90, 10, 20], [0, 30, 40]], [1, 1], kept: [0, 2]) == [0, none, 1]
  expect assign_by([[90, 10, 20], [0, 30, 40]], [0, 1], kept: [0]) == [1, none, none]
}

test "a kept door that's tried gives way only to an untried one that nobody else has room for" {
  expect assign_by([[0, 10], [50, 90]], [1, 1], tried: [0], kept: [0]) == [0, 1]
  expect assign_by([[0, 10], [50, 90]], [1, 0], tried: [0], kept: [0]) == [none, 0]
  expect assign_by([[90, 10, 20]], [2], tried: [0, 1], kept: [0]) == [0, none, 0]
}

test "one untried door takes one kept door, from whoever is nearest" {
  costs: List<List<Int>> = [[5, 0, 90], [0, 5, 80]]
  expect assign_by(costs, [1, 1], tried: [0, 1], kept: [0, 1]) == [0, none, 1]
}

test "once a kept door has given way, the doors go out as if it had never been kept" {
  costs: List<List<Int>> = [[0, 10, 50], [70, 30, 80]]
  expect assign_by(costs, [1, 1], tried: [0], kept: [0]) == [none, 0, 1]
}

expect assign([], [3], [false, true], [none]) == [none, none]
