import ./village as maps

// One road, with a household at each end and one in the middle.
const road = """
  place west
  place near-middle
  place middle
  place east
  path a west near-middle 440
  path b near-middle middle 60
  path bridge middle east 500
  household w all west
  household m all middle
  household e all east
  """

fn plan_for(
  offers: [(Name, Str, Size)],
  holders: [Name?],
  closed: List<Text> = [],
  needs: List<Need> = [:untried, :untried, :untried],
  ana_is_going_to: HouseholdId? = none,
  ben_is_going_to: HouseholdId? = none,
) -> Plan {
  map = maps.parse(road)
  Plan(
    Terrain(Frozen.of(map), Set.of(closed)),
    offers.map(((volunteer, place, doors)) => {
      going_to = if volunteer == "ana" { ana_is_going_to } else { ben_is_going_to }
      Offer { volunteer, place: map.place_id(place) else panic("no such place"), doors, going_to }
    }),
    needs,
    holders,
  )
}

fn Plan.summary(self) -> Text {
  List.filled_by(3, home => "{@holder(home) else "-"}").join(" ")
}

const nobody: List<Name?> = [none, none, none]

test "doors go to whoever is nearest by the open paths" {
  offers: List<(Name, Str, Size)> = [("ana", "west", 3), ("ben", "middle", 3)]
  expect plan_for(offers, nobody).summary() == "ana ben ben"
  expect plan_for(offers, nobody, closed: ["bridge"]).summary() == "ana ben -"
}

test "a door changes hands for a large saving, but not for a small one" {
  holders: List<Name?> = ["ana", "ana", "ana"]
  expect plan_for([("ana", "near-middle", 3), ("ben", "middle", 3)], holders).summary()
    == "ana ana ana"
  expect plan_for([("ana", "west", 3), ("ben", "middle", 3)], holders).summary() == "ana ben ben"
}

test "a tried door gives way to an untried one, even for the volunteer who has it" {
  needs: List<Need> = [:tried, :no_knock, :untried]
  holders: List<Name?> = ["ana", "ana", none]
  expect plan_for([("ana", "west", 1)], holders, needs: needs).summary() == "- - ana"
  expect plan_for([("ana", "west", 3)], holders, needs: needs).summary() == "ana - ana"
  expect plan_for([("ana", "west", 1)], holders, ["bridge"], needs).summary() == "ana - -"
}

test "a volunteer keeps the door that they're going to, while it's due and in reach" {
  offers: List<(Name, Str, Size)> = [("ana", "west", 1), ("ben", "east", 1)]
  holders: List<Name?> = [none, none, "ana"]
  expect plan_for(offers, holders, ana_is_going_to: 2).summary() == "- ben ana"
  expect plan_for(offers, nobody, ana_is_going_to: 2).summary() == "- ben ana"
  expect plan_for(offers, holders, ["bridge"], ana_is_going_to: 2).summary() == "ana - ben"

  needs: List<Need> = [:untried, :untried, :no_knock]
  expect plan_for(offers, holders, needs: needs, ana_is_going_to: 2).summary() == "ana ben -"
}

test "a door that two are going to stays with whoever has it, or else goes to the first by name" {
  offers: List<(Name, Str, Size)> = [("ana", "west", 1), ("ben", "east", 1)]
  expect plan_for(offers, nobody, ana_is_going_to: 2, ben_is_going_to: 2).summary() == "- ben ana"
  expect plan_for(offers, [none, none, "ben"], ana_is_going_to: 2, ben_is_going_to: 2).summary()
    == "ana - ben"
}

test "a list has the nearest door first" {
  doors = plan_for([("ana", "east", 2)], nobody).doors(0)
  expect doors.map(door => (door.household, door.route.meters)) == [(2, 0), (1, 500)]
}
