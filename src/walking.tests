import ./village as maps

const demo_map: [u8] = embed "../demo/village.txt"

// Returns the length and the paths of the shortest walk in the demo village.
fn walk(from: Str, to: Str, closed: List<Text>) -> Text {
  map = maps.parse(demo_map.utf8_lossy())
  terrain = Terrain(Frozen.of(map), Set.of(closed))
  walks = terrain.walks_from(map.place_id(from) else panic("no such place"))
  goal = map.place_id(to) else panic("no such place")
  meters = walks.meters_to(goal) else return "cut off"
  route = terrain.route(walks, goal)
  expect route.meters == meters
  (["{meters}"] + route.paths.map(id => "{map.paths[id].name}")).join(" ")
}

expect walk("plaza", "plaza", []) == "0"
expect walk("school", "fishpond", []) == "570 school-road bamboo-bridge river-walk"
expect walk("fishpond", "school", []) == "570 river-walk bamboo-bridge school-road"
expect walk("plaza", "landing", ["bamboo-bridge"]) == "700 chapel-road steel-bridge river-walk"
expect walk("plaza", "landing", ["bamboo-bridge", "steel-bridge"]) == "cut off"
expect walk("plaza", "islet", []) == "cut off"

test "the check on a route notices a gap" {
  map = maps.parse("place a\nplace b\nplace c\npath ab a b 1\npath cb c b 1")
  expect end_of_walk(map, 0, [0, 1]) == 2 and end_of_walk(map, 2, [1, 0]) == 0
  expect end_of_walk(map, 0, []) == 0 and end_of_walk(map, 0, [0]) == 1
  expect end_of_walk(map, 0, [1]) is none and end_of_walk(map, 0, [0, 0, 1]) is none
}
