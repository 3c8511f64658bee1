// Finds the shortest walks through the village over the paths that are open.
import graph
import ./village { PathId, PlaceId, Village }

// The village with some paths closed. The network's edge `e` is the path `open[e]`.
pub type Terrain {
  pub readonly village: Frozen<Village>,
  pub readonly closed: Set<Text>,
  open: List<PathId>,
  meters: List<u32>,
  network: graph.Network,
}
  claim every path in @open { is_open(@village, @closed, path) }

pub spec fn is_open(village: Village, closed: Set<Text>, path: PathId) -> Bool {
  path < village.paths.size and not closed.has(village.paths[path].name)
}

pub fn Terrain.new(village: Frozen<Village>, closed: Set<Text>) -> Terrain {
  claim identical(result.village, village) and identical(result.closed, closed)

  var open = List<PathId>()
  for id, path in village.paths {
    if not closed.has(path.name) { open.push(id) }
  }

  ends = open.map(id => (Int(village.paths[id].from), Int(village.paths[id].to)))
  network = graph.Network.undirected(village.places.size, ends)
    else panic("every path joins places on the map")
  Terrain { village, closed, open, meters: open.map(id => u32(village.paths[id].meters)), network }
}

// The shortest walks from one place to every other.
pub type Walks { pub readonly start: PlaceId, found: graph.ShortestPaths }

pub fn Terrain.walks_from(self, start: PlaceId) -> Walks {
  claim result.start == start

  // allow(slow-guard): The list of starts has one item.
  Walks { start, found: @network.shortest_paths([start], @meters) }
}

// Returns none if the place is cut off.
pub fn Walks.meters_to(self, place: PlaceId) -> Int? { @found.cost(place) }

// The paths to take, in order.
pub data Route { paths: List<PathId>, meters: Int }

pub fn Terrain.route(self, walks: Walks, goal: PlaceId) -> Route {
  // **Closed paths.** A route never uses one.
  claim every path in result.paths { is_open(@village, @closed, path) }

  // It leads all the way to the goal. That's checked on every call.
  claim end_of_walk(@village, walks.start, result.paths) == goal

  shortest = walks.found.path(goal) else panic("a route is asked for only to a place in reach")
  paths = shortest.edges.map(edge => @open[edge])
  if end_of_walk(@village, walks.start, paths) != goal { panic("a route doesn't join up") }
  Route { paths, meters: shortest.cost }
}

// Returns where someone ends up by following these paths, or none if they don't join up.
pub fn end_of_walk(village: Village, start: PlaceId, paths: [PathId]) -> PlaceId? {
  var at = start
  for id in paths {
    path = village.paths[id]
    if at != path.from and at != path.to { return none }
    at = if at == path.from { path.to } else { path.from }
  }

  at
}
