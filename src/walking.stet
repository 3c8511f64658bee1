// Finds the shortest walks through the village over the paths that are open.
import graph
import ./village { PathId, PlaceId, Village }

// The village with some paths closed. The network's edge `e` is the path `open[e]`.
pub type Terrain {
  pub readonly village: Frozen<Village>,
  pub readonly closed: Set<Text>,
  open: List<PathId>,
  meters: List<u32>,
  network: graph.Network,
}
  // It uses every open path, and no other.
  claim every path in @open { is_open(@village, @closed, path) }
  claim every path in 0..@village.paths.size {
    if is_open(@village, @closed, path) { @open.has(path) }
  }

  claim @meters.size == @open.size and @network.graph.node_count == @village.places.size
  claim every edge, id in @open {
    path = @village.paths[id]
    @meters[edge] == path.meters
      and @network.has_numbered_edge(path.from, path.to, edge)
      and @network.has_numbered_edge(path.to, path.from, edge)
  }

pub spec fn is_open(village: Village, closed: Set<Text>, path: PathId) -> Bool {
  path < village.paths.size and not closed.has(village.paths[path].name)
}

// Someone at `from` who follows these paths, in order, ends up at `to`.
pub spec fn leads(village: Village, from: PlaceId, paths: [PathId], to: PlaceId) -> Bool {
  last = paths.last() else return from == to
  path = village.paths.get(last) else return false
  earlier = paths[..paths.size - 1]
  (path.to == to and leads(village, from, earlier, path.from))
    or (path.from == to and leads(village, from, earlier, path.to))
}

pub spec fn length(village: Village, paths: [PathId]) -> Int {
  paths.sum(id => Int(village.paths.get(id)?.meters else 0))
}

// The search uses this length to mean that there's no way. A map has 500,000 km of paths at most.
const endless = Int.max_value()

// These paths are all open, and lead from one place to the other.
pub spec fn Terrain.can_walk(self, from: PlaceId, paths: [PathId], to: PlaceId) -> Bool {
  leads(@village, from, paths, to)
    and length(@village, paths) < endless
    and every path in paths { is_open(@village, @closed, path) }
}

pub fn Terrain.new(village: Frozen<Village>, closed: Set<Text>) -> Terrain {
  claim identical(result.village, village) and identical(result.closed, closed)

  var open = List<PathId>()
  for id, path in village.paths {
    if not closed.has(path.name) { open.push(id) }
  }

  ends = open.map(id => (Int(village.paths[id].from), Int(village.paths[id].to)))
  network = graph.Network.undirected(village.places.size, ends)
    else panic("every path joins places on the map")
  Terrain { village, closed, open, meters: open.map(id => u32(village.paths[id].meters)), network }
}

pub spec fn Terrain.connects(self, from: PlaceId, to: PlaceId) -> Bool {
  opaque

  any paths: List<PathId> { @can_walk(from, paths, to) }
}

// The shortest walks from one place to every other.
pub type Walks { pub readonly start: PlaceId, found: graph.ShortestPaths }

pub fn Terrain.walks_from(self, start: PlaceId) -> Walks {
  claim result.start == start and @has_no_shortcut(result)
  claim every goal: PlaceId {
    if @connects(start, goal) { result.meters_to(goal) is not none }
  }

  // allow(slow-guard): The list of starts has one item.
  walks = Walks { start, found: @network.shortest_paths([start], @meters) }

  prove every goal: PlaceId {
    every paths: List<PathId> {
      if @can_walk(start, paths, goal) { walks.meters_to(goal) is not none }
    }
  } by {
    finds_the_shortest(self, walks, paths, goal)
  }

  walks
}

// No open path would reach a new place, or shorten a walk.
pub spec fn Terrain.has_no_shortcut(self, walks: Walks) -> Bool {
  walks.meters_to(walks.start) == 0 and every id, path in @village.paths {
    if is_open(@village, @closed, id) {
      walks.is_within(path.from, path.meters, path.to)
        and walks.is_within(path.to, path.meters, path.from)
    }
  }
}

spec fn Walks.is_within(self, near: PlaceId, meters: Int, far: PlaceId) -> Bool {
  so_far = @meters_to(near) else return true
  so_far + meters >= endless or (@meters_to(far) is some(found) and found <= so_far + meters)
}

// If there's any way to walk to a place, then one was found, and it's no longer.
proof fn finds_the_shortest(terrain: Terrain, walks: Walks, paths: [PathId], goal: PlaceId) {
  require terrain.has_no_shortcut(walks), terrain.can_walk(walks.start, paths, goal)
  claim walks.meters_to(goal) is some(meters) and meters <= length(terrain.village, paths)

  if paths.last() is some(last) {
    path = terrain.village.paths[last]
    finds_the_shortest(
      terrain,
      walks,
      paths[..paths.size - 1],
      if path.to == goal { path.from } else { path.to },
    )
  }
}

// Returns none if the place is cut off.
pub fn Walks.meters_to(self, place: PlaceId) -> Int? { @found.cost(place) }

// The paths to take, in order.
pub data Route { paths: List<PathId>, meters: Int }

// The route leads all the way, is as long as it says, and no walk over open paths is shorter.
pub spec fn Terrain.is_best_route(self, from: PlaceId, route: Route, to: PlaceId) -> Bool {
  opaque

  leads(@village, from, route.paths, to)
    and route.meters == length(@village, route.paths)
    and every other: List<PathId> {
      if @can_walk(from, other, to) { route.meters <= length(@village, other) }
    }
}

pub fn Terrain.route(self, walks: Walks, goal: PlaceId) -> Route {
  proved require @has_no_shortcut(walks)

  // **Closed paths.** A route never uses one.
  claim every path in result.paths { is_open(@village, @closed, path) }

  // That it joins up, and is as long as the search says, is checked on every call.
  claim @is_best_route(walks.start, result, goal)

  // Plans compare volunteers by this distance.
  claim walks.meters_to(goal) == result.meters

  shortest = walks.found.path(goal) else panic("a route is asked for only to a place in reach")
  paths = shortest.edges.map(edge => @open[edge])
  if end_of_walk(@village, walks.start, paths) != goal { panic("a route doesn't join up") }
  if paths.sum(id => Int(@village.paths[id].meters)) != shortest.cost {
    panic("a route's length is wrong")
  }

  prove every other: List<PathId> {
    if @can_walk(walks.start, other, goal) { shortest.cost <= length(@village, other) }
  } by {
    finds_the_shortest(self, walks, other, goal)
  }

  Route { paths, meters: shortest.cost }
}

// Returns where someone ends up by following these paths, or none if they don't join up.
fn end_of_walk(village: Village, start: PlaceId, paths: [PathId]) -> PlaceId? {
  claim if result is some(end) { leads(village, start, paths, end) }

  var at = start
  for id in paths {
    path = village.paths[id]
    if at != path.from and at != path.to { return none }
    at = if at == path.from { path.to } else { path.from }
  }

  at
}
