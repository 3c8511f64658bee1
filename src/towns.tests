// The model's own idea of a map. Like the model, it uses none of the code.
import random

pub data Way { name: Text, from: Text, to: Text, meters: Int }
pub data Home { name: Text, neighborhood: Text, place: Text }
pub data Town { places: List<Text>, ways: List<Way>, homes: List<Home> }

// This is demo/village.txt.
pub const demo = Town {
  places: ["plaza", "school", "chapel", "landing", "fishpond", "islet"],
  ways: [
    Way { name: "school-road", from: "plaza", to: "school", meters: 200 },
    Way { name: "chapel-road", from: "plaza", to: "chapel", meters: 300 },
    Way { name: "bamboo-bridge", from: "plaza", to: "landing", meters: 120 },
    Way { name: "steel-bridge", from: "chapel", to: "fishpond", meters: 150 },
    Way { name: "river-walk", from: "landing", to: "fishpond", meters: 250 },
  ],
  homes: [
    Home { name: "santos", neighborhood: "poblacion", place: "plaza" },
    Home { name: "reyes", neighborhood: "poblacion", place: "school" },
    Home { name: "garcia", neighborhood: "poblacion", place: "chapel" },
    Home { name: "cruz", neighborhood: "riverside", place: "landing" },
    Home { name: "bautista", neighborhood: "riverside", place: "landing" },
    Home { name: "peña", neighborhood: "riverside", place: "fishpond" },
    Home { name: "ramos", neighborhood: "riverside", place: "islet" },
  ],
}

// The demo's households, in another order and at other places. A path may be a loop, or run beside
// another, and there are few lengths, so that walks often tie.
pub fn random_town(edit rng: random.Rng) -> Town {
  places = List.filled_by(1 + rng.below(7), i => "place{i}")
  ways = List.filled_by(1 + rng.below(10), i => Way {
    name: "path{i}",
    from: places[rng.below(places.size)],
    to: places[rng.below(places.size)],
    meters: [1, 50, 100, 101, 250, 100_000][rng.below(6)],
  })

  var homes = demo.homes.map(home => Home { ..home, place: places[rng.below(places.size)] })
  rng.shuffle(edit homes)
  Town { places, ways, homes }
}

pub fn Town.map_text(self) -> Text {
  lines = @places.map(place => "place {place}")
    + @ways.map(way => "path {way.name} {way.from} {way.to} {way.meters}")
    + @homes.map(home => "household {home.name} {home.neighborhood} {home.place}")
  lines.join("\n")
}

pub fn Town.home(self, name: Str) -> Home {
  @homes.first_where(home => home.name == name) else panic("no home")
}

// Tries every open path, both ways, as many times as a walk could have steps.
pub fn Town.distance(self, from: Str, to: Str, closed: Set<Text>) -> Int? {
  var best = Map<Text, Int>()
  best[from] = 0
  for _ in @places {
    for way in @ways.filter(each => not closed.has(each.name)) {
      for (near, far) in [(way.from, way.to), (way.to, way.from)] {
        meters = way.meters + (best.get(near) else continue)
        best[far] = min(meters, best.get(far) else meters)
      }
    }
  }

  best.get(to)
}

expect demo.distance("school", "fishpond", Set()) == 570
expect demo.distance("school", "islet", Set()) is none
