// Plays random days against the real main. After each step it compares all that the clients have
// been told with a model, which is written from the spec and uses none of the code.
import random
import server/scenarios { close, write_bytes }
import ./scenes { demo_map, token_of, with_server_on }
import ./towns { Home, Town }

// `doors` has the words of each DOOR line in the latest list.
data Walker { place: Text = "", room: Int = 0, doors: List<List<Text>> = [] }

data Model {
  town: Town,
  published: Int = 0,
  live: Map<Int, Text> = Map(),  // each notice's neighborhoods
  closed: Set<Text> = Set(),
  phones: Map<Text, Int> = Map(),           // how many notices came before each connected
  reached: Map<(Int, Text), Text> = Map(),  // the listing of a household that has a notice for good
  walkers: Map<Text, Walker> = Map(),
  uncovered: Map<Text, List<Text>> = Map(),  // what the committee was last told of each notice
}

// ## Playing

// Sends the text, notes any news, and returns the words of each line that arrived.
fn Model.talk(edit self, name: Str, text: Str) -> ignorable List<List<Text>> {
  received = write_bytes(name, text, 5ms).bytes().utf8_lossy()
  lines = received.lines().map(line => line.words().map(word => copy word))
  for words in lines {
    expect words[0] != "ERR" and words[0] != "BYE"
    match words[0] {
      "DOORS" => @walkers[name].doors = []
      "DOOR" => @walkers[name].doors.push(words)
      "UNCOVERED" => @uncovered[words[1]] = copy words[3..]
      else => {}
    }
  }

  lines
}

fn Model.step(edit self, edit rng: random.Rng) {
  volunteer = ["ana", "ben", "garcia"][rng.below(3)]
  phone = ["santos", "reyes", "cruz", "peña"][rng.below(4)]
  match rng.below(12) {
    0 => @publish(["poblacion", "riverside", "poblacion,riverside"][rng.below(3)])
    1 => if @live.size > 1 { @end(@live.keys()[rng.below(@live.size)]) }
    2 | 3 => @toggle_path(@town.ways[rng.below(@town.ways.size)].name)
    4 => @toggle_phone(phone)
    5 => if @phones.has(phone) { @confirm_all(phone) }
    6 => if @walkers.swap_remove(volunteer) is not none { close(volunteer) }
    7..=9 => @offer(volunteer, rng.below(5), @town.places[rng.below(@town.places.size)])
    else => if @walkers.get(volunteer)?.doors.last() is some(door) { @visit(volunteer, copy door) }
  }
}

fn Model.publish(edit self, neighborhoods: Str) {
  @published += 1
  @live[@published] = neighborhoods
  @talk("kapitan", "PUBLISH {neighborhoods} Bulletin {@published}\n")
}

fn Model.end(edit self, id: Int) {
  @live.swap_remove(id)
  @talk("kapitan", "END {id}\n")
}

fn Model.toggle_path(edit self, name: Str) {
  if @closed.add(name) {
    @talk("kapitan", "CLOSE {name}\n")
  } else {
    @closed.swap_remove(name)
    @talk("kapitan", "OPEN {name}\n")
  }
}

fn Model.toggle_phone(edit self, name: Str) {
  if @phones.swap_remove(name) is not none { return close(name) }
  @phones[name] = @published
  @talk(name, "HELLO {token_of(name)}\n")
}

fn Model.confirm_all(edit self, name: Str) {
  for id, neighborhoods in copy @live {
    if neighborhoods.contains(@town.home(name).neighborhood) {
      @talk(name, "GOT {id}\n")
      if not @reached.has((id, name)) { @reached[(id, name)] = "sent {name} confirmed" }
    }
  }
}

fn Model.offer(edit self, name: Str, room: Int, place: Str) {
  is_new = not @walkers.has(name)
  edit walker = @walkers.get_or_insert(name, Walker {})
  walker.place = place
  walker.room = room
  if is_new { @talk(name, "HELLO {token_of(name)}\n") }
  @talk(name, "OFFER {room} {place}\n")
}

fn Model.visit(edit self, name: Str, door: [Text]) {
  @walkers[name].place = @town.home(door[1]).place
  @walkers[name].room -= 1
  for id in door[2].split(',') { @reached[(number(id), door[1])] = "visited {door[1]} {name}" }
  @talk(name, "VISITED {door[1]} {door[2]}\n")
}

fn number(word: Str) -> Int { word.to_int() else panic("not a number") }

// ## Checking

fn Model.check(edit self) {
  @talk("kapitan", "")
  for name in @walkers.keys() { @talk(name, "") }
  for _, walker in @walkers {
    expect walker.doors.size <= walker.room
    expect Set.of(walker.doors.map(door => door[1])).size == walker.doors.size
    expect walker.doors.map(door => number(door[4])).is_sorted()
    for door in walker.doors { @check_door(walker, door) }
  }

  for id, neighborhoods in copy @live {
    addressed = @town.homes.filter(home => neighborhoods.contains(home.neighborhood))
    expected = addressed.map(home => @listing(id, home))
    expect @talk("kapitan", "STATUS {id}\n").map(words => words.join(" "))
      == ["OK {addressed.size}"] + expected
    expect @uncovered["{id}"].map(name => "uncovered {name}")
      == expected.filter(line => line.starts_with("uncovered"))
  }
}

fn Model.listing(self, id: Int, home: Home) -> Text {
  if @reached.get((id, home.name)) is some(line) { return line }
  if not @lacks(id, home) { return "sent {home.name} unconfirmed" }
  holders = @walkers.keys().filter(name => @walkers[name].doors.any(door => door[1] == home.name))
  expect holders.size <= 1
  if holders.first() is some(name) { return "assigned {home.name} {name}" }
  expect @nearest_with_room(home) is none

  // The shortest walks are handed out first, so nobody passed this door over for a far longer one.
  for _, walker in @walkers {
    meters = @town.distance(walker.place, home.place, @closed) else continue
    expect walker.doors.all(door => number(door[4]) <= meters + 100)
  }

  "uncovered {home.name}"
}

fn Model.lacks(self, id: Int, home: Home) -> Bool {
  was_listening = @phones.get(home.name) is some(earlier) and earlier < id
  @live[id].contains(home.neighborhood) and not @reached.has((id, home.name)) and not was_listening
}

fn Model.check_door(self, walker: Walker, door: [Text]) {
  home = @town.home(door[1])
  expect door[2].split(',').map(id => number(id))
    == @live.keys().sorted().filter(id => @lacks(id, home))

  var at = walker.place, meters = 0
  for name in door[5..] {
    way = @town.ways.first_where(each => each.name == name) else panic("no such path")
    expect not @closed.has(name) and (at == way.from or at == way.to)
    at = if at == way.from { way.to } else { way.from }
    meters += way.meters
  }

  expect at == home.place and door[3] == home.place and number(door[4]) == meters
  expect @town.distance(walker.place, home.place, @closed) == meters
  if @nearest_with_room(home) is some(nearest) { expect meters <= nearest + 100 }
}

fn Model.nearest_with_room(self, home: Home) -> Int? {
  @walkers.values()
    .filter(walker => walker.doors.size < walker.room)
    .filter_map(walker => @town.distance(walker.place, home.place, @closed))
    .min()
}

// ## Days

// A day is short enough that nobody is dropped for being silent.
fn play_day(town: Town, map: [u8], edit rng: random.Rng) {
  with_server_on(map, () => {
    var model = Model { town }
    model.talk("kapitan", "HELLO {token_of("kapitan")}\n")
    model.publish("poblacion,riverside")
    for _ in 0..40 {
      model.step(edit rng)
      model.check()
    }
  })
}

test "whatever people do, what they're told agrees with the model" with scenarios {
  set_time_limit(120s)
  var rng = random.new(each(0..25))
  play_day(towns.demo, demo_map, edit rng)
}

test "it agrees with the model on any map" with scenarios {
  set_time_limit(120s)
  var rng = random.new(each(100..140))
  town = towns.random_town(edit rng)
  play_day(town, town.map_text(), edit rng)
}
