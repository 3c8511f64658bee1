// Plays random days against the real main. After each step it compares all that the clients have
// been told with a model, which is written from the spec and uses none of the code.
import random
import server/scenarios { close, DiskFault, power_loss, set_disk_fault, start, wait, write_bytes }
import ./scenes { demo_map, token_of, with_server_on }
import ./towns { Home, Town }

// This is long enough for a save, and so short that a whole day of waits drops nobody as silent.
const reply_time = 20ms

// This outlasts the two checks that are made during a slow save.
const slow_save_time = 4s

// The store takes a moment to give up on a bad disk, and to notice that it works again.
const recovery_time = 200ms

// The model counts time in lulls, since a whole day's other steps take under a minute. A rest
// outlasts one lull and all of those, and is over by the end of the second.
const lull = 92s
const rest_seconds = 180
const lulls_in_rest = 2

// What one connection has been told.
data View {
  connection: Text,
  notices: Map<Int, Text> = Map(),  // each one's neighborhoods and words
  closed: Set<Text> = Set(),
}

// `place` is empty without an offer. `doors` has the words of each DOOR line in the latest list.
data Walker {
  place: Text = "",
  room: Int = 0,
  is_lost: Bool = false,
  doors: List<List<Text>> = [],
  going_to: Text? = none,
}

fn Walker.has_door(self, household: Str) -> Bool { @doors.any(door => door[1] == household) }

data Report { household: Text, notices: List<Int>, is_miss: Bool = false }

// One notice that a volunteer reported missing at a household, and how many lulls came before.
data Call { volunteer: Text, household: Text, notice: Int, lulls: Int }

data Model {
  town: Town,
  published: Int = 0,
  live: Map<Int, Text> = Map(),  // each notice's neighborhoods
  closed: Set<Text> = Set(),
  saved_closed: Set<Text> = Set(),          // the paths that would be closed after a restart
  reached: Map<(Int, Text), Text> = Map(),  // the listing of a household that has a notice for good
  knocks: List<(Text, Report)> = [],        // every report that's been saved, and who made it
  calls: List<Call> = [],                   // all that have been saved
  misses: List<Call> = [],                  // those that counted, and haven't been wiped
  lulls: Int = 0,
  sign_ins: Int = 0,
  views: Map<Text, View> = Map(),
  phones: Map<Text, Int> = Map(),  // how many notices came before each connected
  walkers: Map<Text, Walker> = Map(),
  uncovered: Map<Text, List<Text>> = Map(),  // what the committee was last told of each notice
  unanswered: Map<Text, List<Text>> = Map(),
  old_reports: List<Report> = [],  // of every door that has been on a list
}

// ## Talking

// Sends the text, notes any news, and returns the other lines that arrived.
fn Model.talk(edit self, name: Str, text: Str) -> List<Text> {
  edit view = @views[name]
  received = write_bytes(view.connection, text, reply_time).bytes().utf8_lossy()
  var replies = List<Text>()
  for line in received.lines() {
    words = line.words().map(word => copy word)
    match words[0] {
      "NOTICE" => {
        expect not view.notices.has(number(words[1]))
        view.notices[number(words[1])] = words[2..].join(" ")
      }
      "ENDED" => expect view.notices.swap_remove(number(words[1])) is not none
      "CLOSED" => expect view.closed.add(words[1])
      "OPENED" => expect view.closed.swap_remove(words[1]) and not @closed.has(words[1])
      "DOORS" => @walkers[name].doors = []
      "DOOR" => {
        expect not words[5..].any(path => @closed.has(path))
        @old_reports.push_unique(report_of(words))
        @walkers[name].doors.push(words)
      }
      "UNCOVERED" => {
        expect number(words[2]) == words.size - 3
        @uncovered[words[1]] = copy words[3..]
      }
      "UNANSWERED" => {
        expect number(words[2]) == words.size - 3
        expect (@unanswered.get(words[1]) else []) != words[3..]
        @unanswered[words[1]] = copy words[3..]
      }
      else => replies.push(line)
    }
  }

  replies
}

fn Model.ask(edit self, name: Str, request: Str, reply: Str = "OK") {
  expect @talk(name, "{request}\n") == [reply]
}

// If they're connected already, this replaces that connection.
fn Model.sign_in(edit self, name: Str, role: Str) {
  older = @views.get(name)?.connection
  @sign_ins += 1
  @views[name] = View { connection: "{name} {@sign_ins}" }
  match role {
    "household" => @phones[name] = @published
    "volunteer" => @walkers[name] = Walker {}
    else => {
      @uncovered.clear()
      @unanswered.clear()
    }
  }

  @ask(name, "HELLO {token_of(name)}", "OK {role} {name}")
  if older is some(connection) {
    expect write_bytes(connection, "", reply_time).bytes() == "BYE replaced\n"
    close(connection)
  }
}

fn Model.hang_up(edit self, name: Str) {
  if @views.swap_remove(name) is some(view) { close(view.connection) }
  @phones.swap_remove(name)
  @walkers.swap_remove(name)
}

// ## Playing

fn Model.step(edit self, edit rng: random.Rng) {
  volunteer = ["ana", "ben", "garcia"][rng.below(3)]
  phone = ["santos", "reyes", "cruz", "peña"][rng.below(4)]
  path = @town.ways[rng.below(@town.ways.size)].name
  match rng.below(45) {
    0 | 1 => @publish(["poblacion", "riverside", "poblacion,riverside"][rng.below(3)])
    2 | 3 => if @live.size > 1 { @end(@live.keys()[rng.below(@live.size)]) }
    4..=7 => @toggle_path(path)
    8 | 9 => @sign_in(phone, "household")
    10 | 11 => if @phones.has(phone) { @confirm_some(phone, edit rng) }
    12 => @hang_up(phone)
    13 | 14 => @hang_up(volunteer)
    15..=20 => @offer(volunteer, edit rng)
    21..=24 => if @walkers.get(volunteer)?.doors.last() is some(door) {
      @report(volunteer, report_of(door))
    }

    // This one may be late, repeated or someone else's.
    25 | 26 => if rng.choice(@old_reports) is some(report) { @report(volunteer, copy report) }

    // This one may be off every list, or name a notice twice, or one that has ended or is wrong.
    27 => @report(volunteer, Report {
      household: @town.homes[rng.below(@town.homes.size)].name,
      notices: List.filled_by(1 + rng.below(2), _ => 1 + rng.below(@published)),
    })
    28 => @sign_in(volunteer, "volunteer")
    29 => @sign_in("kapitan", "committee")
    30 => @pass_time(silent: volunteer)
    31..=33 => if @walkers.get(volunteer)?.doors.last() is some(door) {
      @report_and_drop_out(volunteer, report_of(door), edit rng)
    }
    34 => if @phones.has(phone) { @confirm_and_drop_out(phone) }
    35..=37 => @set_path_in_vain(path, edit rng)
    38 => @set_path_at_once(path, edit rng)
    39..=41 => @report_again(volunteer, edit rng)
    42 | 43 => @publish_again(@live.keys()[rng.below(@live.size)])
    else => @cut_power()
  }
}

// These are mixed with the other steps on a day when many are away from home.
fn Model.step_with_misses(edit self, edit rng: random.Rng) {
  volunteer = ["ana", "ben", "garcia"][rng.below(3)]
  household = @town.homes[rng.below(@town.homes.size)].name
  door = rng.choice(@walkers.get(volunteer)?.doors else []).map(words => report_of(words))
  match rng.below(20) {
    0..=3 => @offer(volunteer, edit rng)
    4..=8 => if door is some(report) { @report(volunteer, Report { ..report, is_miss: true }) }
    9 => if door is some(report) {
      @report_and_drop_out(volunteer, Report { ..report, is_miss: true }, edit rng)
    }

    // This one may be resent, during its rest or after, or someone else's.
    10..=12 => if @calls.get(@calls.size - 1 - rng.below(4)) is some(call) {
      sender: Text = if rng.below(3) == 0 { volunteer } else { copy call.volunteer }
      @report(sender, Report { household: call.household, notices: [call.notice], is_miss: true })
    }
    13 | 14 => @report(volunteer, Report {
      household,
      notices: List.filled_by(1 + rng.below(2), _ => 1 + rng.below(@published)),
      is_miss: true,
    })
    15 => {
      @misses.retain(miss => miss.household != household)
      @ask("kapitan", "RETRY {household}")
    }
    16..=18 => @pass_time(silent: "")
    else => @cut_power(is_for_a_lull: true)
  }
}

// These are mixed in on a day when volunteers say where they're going.
fn Model.step_with_going(edit self, edit rng: random.Rng) {
  volunteer = ["ana", "ben", "garcia"][rng.below(3)]
  doors = (@walkers.get(volunteer)?.doors else []).map(door => copy door[1])
  tried = doors.filter(name => not @is_untried(@town.home(name)))
  match rng.below(10) {
    0..=3 => @offer(volunteer, edit rng)
    4..=6 => if rng.choice(doors) is some(name) { @go_to(volunteer, name) }
    7 | 8 => if rng.choice(tried) is some(name) { @go_to(volunteer, name) }
    else => @go_to(volunteer, @town.homes[rng.below(@town.homes.size)].name)
  }
}

// Begins the day with some doors that are tried, and due again.
fn Model.miss_some(edit self, edit rng: random.Rng) {
  for home in copy @town.homes {
    if rng.below(2) == 0 {
      @report("ana", Report { household: home.name, notices: [1], is_miss: true })
    }
  }

  for _ in 0..lulls_in_rest { @pass_time(silent: "") }
  @check()
}

fn Model.publish(edit self, neighborhoods: Str) {
  @published += 1
  @live[@published] = neighborhoods
  @ask("kapitan", "PUBLISH {neighborhoods} Bulletin {@published}", "OK {@published}")
}

// Either way, nothing changes.
fn Model.publish_again(edit self, id: Int) {
  is_last_word = @live[id].split(',').all(neighborhood => {
    @live.all((other, names) => other <= id or not names.contains(neighborhood))
  })

  reply = if is_last_word { "OK {id}" } else { "ERR overtaken" }
  @ask("kapitan", "PUBLISH {@live[id]} Bulletin {id}", reply)
}

fn Model.end(edit self, id: Int) {
  @live.swap_remove(id)
  @ask("kapitan", "END {id}")
}

fn Model.toggle_path(edit self, name: Str) {
  verb = if @closed.has(name) { "OPEN" } else { "CLOSE" }
  @save_path(verb, name)
  @ask("kapitan", "{verb} {name}")
}

fn Model.save_path(edit self, verb: Str, name: Str) {
  if verb == "CLOSE" {
    @closed.add(name)
    @saved_closed.add(name)
  } else {
    @closed.swap_remove(name)
    @saved_closed.swap_remove(name)
  }
}

fn random_verb(edit rng: random.Rng) -> Text {
  if rng.below(3) == 0 { "OPEN" } else { "CLOSE" }
}

// The disk fails, which stops an OPEN but not a CLOSE. The sender may then try again.
fn Model.set_path_in_vain(edit self, name: Str, edit rng: random.Rng) {
  verb = random_verb(edit rng)
  if verb == "CLOSE" { @closed.add(name) }
  set_disk_fault([DiskFault.full, DiskFault.error][rng.below(2)])
  early = @talk("kapitan", "{verb} {name}\n")
  wait(recovery_time)
  expect early + @talk("kapitan", "") == ["ERR down"]
  @check()

  set_disk_fault(:ok)
  wait(recovery_time)
  if rng.below(4) == 0 {
    @save_path(verb, name)
    @ask("kapitan", "{verb} {name}")
  }
}

// Several requests about one path begin while the first is being saved, each on a connection that
// replaces the one before. Any CLOSE counts at once, and in the end the last request stands.
fn Model.set_path_at_once(edit self, name: Str, edit rng: random.Rng) {
  verbs = List.filled_by(1 + rng.below(4), _ => random_verb(edit rng))
  set_disk_fault(:slow(slow_save_time))
  for at, verb in verbs {
    _ = write_bytes("kagawad {at}", "HELLO {token_of("kagawad")}\n{verb} {name}\n", reply_time)
    if verb == "CLOSE" { @closed.add(name) }
  }

  set_disk_fault(:slow(reply_time), optional: true)
  @check()

  wait(slow_save_time)
  set_disk_fault(:ok)
  for at, verb in verbs {
    expect write_bytes("kagawad {at}", "", reply_time).bytes().starts_with("OK\n")
    close("kagawad {at}")
    @save_path(verb, name)
  }
}

fn Model.confirm_some(edit self, name: Str, edit rng: random.Rng) {
  for id in @notices_for(@town.home(name)) {
    if rng.below(4) == 0 { continue }
    @ask(name, "GOT {id}")
    if not @reached.has((id, name)) { @reached[(id, name)] = "sent {name} confirmed" }
  }
}

fn Model.offer(edit self, name: Str, edit rng: random.Rng) {
  room = rng.below(5)
  place = @town.places[rng.below(@town.places.size)]
  if not @walkers.has(name) { @sign_in(name, "volunteer") }
  @walkers[name] = Walker { ..@walkers[name], place, room, is_lost: false }
  @ask(name, "OFFER {room} {place}")
}

fn Model.go_to(edit self, name: Str, household: Str) {
  if not @walkers.has(name) { @sign_in(name, "volunteer") }
  if not @walkers[name].has_door(household) {
    return @ask(name, "GOING {household}", "ERR not_yours")
  }

  @walkers[name].going_to = household
  @ask(name, "GOING {household}")
}

fn Model.report(edit self, name: Str, report: Report) {
  if not @walkers.has(name) { @sign_in(name, "volunteer") }
  home = @town.home(report.household)
  request = report.request()
  live = report.notices.filter(id => @live.has(id))
  if not live.all(id => @notices_for(home).has(id)) {
    return @ask(name, request, "ERR not_addressed")
  }

  is_new_knock = @save_report(name, report)
  walker = @walkers[name]
  if walker.place != "" {
    if @town.distance(walker.place, home.place, @closed) is none {
      @walkers[name] = Walker { ..walker, place: "", room: 0, is_lost: true }
    } else if is_new_knock {
      @walkers[name] = Walker { ..walker, place: home.place, room: max(walker.room - 1, 0) }
    }
  }

  @ask(name, request, if @walkers[name].is_lost { "OK offer_again" } else { "OK" })
}

// Names one more notice, anywhere in a report that this volunteer has made before.
fn Model.report_again(edit self, name: Str, edit rng: random.Rng) {
  earlier = @knocks.filter(((who, _)) => who == name)
  var report = copy (rng.choice(earlier) else return).1
  report.notices.insert(rng.below(report.notices.size + 1), 1 + rng.below(@published))
  @report(name, report)
}

// Returns false for a repeat, which changes no listing, and names no later notice than this
// volunteer has taken to that door before. What anyone else has done there makes no difference.
fn Model.save_report(edit self, name: Str, report: Report) -> Bool {
  if report.is_miss { return @save_miss(name, report) }
  taken_before = @knocks
    .filter(((who, earlier)) => who == name and earlier.household == report.household)
    .flat_map(((_, earlier)) => copy earlier.notices)
  @knocks.push((name, report))

  news = report.notices.filter(id => @live.has(id) and not @reached.has((id, report.household)))
  for id in news {
    @reached[(id, report.household)] = "visited {report.household} {name}"
  }

  not news.is_empty() or report.notices.any(id => taken_before.all(earlier => earlier < id))
}

// Returns false for a repeat, which counts no miss, and names only what this volunteer reported
// missing there less than a rest ago.
fn Model.save_miss(edit self, name: Str, report: Report) -> Bool {
  household = report.household
  was_all_reported = report.notices.all(id => @calls.any(call => {
    call.volunteer == name
      and call.household == household
      and call.notice == id
      and @is_recent(call)
  }))

  misses_before = @misses.size
  for id in report.notices {
    call = Call { volunteer: name, household, notice: id, lulls: @lulls }
    is_resting = @misses_at(id, household).any(miss => @is_recent(miss))
    if @live.has(id) and not @reached.has((id, household)) and not is_resting { @misses.push(call) }
    @calls.push(call)
  }

  @misses.size > misses_before or not was_all_reported
}

fn Model.is_recent(self, call: Call) -> Bool { @lulls - call.lulls < lulls_in_rest }

fn Model.misses_at(self, id: Int, household: Str) -> List<Call> {
  @misses.filter(miss => miss.notice == id and miss.household == household)
}

// Begins a request that's slow to save. Whoever hangs up meanwhile has left at once.
fn Model.ask_and_drop_out(edit self, name: Str, request: Str) {
  set_disk_fault(:slow(slow_save_time))
  expect @talk(name, "{request}\n") == []
  set_disk_fault(:ok)
  @hang_up(name)
  @check()
}

fn Model.confirm_and_drop_out(edit self, name: Str) {
  id = @notices_for(@town.home(name)).last_where(each => not @reached.has((each, name))) else return
  @ask_and_drop_out(name, "GOT {id}")
  wait(slow_save_time)
  @reached[(id, name)] = "sent {name} confirmed"
}

// The report counts for the household once it's saved, and for no offer that was made after it.
fn Model.report_and_drop_out(edit self, name: Str, report: Report, edit rng: random.Rng) {
  @ask_and_drop_out(name, report.request())
  @sign_in(name, "volunteer")
  for _ in 0..rng.below(3) { @offer(name, edit rng) }
  @check()

  wait(slow_save_time)
  _ = @save_report(name, report)
}

// This is the only step that takes long enough for anyone to be dropped.
fn Model.pass_time(edit self, silent: Str) {
  for _ in 0..2 {
    for name in @walkers.keys().filter(each => each != silent) { @ask(name, "PING") }
    wait(lull / 2)
  }

  @lulls += 1
  is_behind = Set.of(@phones.keys().filter(name => {
    @notices_for(@town.home(name)).any(id => not @reached.has((id, name)))
  }))

  for name in @views.keys().filter(each => each == silent or is_behind.has(each)) {
    expect @talk(name, "") == ["BYE silent"]
    @hang_up(name)
  }

  for name in @walkers.keys() { @ask(name, "PING") }
}

fn Model.cut_power(edit self, is_for_a_lull: Bool = false) {
  power_loss()
  for name in @views.keys() { @hang_up(name) }
  @closed = @saved_closed
  if is_for_a_lull {
    wait(lull)
    @lulls += 1
  }

  start([])
  @sign_in("kapitan", "committee")
}

fn Model.notices_for(self, home: Home) -> List<Int> {
  @live.keys().sorted().filter(id => @live[id].contains(home.neighborhood))
}

fn report_of(door: [Text]) -> Report {
  Report { household: door[1], notices: door[2].split(',').map(id => number(id)) }
}

fn Report.request(self) -> Text {
  verb = if @is_miss { "MISSED" } else { "VISITED" }
  "{verb} {@household} {@notices.map(id => "{id}").join(",")}"
}

fn number(word: Str) -> Int { word.to_int() else panic("not a number") }

// ## Checking

fn Model.check(edit self) {
  for name in @views.keys() {
    expect @talk(name, "") == []
    @check_view(name)
  }

  for name, walker in copy @walkers {
    if walker.going_to is some(household) and not walker.has_door(household) {
      expect @cannot_keep(walker, @town.home(household))
      @walkers[name].going_to = none
    }
  }

  for _, walker in @walkers {
    expect walker.doors.size <= walker.room
    expect Set.of(walker.doors.map(door => door[1])).size == walker.doors.size
    expect walker.doors.map(door => number(door[4])).is_sorted()
    for door in walker.doors { @check_door(walker, door) }
  }

  for id, neighborhoods in copy @live {
    addressed = @town.homes.filter(home => neighborhoods.contains(home.neighborhood))
    expected = addressed.map(home => @listing(id, home))
    expect @talk("kapitan", "STATUS {id}\n") == ["OK {addressed.size}"] + expected
    expect @uncovered["{id}"] == names_in(expected.filter(line => line.starts_with("uncovered")))
    expect (@unanswered.get("{id}") else [])
      == names_in(expected.filter(line => line.contains(" missed ")))
  }
}

// Nothing but these takes away the door that someone is going to.
fn Model.cannot_keep(self, walker: Walker, home: Home) -> Bool {
  if walker.room == 0 or not @is_due(home) or not @can_reach(walker, home.place) { return true }
  if @is_untried(home) { return false }

  // The untried doors need all the room that isn't taken by the tried ones that others have kept.
  untried = @town.homes.count(other => @is_untried(other) and @can_reach(walker, other.place))
  nearby = @walkers.values().filter(other => @can_reach(walker, other.place))
  kept = nearby.count(other => {
    other.going_to is some(name) and other.has_door(name) and not @is_untried(@town.home(name))
  })

  untried >= nearby.sum(other => other.room) - kept
}

fn Model.can_reach(self, walker: Walker, place: Str) -> Bool {
  @town.distance(walker.place, place, @closed) is not none
}

fn names_in(listings: [Text]) -> List<Text> { listings.map(line => copy line.words().list()[1]) }

// A household is told only of its own notices. The others are told of all, and of the paths.
fn Model.check_view(self, name: Str) {
  is_phone = @phones.has(name)
  ids = if is_phone { @notices_for(@town.home(name)) } else { @live.keys() }
  expect @views[name].notices == Map.of(ids, id => (id, "{@live[id]} Bulletin {id}"))
  expect @views[name].closed == if is_phone { Set() } else { @closed }
}

fn Model.listing(self, id: Int, home: Home) -> Text {
  if @reached.get((id, home.name)) is some(line) { return line }
  if not @lacks(id, home) { return "sent {home.name} unconfirmed" }
  holders = @walkers.keys().filter(name => @walkers[name].has_door(home.name))
  expect holders.size <= 1
  count = @misses_at(id, home.name).size
  missed = if count == 0 { "" } else { " missed {count}" }
  if holders.first() is some(name) { return "assigned {home.name} {name}{missed}" }
  if @is_due(home) { @check_passed_over(home) }
  "uncovered {home.name}{missed}"
}

// Untried doors are handed out first, and of each kind the shortest walks. So nobody passed an
// untried door over for a tried one, or any door for a far longer walk of the same kind, unless
// that is the door that they're going to.
fn Model.check_passed_over(self, home: Home) {
  expect @nearest_with_room(home) is none
  for _, walker in @walkers {
    meters = @town.distance(walker.place, home.place, @closed) else continue
    for door in walker.doors {
      if @is_untried(@town.home(door[1])) == @is_untried(home) {
        expect number(door[4]) <= meters + 100 or walker.going_to == door[1]
      } else {
        expect not @is_untried(home)
      }
    }
  }
}

fn Model.is_due(self, home: Home) -> Bool {
  @live.keys().any(id => {
    misses = @misses_at(id, home.name)
    @lacks(id, home) and misses.size < 2 and not misses.any(miss => @is_recent(miss))
  })
}

fn Model.is_untried(self, home: Home) -> Bool {
  @live.keys().any(id => @lacks(id, home) and @misses_at(id, home.name).is_empty())
}

fn Model.lacks(self, id: Int, home: Home) -> Bool {
  was_listening = @phones.get(home.name) is some(earlier) and earlier < id
  @live[id].contains(home.neighborhood) and not @reached.has((id, home.name)) and not was_listening
}

fn Model.check_door(self, walker: Walker, door: [Text]) {
  home = @town.home(door[1])
  expect report_of(door).notices == @live.keys().sorted().filter(id => @lacks(id, home))
  expect @is_due(home)

  var at = walker.place, meters = 0
  for name in door[5..] {
    way = @town.ways.first_where(each => each.name == name) else panic("no such path")
    expect not @closed.has(name) and (at == way.from or at == way.to)
    at = if at == way.from { way.to } else { way.from }
    meters += way.meters
  }

  expect at == home.place and door[3] == home.place and number(door[4]) == meters
  expect @town.distance(walker.place, home.place, @closed) == meters
  if @nearest_with_room(home) is some(nearest) {
    expect meters <= nearest + 100 or walker.going_to == home.name
  }
}

fn Model.nearest_with_room(self, home: Home) -> Int? {
  @walkers.values()
    .filter(walker => walker.doors.size < walker.room)
    .filter_map(walker => @town.distance(walker.place, home.place, @closed))
    .min()
}

// ## Days

fn play_day(
  town: Town,
  map: [u8],
  edit rng: random.Rng,
  has_misses: Bool = false,
  has_going: Bool = false,
) {
  with_server_on(map, more_flags: "--rest {rest_seconds}", () => {
    var model = Model { town }
    model.sign_in("kapitan", "committee")
    model.publish("poblacion,riverside")
    if has_going { model.miss_some(edit rng) }
    for _ in 0..60 {
      if has_going and rng.below(3) > 0 {
        model.step_with_going(edit rng)
      } else if has_misses and rng.below(3) > 0 {
        model.step_with_misses(edit rng)
      } else {
        model.step(edit rng)
      }

      model.check()
    }
  })
}

test "whatever people do, what they're told agrees with the model" with scenarios {
  set_time_limit(120s)
  var rng = random.new(each(0..25))
  play_day(towns.demo, demo_map, edit rng)
}

test "it agrees with the model on any map" with scenarios {
  set_time_limit(120s)
  var rng = random.new(each(100..200))
  town = towns.random_town(edit rng)
  play_day(town, town.map_text(), edit rng)
}

test "it agrees with the model when doors are missed" with scenarios {
  set_time_limit(120s)
  var rng = random.new(each(200..260))
  town = towns.random_town(edit rng)
  play_day(town, town.map_text(), edit rng, has_misses: true)
}

test "it agrees with the model when volunteers say where they're going" with scenarios {
  set_time_limit(120s)
  var rng = random.new(each(300..380))
  town = towns.random_town(edit rng)
  play_day(town, town.map_text(), edit rng, has_misses: true, has_going: true)
}
