// A board takes time to make, and things change meanwhile. In a scene it takes none, so these tests
// stand in for the background task, and choose when each board is begun and when it's released.
import system { FakeDisk, FakeEnv }
import server/saved_state
import ./closures { Closed }
import ./commands
import ./follower { Follower }
import ./people { committee_member, Person, volunteer_named }
import ./presence { Seat }
import ./protocol
import ./stopwatch { Stopwatch }
import ./village as maps
import ./words { Name }

const demo_map: [u8] = embed "../demo/village.txt"

fn demo_village() -> Frozen<Village> { Frozen.of(maps.parse(demo_map.utf8_lossy())) }

with Fs, Disk, FileInfo, FileControl = FakeDisk.new(), Env = FakeEnv.new()
with saved_state.Store = database.open_in("data", saved_state.Options {})
with Stopwatch = stopwatch.start(none, 20s)
with Online = presence.new(), Closed = closures.new(), Latest = new(demo_village())

// This begins a session as signing in does.
fn join(person: Person) -> Seat { presence.join(person, database.state().next_notice) }

fn join_as_volunteer(name: Name) -> Seat { join(volunteer_named(name)) }

// Runs `scene` once notice 1 has gone to the riverside, and passes it the committee's seat.
fn with_notice(scene: fn(Seat)) {
  database.upkeep().run(() => {
    kapitan = join(committee_member())
    ask(kapitan, "PUBLISH riverside Go")
    scene(kapitan)
  })
}

fn ask(seat: Seat, line: Str) {
  expect commands.run(demo_village(), seat, protocol.parse(line)).starts_with("OK")
}

fn Follower.ask(edit self, seat: Seat, line: Str) {
  expect @run(demo_village(), seat, protocol.parse(line)).starts_with("OK")
}

fn ask_on_bad_disk(seat: Seat, line: Str) {
  Disk.failing_syncs = 1
  expect commands.run(demo_village(), seat, protocol.parse(line)) fails :down
  _ = tasks.sleep(2s)  // The store takes a moment to recover.
}

fn begin_board() -> Edition { make_edition() else panic("nothing cancels a test") }

fn Follower.hear(edit self, seat: Seat) -> List<Text> {
  @take_news(demo_village(), seat).lines().map(line => copy line)
}

test "a list that was planned before a bridge closed goes around it, until the next is ready" {
  with_notice(kapitan => {
    ana = join_as_volunteer("ana")
    var follower = Follower(ana.person)
    ask(ana, "OFFER 1 plaza")
    over_the_bridge = begin_board()
    expect over_the_bridge.board.errands("ana")[0].route.meters == 120

    ask(kapitan, "CLOSE bamboo-bridge")
    release(over_the_bridge)
    expect follower.hear(ana) == [
      "NOTICE 1 riverside Go",
      "CLOSED bamboo-bridge",
      "DOORS 1",
      "DOOR cruz 1 landing 700 chapel-road steel-bridge river-walk",
    ]

    release(begin_board())
    expect follower.hear(ana).last() == "DOOR peña 1 fishpond 450 chapel-road steel-bridge"
  })
}

test "a list that goes around a new closure has the nearest door first, and none that's cut off" {
  with_notice(kapitan => {
    ana = join_as_volunteer("ana")
    var follower = Follower(ana.person)
    ask(ana, "OFFER 3 plaza")
    first = begin_board()
    ask(kapitan, "CLOSE bamboo-bridge")
    release(first)
    expect follower.hear(ana).last_items(3) == [
      "DOOR peña 1 fishpond 450 chapel-road steel-bridge",
      "DOOR cruz 1 landing 700 chapel-road steel-bridge river-walk",
      "DOOR bautista 1 landing 700 chapel-road steel-bridge river-walk",
    ]

    second = begin_board()
    ask_on_bad_disk(kapitan, "CLOSE river-walk")
    release(second)
    expect follower.hear(ana)
      == ["CLOSED river-walk", "DOORS 1", "DOOR peña 1 fishpond 450 chapel-road steel-bridge"]
  })
}

test "a volunteer is told of a detour though another path closes while it's being planned" {
  with_notice(kapitan => {
    ana = join_as_volunteer("ana")
    var follower = Follower(ana.person)
    ask(ana, "OFFER 1 plaza")
    ask(kapitan, "CLOSE bamboo-bridge")
    detour = begin_board()
    ask(kapitan, "CLOSE school-road")
    release(detour)
    expect follower.hear(ana) == [
      "NOTICE 1 riverside Go",
      "CLOSED bamboo-bridge",
      "CLOSED school-road",
      "DOORS 1",
      "DOOR peña 1 fishpond 450 chapel-road steel-bridge",
    ]
  })
}

test "a new connection isn't sent the list of the one that it replaced" {
  with_notice(_ => {
    older = join_as_volunteer("ana")
    ask(older, "OFFER 1 plaza")
    release(begin_board())

    newer = join_as_volunteer("ana")
    var follower = Follower(newer.person)
    expect follower.hear(newer) == []
    release(begin_board())
    expect follower.hear(newer) == ["NOTICE 1 riverside Go", "DOORS 0"]
  })
}

test "whoever ends a notice isn't then told that it's live" {
  with_notice(kapitan => {
    var follower = Follower(kapitan.person)
    release(begin_board())
    follower.ask(kapitan, "END 1")
    expect follower.hear(kapitan) == []
  })
}

// Runs a request, and releases a new board only a second later.
fn reply_before_board(seat: Seat, line: Str) -> Text {
  (reply, _) = tasks.all(
    () => commands.run(demo_village(), seat, protocol.parse(line)),
    () => {
      _ = tasks.sleep(1s)
      release(begin_board())
    },
  )
  reply
}

test "a listing or a report waits for a board that has every change so far" {
  with_notice(kapitan => {
    ana = join_as_volunteer("ana")
    release(begin_board())
    ask(ana, "OFFER 1 plaza")
    expect reply_before_board(ana, "VISITED ramos 1") == "OK offer_again"
    expect reply_before_board(kapitan, "STATUS 1").contains("visited ramos ana")

    ask(ana, "OFFER 1 plaza")
    expect reply_before_board(kapitan, "STATUS 1").contains("assigned cruz ana")
    _ = take ana
    expect reply_before_board(kapitan, "STATUS 1").contains("uncovered cruz")
  })
}

test "a listing or a report waits for an earlier change to a path, but not for a later one" {
  (is_report, expected) = each((false, "uncovered cruz"), (true, "OK offer_again"))
  with_notice(kapitan => {
    ana = ana_at_the_school()
    ask_on_bad_disk(kapitan, "CLOSE school-road")
    (reply, _) = tasks.all(
      () => tasks.limit_waits(5s, () => if is_report {
        commands.run(demo_village(), ana, protocol.parse("VISITED cruz 1"))
      } else {
        commands.run(demo_village(), kapitan, protocol.parse("STATUS 1"))
      }),
      () => {
        _ = tasks.sleep(1s)
        next = begin_board()
        ask(kapitan, "CLOSE river-walk")
        release(next)
      },
    )

    expect reply.contains(expected)
  })
}

test "a PING or a STATUS doesn't hold back the news in a busy hour" {
  with_notice(kapitan => {
    ana = join_as_volunteer("ana")
    var volunteer = Follower(ana.person), committee = Follower(kapitan.person)
    volunteer.ask(ana, "OFFER 1 plaza")
    committee.ask(kapitan, "CLOSE bamboo-bridge")

    // Someone else arrives while the next board is being made.
    next = begin_board()
    _ = tasks.all(
      () => committee.ask(kapitan, "STATUS 1"),
      () => {
        _ = tasks.sleep(1s)
        _ben = join_as_volunteer("ben")
        release(next)
      },
    )

    volunteer.ask(ana, "PING")
    expect volunteer.hear(ana).last() == "DOOR peña 1 fishpond 450 chapel-road steel-bridge"
    expect committee.hear(kapitan).last() == "UNCOVERED 1 3 cruz bautista ramos"
  })
}

test "a rest that ends while a board is being made calls for another" {
  with_notice(_ => {
    ana = join_as_volunteer("ana")
    var follower = Follower(ana.person)
    ask(ana, "OFFER 5 landing")
    release(begin_board())
    follower.ask(ana, "MISSED cruz 1")
    during_rest = begin_board()
    _ = tasks.sleep(20s)
    release(during_rest)
    expect follower.hear(ana).has("DOORS 2") and wait_for_change()

    release(begin_board())
    expect follower.hear(ana).has("DOORS 3") and last_made().version == version()
  })
}

// Ana then has cruz and bautista, on the latest board.
fn ana_at_the_school() -> Seat {
  ana = join_as_volunteer("ana")
  ask(ana, "OFFER 2 school")
  release(begin_board())
  ana
}

fn Edition.holder_of(self, household: Str) -> Text {
  door = demo_village().household_id(household) else panic("no such household")
  @board.plan.holder(door) else "nobody"
}

fn holder_of(household: Str) -> Text { last_made().holder_of(household) }

test "a GOING is judged by a board that has every change so far" {
  with_notice(_ => {
    ana = ana_at_the_school()
    ask(ana, "GOING bautista")
    ben = join_as_volunteer("ben")
    ask(ben, "OFFER 2 landing")
    expect reply_before_board(ana, "GOING cruz") fails :not_yours
    expect holder_of("cruz") == "ben" and holder_of("bautista") == "ana"
  })
}

test "a board that was begun before a GOING doesn't give that door away" {
  with_notice(_ => {
    ana = ana_at_the_school()
    ask(ana, "OFFER 2 school")
    first = begin_board()

    // Ben offers while her request waits, and the next board is begun before it resumes.
    (_, (_ben, second)) = tasks.all(
      () => ask(ana, "GOING cruz"),
      () => {
        _ = tasks.sleep(1s)
        ben = join_as_volunteer("ben")
        ask(ben, "OFFER 2 landing")
        release(first)
        (ben, begin_board())
      },
    )

    expect second.board.errands("ana").size == 1
      and second.board.errands("ana")[0].route.meters == 570
    release(second)
    expect holder_of("cruz") == "ana" and wait_for_change()
    release(begin_board())
    expect holder_of("cruz") == "ana" and holder_of("bautista") == "ben"
  })
}

test "a volunteer's own request that takes their door away ends the GOING before their next" {
  request = each("OFFER 0 school", "OFFER 2 islet", "VISITED cruz 1", "MISSED cruz 1")
  with_notice(_ => {
    ana = ana_at_the_school()
    var follower = Follower(ana.person)
    ask(ana, "GOING cruz")
    release(begin_board())
    _ = tasks.all(
      () => {
        follower.ask(ana, request)
        expect follower.hear(ana).any(line => line.starts_with("DOORS ")) and ana.going_to() is none
      },
      () => {
        _ = tasks.sleep(1s)
        next = begin_board()
        _ = join_as_volunteer("ben")  // Her list doesn't wait for this too.
        release(next)
      },
    )
  })
}

test "a closure that's undone before the volunteer is sent a list doesn't end a GOING" {
  with_notice(kapitan => {
    ask(kapitan, "CLOSE steel-bridge")
    ana = ana_at_the_school()
    var follower = Follower(ana.person)
    _ = follower.hear(ana)
    follower.ask(ana, "GOING cruz")

    ask(kapitan, "CLOSE bamboo-bridge")
    cut_off = begin_board()
    ask(kapitan, "OPEN bamboo-bridge")
    release(cut_off)
    release(begin_board())
    expect follower.hear(ana) == []

    ben = join_as_volunteer("ben")
    ask(ben, "OFFER 2 landing")
    release(begin_board())
    expect holder_of("cruz") == "ana"
  })
}

test "a GOING that ends is followed by a list, even if that's the same as the last" {
  with_notice(kapitan => {
    ana = join_as_volunteer("ana")
    var follower = Follower(ana.person)
    release(begin_board())
    expect follower.hear(ana).last() == "DOORS 0"
    follower.ask(ana, "OFFER 2 school")
    release(begin_board())
    follower.ask(ana, "GOING cruz")

    ask(kapitan, "END 1")
    release(begin_board())
    expect follower.hear(ana) == ["ENDED 1", "DOORS 0"] and ana.going_to() is none
  })
}

test "a door that was lent to another comes back, unless they're going to it by then" {
  is_ben_going = each(false, true)
  with_notice(kapitan => {
    ana = ana_at_the_school()
    var follower = Follower(ana.person)
    follower.ask(ana, "GOING cruz")
    ben = join_as_volunteer("ben")
    ask(ben, "OFFER 2 landing")
    ask(kapitan, "CLOSE school-road")
    release(begin_board())
    expect holder_of("cruz") == "ben"

    if is_ben_going { ask(ben, "GOING cruz") }
    ask(kapitan, "OPEN school-road")
    release(begin_board())
    expect holder_of("cruz") == if is_ben_going { "ben" } else { "ana" }
    expect follower.hear(ana).any(line => line.starts_with("DOOR cruz ")) == not is_ben_going
    expect (ana.going_to() is none) == is_ben_going
  })
}

test "a replaced connection can't say where the newer one is going" {
  with_notice(_ => {
    older = ana_at_the_school()
    newer = ana_at_the_school()
    expect commands.run(demo_village(), older, protocol.parse("GOING cruz")) fails :not_yours
    expect newer.going_to() is none
  })
}

type Bridge = bamboo | steel
type Doors = Int where 0 <= it <= 3

type Step =
  | begin
  | release
  | hear
  | toggle(Bridge)
  | close_unsaved(Bridge)
  | open_unsaved(Bridge)
  | offer(Doors)
  | visit
  | ping
  | come_and_go

type Steps = List<Step> where it.size <= 30

fn Bridge.path(self) -> Text { "{@name}-bridge" }

// Ana begins with an offer of three doors. She offers from the plaza, and visits in this order.
const riverside = ["cruz", "bautista", "peña"]

data Told { closed: Set<Text> = Set(), doors: List<Text> = [] }

fn Told.note(edit self, news: [Text]) {
  for line in news {
    match line.words().list() {
      ["CLOSED", path] => expect @closed.add(path)
      ["OPENED", path] => expect @closed.swap_remove(path)
      ["DOORS", _] => @doors.clear()
      ["DOOR", ..] => @doors.push(line)
      else => {}
    }
  }
}

// Every door is across the river from the plaza, and on Ana's side once she has visited one.
fn Told.check(self, board: Board, closed: Set<Text>) {
  expect @closed == board.plan.terrain.closed.union(closed)
  for path in @closed { expect not @doors.any(door => door.contains(path)) }
  is_at_plaza = board.plan.offers.any(offer => offer.place == demo_village().place_id("plaza"))
  is_cut_off = is_at_plaza and @closed.size == 2
  expect @doors.size == if is_cut_off { 0 } else { board.errands("ana").size }
}

// A board is good if it was begun after her last offer or visit, whatever has happened to the
// paths. Once she has heard of it, she knows of every closure, and has each of its doors that's in
// reach.
test "no late list has a closed path or a door too many, and no good board is held back" (
  steps: Steps,
) {
  with_notice(kapitan => {
    ana = join_as_volunteer("ana")
    ask(ana, "OFFER 3 plaza")
    var follower = Follower(ana.person), begun = begin_board()
    var closed = Set<Text>(), room = 3, visits = 0
    var is_begun_good = true, is_released_good = true, told = Told {}
    release(begun)
    for step in steps + [:hear] {
      if step is :offer(_) | :visit {
        is_begun_good = false
        is_released_good = false
      }

      match step {
        :begin => {
          begun = begin_board()
          is_begun_good = true
        }
        :release => {
          release(begun)
          is_released_good = is_begun_good
        }
        :ping => follower.ask(ana, "PING")
        :come_and_go => _ = join_as_volunteer("ben")
        :hear => {
          is_new = follower.board_told != last_made().version
          news = follower.hear(ana)
          told.note(news)
          doors = news.filter(line => line.starts_with("DOOR "))
          expect doors.size <= room
          for path in closed { expect not doors.any(door => door.contains(path)) }
          if is_released_good { expect follower.board_told == last_made().version }
          if is_released_good and is_new { told.check(last_made().board, closed) }
        }
        :toggle(bridge) => {
          path = bridge.path()
          verb = if closed.swap_remove(path) { "OPEN" } else { "CLOSE" }
          if verb == "CLOSE" { closed.add(path) }
          ask(kapitan, "{verb} {path}")
        }
        :close_unsaved(bridge) => {
          closed.add(bridge.path())
          ask_on_bad_disk(kapitan, "CLOSE {bridge.path()}")
        }
        :open_unsaved(bridge) => ask_on_bad_disk(kapitan, "OPEN {bridge.path()}")
        :offer(doors) => {
          follower.ask(ana, "OFFER {doors} plaza")
          room = doors
        }
        :visit => if riverside.get(visits) is some(household) {
          begun = begin_board()
          release(begun)  // A report waits for a board that's up to date.
          follower.ask(ana, "VISITED {household} 1")
          room = max(room - 1, 0)
          visits += 1
        }
      }
    }
  })
}

// All but the first four are other people's doing, and each of those undoes its last turn.
type GoingStep = begin | release | hear | going | toggle_road | toggle_notice | toggle_ben
type GoingSteps = List<GoingStep> where it.size <= 30

// Ana can reach Cruz only by the school road, and Ben is nearer whenever he's there.
test "a volunteer is going to a door until they're sent a list without it, and no longer" (
  steps: GoingSteps,
) {
  with_notice(kapitan => {
    ana = ana_at_the_school()
    ben = join_as_volunteer("ben")
    var follower = Follower(ana.person), begun = begin_board()
    var is_open = true, is_live = true, has_ben = false, is_going = false, notice = 1
    for step in [GoingStep.going] + steps + [:begin, :release, :hear] {
      match step {
        :begin => {
          begun = begin_board()
          if is_going and is_open and is_live { expect begun.holder_of("cruz") == "ana" }
        }
        :release => release(begun)
        :hear => {
          news = follower.hear(ana)
          has_list = news.any(line => line.starts_with("DOORS "))
          if has_list and not news.any(line => line.starts_with("DOOR cruz ")) { is_going = false }
        }
        :going => {
          while last_made().version != version() {
            begun = begin_board()
            release(begun)
          }

          if holder_of("cruz") == "ana" {
            follower.ask(ana, "GOING cruz")
            is_going = true
          }
        }
        :toggle_road => {
          ask(kapitan, if is_open { "CLOSE school-road" } else { "OPEN school-road" })
          is_open = not is_open
        }
        :toggle_notice => {
          ask(kapitan, if is_live { "END {notice}" } else { "PUBLISH riverside Go" })
          if is_live { notice += 1 }
          is_live = not is_live
        }
        :toggle_ben => {
          ask(ben, if has_ben { "OFFER 0 landing" } else { "OFFER 2 landing" })
          has_ben = not has_ben
        }
      }

      expect (ana.going_to() is not none) == is_going
    }

    // Nor is she left going to a door that isn't on her list.
    expect not is_going or holder_of("cruz") == "ana"
  })
}
