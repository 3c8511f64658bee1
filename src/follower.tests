// What a client is sent when the board is behind.
import system { FakeDisk, FakeEnv }
import tasks
import server/saved_state
import ./board { Board }
import ./by_hand { ask, ask_on_bad_disk, Client, demo_village, join_as_volunteer, with_notice }
import ./closures { Closed }
import ./latest { begin_board, last_released, Latest, release_board }
import ./presence { Online }
import ./stopwatch { Stopwatch }

with Fs, Disk, FileInfo, FileControl = FakeDisk.new(), Env = FakeEnv.new()
with saved_state.Store = database.open_in("data", saved_state.Options {})
with Stopwatch = stopwatch.start(none, 20s)
with Online = presence.new(), Closed = closures.new(), Latest = latest.new(demo_village())

// ## Paths that close meanwhile

test "a list that was planned before a bridge closed goes around it, until the next is ready" {
  with_notice(kapitan => {
    ana = join_as_volunteer("ana")
    var client = Client(ana)
    ask(ana, "OFFER 1 plaza")
    over_the_bridge = begin_board()
    expect over_the_bridge.board.errands("ana")[0].route.meters == 120

    ask(kapitan, "CLOSE bamboo-bridge")
    release_board(over_the_bridge)
    expect client.hear() == [
      "NOTICE 1 riverside Go",
      "CLOSED bamboo-bridge",
      "DOORS 1",
      "DOOR cruz 1 landing 700 chapel-road steel-bridge river-walk",
    ]

    release_board(begin_board())
    expect client.hear().last() == "DOOR peña 1 fishpond 450 chapel-road steel-bridge"
  })
}

test "a list that goes around a new closure has the nearest door first, and none that's cut off" {
  with_notice(kapitan => {
    ana = join_as_volunteer("ana")
    var client = Client(ana)
    ask(ana, "OFFER 3 plaza")
    first = begin_board()
    ask(kapitan, "CLOSE bamboo-bridge")
    release_board(first)
    expect client.hear().last_items(3) == [
      "DOOR peña 1 fishpond 450 chapel-road steel-bridge",
      "DOOR cruz 1 landing 700 chapel-road steel-bridge river-walk",
      "DOOR bautista 1 landing 700 chapel-road steel-bridge river-walk",
    ]

    second = begin_board()
    ask_on_bad_disk(kapitan, "CLOSE river-walk")
    release_board(second)
    expect client.hear()
      == ["CLOSED river-walk", "DOORS 1", "DOOR peña 1 fishpond 450 chapel-road steel-bridge"]
  })
}

test "a volunteer is told of a detour though another path closes while it's being planned" {
  with_notice(kapitan => {
    ana = join_as_volunteer("ana")
    var client = Client(ana)
    ask(ana, "OFFER 1 plaza")
    ask(kapitan, "CLOSE bamboo-bridge")
    detour = begin_board()
    ask(kapitan, "CLOSE school-road")
    release_board(detour)
    expect client.hear() == [
      "NOTICE 1 riverside Go",
      "CLOSED bamboo-bridge",
      "CLOSED school-road",
      "DOORS 1",
      "DOOR peña 1 fishpond 450 chapel-road steel-bridge",
    ]
  })
}

// ## The client's own changes

test "a new connection isn't sent the list of the one that it replaced" {
  with_notice(_ => {
    older = join_as_volunteer("ana")
    ask(older, "OFFER 1 plaza")
    release_board(begin_board())

    newer = join_as_volunteer("ana")
    var client = Client(newer)
    expect client.hear() == []
    release_board(begin_board())
    expect client.hear() == ["NOTICE 1 riverside Go", "DOORS 0"]
  })
}

test "whoever ends a notice isn't then told that it's live" {
  with_notice(kapitan => {
    var client = Client(kapitan)
    release_board(begin_board())
    client.ask("END 1")
    expect client.hear() == []
  })
}

test "a PING or a STATUS doesn't hold back the news in a busy hour" {
  with_notice(kapitan => {
    ana = join_as_volunteer("ana")
    var volunteer = Client(ana), committee = Client(kapitan)
    volunteer.ask("OFFER 1 plaza")
    committee.ask("CLOSE bamboo-bridge")

    // Someone else arrives while the next board is being made.
    next = begin_board()
    _ = tasks.all(
      () => committee.ask("STATUS 1"),
      () => {
        _ = tasks.sleep(1s)
        _ben = join_as_volunteer("ben")
        release_board(next)
      },
    )

    volunteer.ask("PING")
    expect volunteer.hear().last() == "DOOR peña 1 fishpond 450 chapel-road steel-bridge"
    expect committee.hear().last() == "UNCOVERED 1 3 cruz bautista ramos"
  })
}

// ## At random

type Bridge = bamboo | steel
type Doors = Int where 0 <= it <= 3

type Step =
  | begin
  | release
  | hear
  | toggle(Bridge)
  | close_unsaved(Bridge)
  | open_unsaved(Bridge)
  | offer(Doors)
  | visit
  | ping
  | come_and_go

type Steps = List<Step> where it.size <= 30

fn Bridge.path(self) -> Text { "{@name}-bridge" }

// Ana begins with an offer of three doors. She offers from the plaza, and visits in this order.
const riverside = ["cruz", "bautista", "peña"]

data Told { closed: Set<Text> = Set(), doors: List<Text> = [] }

fn Told.note(edit self, news: [Text]) {
  for line in news {
    match line.words().list() {
      ["CLOSED", path] => expect @closed.add(path)
      ["OPENED", path] => expect @closed.swap_remove(path)
      ["DOORS", _] => @doors.clear()
      ["DOOR", ..] => @doors.push(line)
      else => {}
    }
  }
}

// Every door is across the river from the plaza, and on Ana's side once she has visited one.
fn Told.check(self, board: Board, closed: Set<Text>) {
  expect @closed == board.plan.terrain.closed.union(closed)
  for path in @closed { expect not @doors.any(door => door.contains(path)) }
  is_at_plaza = board.plan.offers.any(offer => offer.place == demo_village().place_id("plaza"))
  is_cut_off = is_at_plaza and @closed.size == 2
  expect @doors.size == if is_cut_off { 0 } else { board.errands("ana").size }
}

// A board is good if it was begun after her last offer or visit, whatever has happened to the
// paths. Once she has heard of it, she knows of every closure, and has each of its doors that's in
// reach.
test "no late list has a closed path or a door too many, and no good board is held back" (
  steps: Steps,
) {
  with_notice(kapitan => {
    ana = join_as_volunteer("ana")
    ask(ana, "OFFER 3 plaza")
    var client = Client(ana), begun = begin_board()
    var closed = Set<Text>(), room = 3, visits = 0
    var is_begun_good = true, is_released_good = true, told = Told {}
    release_board(begun)
    for step in steps + [:hear] {
      if step is :offer(_) | :visit {
        is_begun_good = false
        is_released_good = false
      }

      match step {
        :begin => {
          begun = begin_board()
          is_begun_good = true
        }
        :release => {
          release_board(begun)
          is_released_good = is_begun_good
        }
        :ping => client.ask("PING")
        :come_and_go => _ = join_as_volunteer("ben")
        :hear => {
          is_new = client.follower.board_told != last_released().version
          news = client.hear()
          told.note(news)
          doors = news.filter(line => line.starts_with("DOOR "))
          expect doors.size <= room
          for path in closed { expect not doors.any(door => door.contains(path)) }
          if is_released_good { expect client.follower.board_told == last_released().version }
          if is_released_good and is_new { told.check(last_released().board, closed) }
        }
        :toggle(bridge) => {
          path = bridge.path()
          verb = if closed.swap_remove(path) { "OPEN" } else { "CLOSE" }
          if verb == "CLOSE" { closed.add(path) }
          ask(kapitan, "{verb} {path}")
        }
        :close_unsaved(bridge) => {
          closed.add(bridge.path())
          ask_on_bad_disk(kapitan, "CLOSE {bridge.path()}")
        }
        :open_unsaved(bridge) => ask_on_bad_disk(kapitan, "OPEN {bridge.path()}")
        :offer(doors) => {
          client.ask("OFFER {doors} plaza")
          room = doors
        }
        :visit => if riverside.get(visits) is some(household) {
          begun = begin_board()
          release_board(begun)  // A report waits for a board that's up to date.
          client.ask("VISITED {household} 1")
          room = max(room - 1, 0)
          visits += 1
        }
      }
    }
  })
}
