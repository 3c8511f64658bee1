// Helpers for tests that make boards by hand. A board takes time to make, and things change
// meanwhile. In a scene it takes none, so these tests stand in for the background task, and choose
// when each board is begun and when it's released.
import system { FakeDisk }
import tasks
import ./commands
import ./follower { Follower }
import ./latest { begin_board, release_board }
import ./people { committee_member, Person, volunteer_named }
import ./presence { Seat }
import ./protocol
import ./records { database }
import ./village as maps { Village }
import ./words { Name }

// This only says which fake `Disk` is. Each file of tests provides its own ports.
with Fs, Disk, FileInfo, FileControl = FakeDisk.new()

const demo_map: [u8] = embed "../demo/village.txt"

pub fn demo_village() -> Frozen<Village> { Frozen.of(maps.parse(demo_map.utf8_lossy())) }

// This begins a session as signing in does.
fn join(person: Person) -> Seat { presence.join(person, database.state().next_notice) }

pub fn join_as_volunteer(name: Name) -> Seat { join(volunteer_named(name)) }

// Runs `scene` once notice 1 has gone to the riverside, and passes it the committee's seat.
pub fn with_notice(scene: fn(Seat)) {
  database.upkeep().run(() => {
    kapitan = join(committee_member())
    ask(kapitan, "PUBLISH riverside Go")
    scene(kapitan)
  })
}

// Ana then has cruz and bautista, on the latest board.
pub fn ana_at_the_school() -> Seat {
  ana = join_as_volunteer("ana")
  ask(ana, "OFFER 2 school")
  release_board(begin_board())
  ana
}

pub fn ask(seat: Seat, line: Str) {
  expect commands.run(demo_village(), seat, protocol.parse(line)).starts_with("OK")
}

pub fn ask_on_bad_disk(seat: Seat, line: Str) {
  Disk.failing_syncs = 1
  expect commands.run(demo_village(), seat, protocol.parse(line)) fails :down
  _ = tasks.sleep(2s)  // The store takes a moment to recover.
}

// Runs a request, and releases a new board only a second later.
pub fn reply_before_board(seat: Seat, line: Str) -> Text {
  (reply, _) = tasks.all(
    () => commands.run(demo_village(), seat, protocol.parse(line)),
    () => {
      _ = tasks.sleep(1s)
      release_board(begin_board())
    },
  )
  reply
}

// Someone whose news a test reads, whenever it chooses to.
pub type Client { seat: read Seat, pub readonly follower: Follower }

pub fn Client.new(seat: Seat) -> Client { Client { seat, follower: Follower(seat.person) } }

pub fn Client.ask(edit self, line: Str) {
  expect @follower.run(demo_village(), @seat, protocol.parse(line)).starts_with("OK")
}

pub fn Client.hear(edit self) -> List<Text> {
  @follower.take_news(demo_village(), @seat).lines().map(line => copy line)
}
