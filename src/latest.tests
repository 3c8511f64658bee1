// Which board a request waits for, and when another is due.
import system { FakeDisk, FakeEnv }
import server/saved_state
import ./by_hand {
  ana_at_the_school, ask, ask_on_bad_disk, Client, demo_village, join_as_volunteer,
  reply_before_board, with_notice,
}
import ./closures { Closed }
import ./commands
import ./protocol
import ./stopwatch { Stopwatch }

with Fs, Disk, FileInfo, FileControl = FakeDisk.new(), Env = FakeEnv.new()
with saved_state.Store = database.open_in("data", saved_state.Options {})
with Stopwatch = stopwatch.start(none, 20s)
with Online = presence.new(), Closed = closures.new(), Latest = new(demo_village())

// ## The background task's steps, for tests that make boards by hand

pub fn begin_board() -> Edition { make_edition() else panic("nothing cancels a test") }

pub fn release_board(edition: Edition) { release(edition) }
pub fn last_released() -> Edition { last_made() }
pub fn is_board_stale() -> Bool { last_made().version != version() }
pub fn wakes_for_new_board() -> Bool { wait_for_change() }

// ## Waiting for a board

test "a listing or a report waits for a board that has every change so far" {
  with_notice(kapitan => {
    ana = join_as_volunteer("ana")
    release_board(begin_board())
    ask(ana, "OFFER 1 plaza")
    expect reply_before_board(ana, "VISITED ramos 1") == "OK offer_again"
    expect reply_before_board(kapitan, "STATUS 1").contains("visited ramos ana")

    ask(ana, "OFFER 1 plaza")
    expect reply_before_board(kapitan, "STATUS 1").contains("assigned cruz ana")
    _ = take ana
    expect reply_before_board(kapitan, "STATUS 1").contains("uncovered cruz")
  })
}

test "a listing or a report waits for an earlier change to a path, but not for a later one" {
  (is_report, expected) = each((false, "uncovered cruz"), (true, "OK offer_again"))
  with_notice(kapitan => {
    ana = ana_at_the_school()
    ask_on_bad_disk(kapitan, "CLOSE school-road")
    (reply, _) = tasks.all(
      () => tasks.limit_waits(5s, () => if is_report {
        commands.run(demo_village(), ana, protocol.parse("VISITED cruz 1"))
      } else {
        commands.run(demo_village(), kapitan, protocol.parse("STATUS 1"))
      }),
      () => {
        _ = tasks.sleep(1s)
        next = begin_board()
        ask(kapitan, "CLOSE river-walk")
        release_board(next)
      },
    )

    expect reply.contains(expected)
  })
}

test "a rest that ends while a board is being made calls for another" {
  with_notice(_ => {
    ana = join_as_volunteer("ana")
    var client = Client(ana)
    ask(ana, "OFFER 5 landing")
    release_board(begin_board())
    client.ask("MISSED cruz 1")
    during_rest = begin_board()
    _ = tasks.sleep(20s)
    release_board(during_rest)
    expect client.hear().has("DOORS 2") and wakes_for_new_board()

    release_board(begin_board())
    expect client.hear().has("DOORS 3") and not is_board_stale()
  })
}
