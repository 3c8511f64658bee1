// A GOING, while boards are held back. behavior/going.tests has the scenes.
import system { FakeDisk, FakeEnv }
import tasks
import server/saved_state
import ./by_hand {
  ana_at_the_school, ask, Client, demo_village, join_as_volunteer, reply_before_board, with_notice,
}
import ./closures { Closed }
import ./commands
import ./latest {
  begin_board, Edition, is_board_stale, last_released, Latest, release_board, wakes_for_new_board,
}
import ./protocol
import ./records { database }
import ./stopwatch { Stopwatch }

with Fs, Disk, FileInfo, FileControl = FakeDisk.new(), Env = FakeEnv.new()
with saved_state.Store = database.open_in("data", saved_state.Options {})
with Stopwatch = stopwatch.start(none, 20s)
with Online = presence.new(), Closed = closures.new(), Latest = latest.new(demo_village())

fn holder_on(edition: Edition, household: Str) -> Text {
  door = demo_village().household_id(household) else panic("no such household")
  edition.board.plan.holder(door) else "nobody"
}

fn holder_of(household: Str) -> Text { holder_on(last_released(), household) }

// ## Beginning

test "a GOING is judged by a board that has every change so far" {
  with_notice(_ => {
    ana = ana_at_the_school()
    ask(ana, "GOING bautista")
    ben = join_as_volunteer("ben")
    ask(ben, "OFFER 2 landing")
    expect reply_before_board(ana, "GOING cruz") fails :not_yours
    expect holder_of("cruz") == "ben" and holder_of("bautista") == "ana"
  })
}

test "a replaced connection can't say where the newer one is going" {
  with_notice(_ => {
    older = ana_at_the_school()
    newer = ana_at_the_school()
    expect commands.run(demo_village(), older, protocol.parse("GOING cruz")) fails :not_yours
    expect newer.going_to() is none
  })
}

test "a board that was begun before a GOING doesn't give that door away" {
  with_notice(_ => {
    ana = ana_at_the_school()
    ask(ana, "OFFER 2 school")
    first = begin_board()

    // Ben offers while her request waits, and the next board is begun before it resumes.
    (_, (_ben, second)) = tasks.all(
      () => ask(ana, "GOING cruz"),
      () => {
        _ = tasks.sleep(1s)
        ben = join_as_volunteer("ben")
        ask(ben, "OFFER 2 landing")
        release_board(first)
        (ben, begin_board())
      },
    )

    expect second.board.errands("ana").size == 1
      and second.board.errands("ana")[0].route.meters == 570
    release_board(second)
    expect holder_of("cruz") == "ana" and wakes_for_new_board()
    release_board(begin_board())
    expect holder_of("cruz") == "ana" and holder_of("bautista") == "ben"
  })
}

// ## Ending

test "a volunteer's own request that takes their door away ends the GOING before their next" {
  request = each("OFFER 0 school", "OFFER 2 islet", "VISITED cruz 1", "MISSED cruz 1")
  with_notice(_ => {
    ana = ana_at_the_school()
    var client = Client(ana)
    ask(ana, "GOING cruz")
    release_board(begin_board())
    _ = tasks.all(
      () => {
        client.ask(request)
        expect client.hear().any(line => line.starts_with("DOORS ")) and ana.going_to() is none
      },
      () => {
        _ = tasks.sleep(1s)
        next = begin_board()
        _ = join_as_volunteer("ben")  // Her list doesn't wait for this too.
        release_board(next)
      },
    )
  })
}

test "a closure that's undone before the volunteer is sent a list doesn't end a GOING" {
  with_notice(kapitan => {
    ask(kapitan, "CLOSE steel-bridge")
    ana = ana_at_the_school()
    var client = Client(ana)
    _ = client.hear()
    client.ask("GOING cruz")

    ask(kapitan, "CLOSE bamboo-bridge")
    cut_off = begin_board()
    ask(kapitan, "OPEN bamboo-bridge")
    release_board(cut_off)
    release_board(begin_board())
    expect client.hear() == []

    ben = join_as_volunteer("ben")
    ask(ben, "OFFER 2 landing")
    release_board(begin_board())
    expect holder_of("cruz") == "ana"
  })
}

test "a GOING that ends is followed by a list, even if that's the same as the last" {
  with_notice(kapitan => {
    ana = join_as_volunteer("ana")
    var client = Client(ana)
    release_board(begin_board())
    expect client.hear().last() == "DOORS 0"
    client.ask("OFFER 2 school")
    release_board(begin_board())
    client.ask("GOING cruz")

    ask(kapitan, "END 1")
    release_board(begin_board())
    expect client.hear() == ["ENDED 1", "DOORS 0"] and ana.going_to() is none
  })
}

test "a door that was lent to another comes back, unless they're going to it by then" {
  is_ben_going = each(false, true)
  with_notice(kapitan => {
    ana = ana_at_the_school()
    var client = Client(ana)
    client.ask("GOING cruz")
    ben = join_as_volunteer("ben")
    ask(ben, "OFFER 2 landing")
    ask(kapitan, "CLOSE school-road")
    release_board(begin_board())
    expect holder_of("cruz") == "ben"

    if is_ben_going { ask(ben, "GOING cruz") }
    ask(kapitan, "OPEN school-road")
    release_board(begin_board())
    expect holder_of("cruz") == if is_ben_going { "ben" } else { "ana" }
    expect client.hear().any(line => line.starts_with("DOOR cruz ")) == not is_ben_going
    expect (ana.going_to() is none) == is_ben_going
  })
}

// ## At random

// All but the first four are other people's doing, and each of those undoes its last turn.
type GoingStep = begin | release | hear | going | toggle_road | toggle_notice | toggle_ben
type GoingSteps = List<GoingStep> where it.size <= 30

// Ana can reach Cruz only by the school road, and Ben is nearer whenever he's there.
test "a volunteer is going to a door until they're sent a list without it, and no longer" (
  steps: GoingSteps,
) {
  with_notice(kapitan => {
    ana = ana_at_the_school()
    ben = join_as_volunteer("ben")
    var client = Client(ana), begun = begin_board()
    var is_open = true, is_live = true, has_ben = false, is_going = false, notice = 1
    for step in [GoingStep.going] + steps + [:begin, :release, :hear] {
      match step {
        :begin => {
          begun = begin_board()
          if is_going and is_open and is_live { expect holder_on(begun, "cruz") == "ana" }
        }
        :release => release_board(begun)
        :hear => {
          news = client.hear()
          has_list = news.any(line => line.starts_with("DOORS "))
          if has_list and not news.any(line => line.starts_with("DOOR cruz ")) { is_going = false }
        }
        :going => {
          while is_board_stale() {
            begun = begin_board()
            release_board(begun)
          }

          if holder_of("cruz") == "ana" {
            client.ask("GOING cruz")
            is_going = true
          }
        }
        :toggle_road => {
          ask(kapitan, if is_open { "CLOSE school-road" } else { "OPEN school-road" })
          is_open = not is_open
        }
        :toggle_notice => {
          ask(kapitan, if is_live { "END {notice}" } else { "PUBLISH riverside Go" })
          if is_live { notice += 1 }
          is_live = not is_live
        }
        :toggle_ben => {
          ask(ben, if has_ben { "OFFER 0 landing" } else { "OFFER 2 landing" })
          has_ben = not has_ben
        }
      }

      expect (ana.going_to() is not none) == is_going
    }

    // Nor is she left going to a door that isn't on her list.
    expect not is_going or holder_of("cruz") == "ana"
  })
}
