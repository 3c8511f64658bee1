// How long a rest lasts when the server restarts, or its clock is set.
import server/scenarios { close, move_clock, power_loss, set_disk_fault, start, wait }
import /src/scenes { hello, receive, reply_to, send, sign_in, wait_until, with_rest }
import ./riverside { list_after_rest, list_during_rest, warn_riverside }

with scenarios

// Cuts the power for this long.
fn go_down_for(time: Duration, clock_step: Duration = 0s) {
  power_loss()
  move_clock(clock_step)
  wait(time)
  start([])
}

// Ana signs in, and is sent to Cruz between these two lengths of time.
fn expect_cruz_back(earliest: Duration, latest: Duration, since: MonotonicTime) {
  sign_in(["ana"])
  expect send("ana", "OFFER 5 landing") == ["OK"] + list_during_rest
  wait_until(earliest - 200ms, since)
  expect receive("ana") == []
  wait_until(latest - 200ms, since)
  expect receive("ana") == list_after_rest
}

// Runs the scene after Ana has missed Cruz, and passes it the time from just before that.
fn timed_from_miss(scene: fn(MonotonicTime)) {
  with_rest(20, () => {
    warn_riverside()
    wait(30s)
    miss = Clock.monotonic()
    expect reply_to("ana", "MISSED cruz 1") == "OK"
    close("ana")
    scene(miss)
  })
}

test "a miss survives a power failure, and its rest runs on meanwhile" {
  timed_from_miss(miss => {
    close("kapitan")
    go_down_for(10s)
    expect hello("kapitan")[1..]
      == ["UNCOVERED 1 4 cruz bautista peña ramos", "UNANSWERED 1 1 cruz"]
    sign_in(["ana"])
    expect send("ana", "OFFER 5 school").map(line => line.words().list().first_items(2).join(" "))
      == ["OK", "DOORS 2", "DOOR bautista", "DOOR peña"]
    expect send("ana", "MISSED cruz 1") == ["OK"]  // It's still a repeat, so she hasn't moved.

    wait_until(19_750ms, miss)
    expect receive("ana") == []
    expect receive("ana").first_items(2)
      == ["DOORS 3", "DOOR cruz 1 landing 320 school-road bamboo-bridge"]
  })
}

test "a rest can end while the server is down" {
  timed_from_miss(_ => {
    go_down_for(20s)
    sign_in(["ana"])
    expect send("ana", "OFFER 5 landing") == ["OK"] + list_after_rest
  })
}

test "setting the clock while the server runs doesn't change a rest, even after a restart" {
  step = each(-1h, -5s, 1h)
  is_restarted = each(false, true)
  timed_from_miss(miss => {
    move_clock(step)
    wait(2s)
    if is_restarted { go_down_for(5s) }
    expect_cruz_back(19_900ms, 20_500ms, miss)
  })
}

test "if the clock is set back while the server is down, one whole rest remains at most" {
  timed_from_miss(_ => {
    go_down_for(5s, clock_step: -1h)
    back = Clock.monotonic()
    wait(5s)
    go_down_for(5s)  // This doesn't begin it again.
    expect_cruz_back(19s, 20_500ms, back)
  })
}

test "a rest ends even if the clock is set back and the disk is full" {
  timed_from_miss(miss => {
    set_disk_fault(:full)
    move_clock(-1h)
    expect_cruz_back(19_900ms, 20_500ms, miss)
  })
}
