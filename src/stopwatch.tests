import tasks

test "it allows for the time that the broker was down, unless the clock was set back" {
  (time_down, resumed) = each((10s, 70s), (0s, 60s), (-1h, 60s))
  with Stopwatch = start(Reading { elapsed: 60s, date: Clock.now() - time_down }, 20s) {
    expect timing() == Timing { now: resumed, rest: 20s }
    _ = tasks.sleep(5s)
    expect reading() == Reading { elapsed: resumed + 5s, date: Clock.now() }
  }
}
