with Closed = new()

fn Turn.is_up(self) -> Bool { tasks.limit_waits(1s, () => @wait()) }

test "a turn waits for all the earlier ones for its path, and for no others" {
  first = begin_turn("bridge", true)
  second = begin_turn("bridge", false)
  third = begin_turn("bridge", false)
  elsewhere = begin_turn("road", false)
  expect first.is_up() and elsewhere.is_up() and not second.is_up()

  _ = take second
  expect not third.is_up()
  _ = take first
  expect third.is_up()
}
