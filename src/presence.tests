import ./people { volunteer_named }
import ./plan { Offer }

with Online = new()

fn Seat.offer(self, doors: Size) {
  @set_pledge(Pledge { offer: Offer { volunteer: @person.name, place: 0, doors } })
}

fn offers() -> List<Text> {
  shared_state
    .read(Online, presence => presence.pledges())
    .map(pledge => "{pledge.offer.volunteer} {pledge.offer.doors}")
}

// A connection can be replaced while it waits, in the middle of a request.
test "a replaced connection can't change or end the offer of the newer one" {
  older = join(volunteer_named("ana"), 1)
  older.offer(5)
  newer = join(volunteer_named("ana"), 1)
  expect older.is_replaced() and not newer.is_replaced()
  expect offers() == []

  older.offer(5)
  expect offers() == []
  newer.offer(1)
  older.offer(5)
  older.set_pledge(none)
  older.hang_up()
  _ = take older
  expect offers() == ["ana 1"] and not newer.must_offer_again()

  _ = take newer
  expect offers() == []
}
