// The life of a GOING, which has to keep rule 11 of NOTES.md: distance alone never takes a door
// that, by all that its volunteer has been sent, they're still going to.
//
// The door is kept in the volunteer's offer, as `going_to`, so it goes with the connection, or when
// the offer is withdrawn. Any plan that's told of it leaves it with them unless there's some cause
// other than distance, as `Plan`'s claims say. So the rule holds if every board that's
// handed out after the OK allows for the door, until they're sent a list without it. Each of the
// five steps here closes one gap in that, and only these change `going_to`.
import shared_state
import ./board { Errand }
import ./plan { Offer, Plan }
import ./presence { Online, Seat }
import ./protocol { Request }
import ./refusal { Refusal }
import ./village { HouseholdId }

// 1. It begins only for a door that's on their list. Pass the plan of a fresh board, with no wait
// since, or it could take back a door that someone else has already been sent.
pub fn begin(seat: Seat, door: HouseholdId, current: Plan) {
  if current.holder(door) != seat.person.name { fail Refusal.not_yours }
  if not seat.go_to(door) { fail Refusal.not_yours }
}

// 2. A board that was being made as it began may have given the door to someone nearer, and mustn't
// be handed out. The GOING itself calls for another. Each one waits for a fresh board, so they
// can't keep on holding boards back.
pub fn is_overlooked_by(plan: Plan) -> Bool {
  shared_state.read(Online, online => online.pledges().any(pledge => overlooks(plan, pledge.offer)))
}

// The volunteer is going to a door that isn't on their list, and the plan wasn't told so.
fn overlooks(plan: Plan, offer: Offer) -> Bool {
  offer.going_to is some(door)
    and plan.holder(door) != offer.volunteer
    and not plan.offers.any(
      known => known.volunteer == offer.volunteer and known.going_to == offer.going_to
    )
}

// 3. A new offer replaces the old one whole, so it has to take the door over. Otherwise saying
// where they are would lose it. A report leaves it alone, as `Pledge.remainder` claims.
pub fn carry_into(seat: Seat, take offer: Offer) -> Offer {
  claim result == Offer { ..offer, going_to: result.going_to }

  Offer { ..offer, going_to: seat.going_to() }
}

// 4. Their own request may take the door off their list, and its reply then has to wait for a fresh
// board. Otherwise their next request could bring the door back before they had been sent a list
// without it, and whether the GOING had ended would depend on how fast boards are made.
pub fn may_be_ended_by(seat: Seat, request: Request) -> Bool {
  request is :offer(_, _) | :visited(_, _) | :missed(_, _) and seat.going_to() is not none
}

// 5. It ends as they're sent a list without the door. If a board ended it, one that they skipped
// would leave them walking to a door that anyone could take. Returns true if it has ended, and the
// list then has to be sent even if it's the same as their last, which may be from before the GOING.
pub fn end_unless_on(seat: Seat, list: [Errand]) -> Bool {
  door = seat.going_to() else return false
  if list.any(errand => errand.household == door) { return false }
  _ = seat.go_to(none)
  true
}
