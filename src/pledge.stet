// What's left of a volunteer's offer as they make their visits.
import ./plan { Offer }
import ./records { Round }
import ./village { Village }

// An offer as it was made, and how many visits the volunteer had made by then.
pub data Pledge { offer: Offer, visits_before: Size }

// Each visit uses up one door, and the next walk starts from that door.
pub fn Pledge.remainder(self, round: Round, village: Village) -> Offer {
  require round.visits >= @visits_before
  claim result.volunteer == @offer.volunteer

  // Nobody is asked for a door that would take their visits past what they offered.
  spec visits_since = round.visits - @visits_before

  claim result.doors == 0 or visits_since + result.doors == @offer.doors
  claim (result.doors == 0) == (visits_since >= @offer.doors)

  visits = round.visits - @visits_before
  if visits == 0 { return @offer }
  last_door = village.household(round.last_door) else panic("that visit was made on this map")

  // A volunteer may choose to knock on more doors than they offered.
  Offer {
    volunteer: @offer.volunteer,
    place: last_door.place,
    doors: max(@offer.doors - visits, 0),
  }
}
