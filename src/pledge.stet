// What's left of a volunteer's offer as they knock on their doors.
import ./plan { Offer }
import ./records { Records, Report }
import ./village { HouseholdId }

// An offer, and the latest report that was made under it, which `offer` doesn't allow for yet.
pub data Pledge { offer: Offer, report: Report? = none }

// A report counts from the moment that it's saved. Any sooner or later, and a board could have the
// household's receipt or miss without the door that it used, or the other way around.
pub fn Pledge.remainder(self, saved: Records) -> Offer {
  claim result.volunteer == @offer.volunteer and result.going_to == @offer.going_to

  // A report uses up one door, and the next walk starts from there. Nothing else changes an offer.
  claim if @report is some(made) and saved.has_report(made) {
    result.place == made.place() and result.doors == max(@offer.doors - 1, 0)
  } else {
    result == @offer
  }

  report = @report else return @offer
  if not saved.has_report(report) { return @offer }

  // A volunteer may choose to knock on more doors than they offered.
  Offer { ..@offer, place: report.place(), doors: max(@offer.doors - 1, 0) }
}

pub fn Pledge.with_going_to(self, door: HouseholdId?) -> Pledge {
  // It uses no door, gives none back, and doesn't move the volunteer.
  claim every saved: Records {
    result.remainder(saved) == Offer { ..@remainder(saved), going_to: door }
  }

  Pledge { ..self, offer: Offer { ..@offer, going_to: door } }
}

// Call this before the report is saved. It takes the place of an earlier one whose save failed.
pub fn Pledge.with_report(self, report: Report, saved: Records) -> Pledge {
  // It neither gives back a door that was used, nor uses one before the save or for a repeat.
  claim result.remainder(saved) == @remainder(saved)
  claim saved.has_report(report) or result.report == report

  // One that brings any new notice is no repeat, so it uses one of the remaining doors once saved.
  claim if report is :visit(visit) and saved.learns_from(visit) {
    result == Pledge { offer: @remainder(saved), report }
  }

  if saved.has_report(report) { self } else { Pledge { offer: @remainder(saved), report } }
}
