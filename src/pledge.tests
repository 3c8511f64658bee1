import ./records { empty_records, Notice, Receipt, VisitReport }
import ./village { Household }
import ./words { Name }

const cruz = Household { name: "cruz", neighborhood: "riverside", place: 0 }

type Id = Int where 1 <= it <= 3
type Ids = List<Id> where 1 <= it.size <= 3
type Step = report(Ids) | report_by_ben(Ids) | confirm(Id) | end(Id)
type Steps = List<Step> where it.size <= 12

fn visit_by(volunteer: Name, ids: Ids) -> VisitReport {
  VisitReport { volunteer, household: cruz, notices: ids.map(id => Int(id)) }
}

// Three notices are live at first, and Ana has offered more doors than she can use up.
test "a report uses a door exactly when any of its notices is new" (steps: Steps) {
  var saved = empty_records()
  for message in ["Go", "Now", "Stay"] {
    _ = saved.publish(Notice { neighborhoods: Set.of([cruz.neighborhood]), message })
  }

  var pledge = Pledge { offer: Offer { volunteer: "ana", place: 0, doors: 50 } }
  var needed = Set.of([1, 2, 3]), taken = List<Int>(), doors = 50
  for step in steps {
    match step {
      :report(ids) => {
        pledge = pledge.with_report(:visit(visit_by("ana", ids)), saved)
        saved.add_visit_report(visit_by("ana", ids))
        if ids.any(id => needed.has(id) or taken.all(earlier => earlier < id)) { doors -= 1 }
        for id in ids { taken.push(id) }
        needed.retain(id => not taken.has(id))
      }
      :report_by_ben(ids) => {
        saved.add_visit_report(visit_by("ben", ids))
        for id in ids { needed.swap_remove(id) }
      }
      :confirm(id) => {
        _ = saved.add_receipt(cruz, Receipt { notice: id, visitor: none })
        needed.swap_remove(id)
      }
      :end(id) => {
        saved.end_notice(id)
        needed.swap_remove(id)
      }
    }

    expect pledge.remainder(saved).doors == doors
  }
}
