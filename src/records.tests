// Most of these tests break a rule on purpose, which the commands never do.

const cruz = Household { name: "cruz", neighborhood: "riverside", place: 0 }

pub fn empty_records() -> Records { Records {} }

fn notice_saying(message: Message) -> Notice {
  Notice { neighborhoods: Set.of([Name("riverside")]), message }
}

fn visit_to_cruz(volunteer: Name, notices: List<NoticeId>) -> Report {
  Report { volunteer, household: cruz, notices }
}

// Returns the rule that an edit breaks. Before it, notices 1 and 2 are live, notice 3 has ended,
// Ana has taken notice 1 to Cruz, and the bridge is closed.
fn broken_by(make_edit: fn(edit Records) fails Refusal) -> Text {
  var before = Records { revision: 7 }
  for message in [Message("Go"), "Now", "Stay"] { _ = before.publish(notice_saying(message)) }
  before.end_notice(3)
  before.add_report(visit_to_cruz("ana", [1]))
  before.closed_paths.put("bridge", Closure {})

  var after = copy before, tx = saved_state.fake_tx("", Moment.epoch())
  make_edit(edit after)
  saved_state.run_rules(before, after, edit tx)
  tx.broken_rule?.text() else "none"
}

fn Records.force_receipt(edit self, notice: NoticeId, visitor: Name?) {
  @receipts.put("cruz", @receipts_of("cruz") + [Receipt { notice, visitor }])
}

test "the commands' own edits break no rule" {
  expect broken_by(records => { _ = records.publish(notice_saying("Run")) }) == "none"
  expect broken_by(records => records.end_notice(1)) == "none"
  expect broken_by(records => records.add_report(visit_to_cruz("ben", [1, 2, 2, 3]))) == "none"
  expect broken_by(records => records.add_report(visit_to_cruz("ben", [1, 3]))) == "none"
  expect broken_by(records => records.set_path("bridge", true)) == "none"
}

test "a notice's number can't be used again" {
  rule = "a notice's number never stands for other words"
  id = each(1, 3, 4)
  expect broken_by(records => records.notices.put(id, Frozen.of(notice_saying("Run")))) == rule
  expect broken_by(records => { records.next_notice = 3 }) == rule
}

test "a live notice's receipt can't be removed or replaced" {
  rule = "a receipt lasts as long as its notice"
  expect broken_by(records => { records.receipts.remove("cruz") }) == rule
  expect broken_by(records => records.receipts.put("cruz", [Receipt { notice: 1, visitor: none }]))
    == rule
}

test "a second receipt can't be added, and nor can one for a notice that isn't live" {
  expect broken_by(records => records.force_receipt(2, none)) == "none"
  id = each(1, 3, 4)
  expect broken_by(records => records.force_receipt(id, none))
    == "a new receipt is a household's only one for a live notice"
}

test "a report can't be forgotten" {
  rule = "a volunteer's report is never forgotten"
  expect broken_by(records => { records.reported.remove(("ana", "cruz")) }) == rule
  expect broken_by(records => records.reported.put(("ana", "cruz"), 0)) == rule
}

test "a path can't change unannounced" {
  rule = "the revisions show that a path has changed"
  expect broken_by(records => records.closed_paths.put("road", Closure {})) == rule
  expect broken_by(records => { records.closed_paths.remove("bridge") }) == rule
  expect broken_by(records => { records.revision_before_path_change = 3 }) == rule
}

test "a notice's receipts end with it, and the others stay" {
  var records = Records {}
  for message in [Message("Go"), "Now"] { _ = records.publish(notice_saying(message)) }
  records.add_report(visit_to_cruz("ana", [1, 2]))
  records.end_notice(1)
  expect records.receipts_of("cruz") == [Receipt { notice: 2, visitor: "ana" }]
}
