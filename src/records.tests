// Most of these tests break a rule on purpose, which the commands never do.

const cruz = Household { name: "cruz", neighborhood: "riverside", place: 0 }

pub fn empty_records() -> Records { Records {} }

fn notice_saying(message: Message) -> Notice {
  Notice { neighborhoods: Set.of([Name("riverside")]), message }
}

fn visit_to_cruz(volunteer: Name, notices: List<NoticeId>) -> VisitReport {
  VisitReport { volunteer, household: cruz, notices }
}

// A rest lasts 20 seconds.
fn miss_at(now: Elapsed, volunteer: Name, notices: List<NoticeId>) -> MissReport {
  MissReport {
    volunteer,
    household: cruz,
    notices,
    timing: Timing { now, rest: 20s },
    serial: Serial { revision: now.ms(), session: 1 },
  }
}

// Returns the rule that an edit breaks. Before it, notices 1 and 2 are live, notice 3 has ended,
// Ana has taken notice 1 to Cruz and missed with notice 2, and the bridge is closed.
fn broken_by(make_edit: fn(edit Records) fails Refusal) -> Text {
  var before = Records { revision: 7 }
  for message in [Message("Go"), "Now", "Stay"] { _ = before.publish(notice_saying(message)) }
  before.end_notice(3)
  before.add_visit_report(visit_to_cruz("ana", [1]))
  before.add_miss_report(miss_at(1s, "ana", [2]))
  before.closed_paths.put("bridge", Closure {})

  var after = copy before, tx = saved_state.fake_tx("", Moment.epoch())
  make_edit(edit after)
  saved_state.run_rules(before, after, edit tx)
  tx.broken_rule?.text() else "none"
}

fn Records.force_receipt(edit self, notice: NoticeId, visitor: Name?) {
  @receipts.put("cruz", @receipts_of("cruz") + [Receipt { notice, visitor }])
}

test "the commands' own edits break no rule" {
  expect broken_by(records => { _ = records.publish(notice_saying("Run")) }) == "none"
  expect broken_by(records => records.end_notice(1)) == "none"
  expect broken_by(records => records.add_visit_report(visit_to_cruz("ben", [1, 2, 2, 3])))
    == "none"
  expect broken_by(records => records.add_visit_report(visit_to_cruz("ben", [1, 3]))) == "none"
  expect broken_by(records => records.add_miss_report(miss_at(each(0s, 1m), "ana", [1, 2, 3])))
    == "none"
  expect broken_by(records => records.set_path("bridge", true)) == "none"
}

test "a notice's number can't be used again" {
  rule = "a notice's number never stands for other words"
  id = each(1, 3, 4)
  expect broken_by(records => records.notices.put(id, Frozen.of(notice_saying("Run")))) == rule
  expect broken_by(records => { records.next_notice = 3 }) == rule
}

test "a live notice's receipt can't be removed or replaced" {
  rule = "a receipt lasts as long as its notice"
  expect broken_by(records => { records.receipts.remove("cruz") }) == rule
  expect broken_by(records => records.receipts.put("cruz", [Receipt { notice: 1, visitor: none }]))
    == rule
}

test "a second receipt can't be added, and nor can one for a notice that isn't live" {
  expect broken_by(records => records.force_receipt(2, none)) == "none"
  id = each(1, 3, 4)
  expect broken_by(records => records.force_receipt(id, none))
    == "a new receipt is a household's only one for a live notice"
}

test "a visit can't be forgotten" {
  rule = "a volunteer's visit is never forgotten"
  expect broken_by(records => { records.visit_history.remove(("ana", "cruz")) }) == rule
  expect broken_by(records => records.visit_history.put(("ana", "cruz"), 0)) == rule
}

test "a MISSED that used a door can't be forgotten" {
  rule = "a MISSED that used a door is never forgotten"
  history = MissHistory { last_reported: Map(), last_counted: Serial { revision: 999, session: 2 } }
  expect broken_by(records => { records.miss_history.remove(("ana", "cruz")) }) == rule
  expect broken_by(records => records.miss_history.put(("ana", "cruz"), history)) == rule
}

test "a path can't change unannounced" {
  rule = "the revisions show that a path has changed"
  expect broken_by(records => records.closed_paths.put("road", Closure {})) == rule
  expect broken_by(records => { records.closed_paths.remove("bridge") }) == rule
  expect broken_by(records => { records.revision_before_path_change = 3 }) == rule
}

test "a notice's receipts end with it, and the others stay" {
  var records = Records {}
  for message in [Message("Go"), "Now"] { _ = records.publish(notice_saying(message)) }
  records.add_visit_report(visit_to_cruz("ana", [1, 2]))
  records.end_notice(1)
  expect records.receipts_of("cruz") == [Receipt { notice: 2, visitor: "ana" }]
}

// ## Misses

fn with_two_notices() -> Records {
  var records = Records {}
  for message in [Message("Go"), "Now"] { _ = records.publish(notice_saying(message)) }
  records
}

// Saves a MISSED, and returns false if it was a repeat.
fn Records.miss(edit self, now: Elapsed, volunteer: Name, notices: List<NoticeId>) -> Bool {
  report = miss_at(now, volunteer, notices)
  expect not @has_miss_report(report)
  @add_miss_report(report)
  @has_miss_report(report)
}

test "during a rest, nobody's report counts another miss or lengthens it" {
  var records = with_two_notices()
  expect records.miss(0s, "ana", [1, 1])
  expect not records.miss(10s, "ana", [1])
  expect records.miss(19s, "ben", [1])
  expect records.misses_of("cruz") == Map.of_pairs([(1, Misses { count: 1, latest: 0s })])

  expect records.miss(20s, "ana", [1])
  expect records.misses_of("cruz") == Map.of_pairs([(1, Misses { count: 2, latest: 20s })])
}

test "a notice with a receipt, or one that has ended, gets no miss, but a knock for it counts" {
  var records = with_two_notices()
  records.add_visit_report(visit_to_cruz("ana", [1]))
  records.end_notice(2)
  expect records.miss(0s, "ana", [1])
  expect records.miss(1s, "ana", [1, 2])
  expect not records.miss(19s, "ana", [2, 1])
  expect not records.miss(38s, "ana", [1])
  expect records.miss(39s, "ana", [1, 2])
  expect records.misses_of("cruz").is_empty()
}

test "a notice's misses end with it, and a resent report is still a repeat" {
  var records = with_two_notices()
  expect records.miss(0s, "ana", [1, 2])
  records.end_notice(1)
  expect records.misses_of("cruz").keys() == [2]
  records.end_notice(2)
  expect not records.miss(1s, "ana", [1, 2]) and records.misses.size() == 0
}

test "a miss delivers nothing, and doesn't make a visit a repeat" {
  var records = with_two_notices()
  records.end_notice(2)
  expect records.miss(0s, "ana", [1, 2])
  expect records.receipts_of("cruz") == []
  expect not records.has_visit_report(visit_to_cruz("ana", [each(1, 2)]))
}

test "the stopwatch's latest reading is kept, whatever the dates" {
  var records = Records {}
  readings = [(5s, 100), (9s, 10), (7s, 200)].map(((elapsed, seconds)) => {
    Reading { elapsed, date: Moment.from_seconds(seconds) }
  })

  for reading in readings { records.add_reading(reading) }
  expect records.last_reading == readings[1]
}
