// What the broker keeps on disk.
import server/saved_state
import server/store
import ./misses { Elapsed, Misses, Timing }
import ./refusal { Refusal }
import ./stopwatch { Reading }
import ./village { Household, PlaceId, Village }
import ./words { Message, Name }

pub const max_live_notices = 32

// Notices are numbered from 1, and no number is used twice.
pub type NoticeId = Int

pub data Notice { neighborhoods: Set<Name>, message: Message }

pub fn Notice.addresses(self, household: Household) -> Bool {
  @neighborhoods.has(household.neighborhood)
}

// Word that a notice has reached a household, from a volunteer or else from its own phone.
pub data Receipt { notice: NoticeId, visitor: Name? }

// A report is a VISITED or a MISSED, and leaves two things on disk. One is for the household, and
// ends with the notice: a visit leaves receipts, and a miss adds to its `Misses`. The other is the
// volunteer's history at that door, which outlasts the notice, and shows whether a report is a
// repeat or has used a door. The report itself isn't saved.
pub type Report = visit(VisitReport) | miss(MissReport)

// A volunteer's word that they took these notices to this household.
pub data VisitReport { volunteer: Name, household: Household, notices: List<NoticeId> }

// A volunteer's word that nobody answered when they brought these notices. It may count a miss for
// each of them, or for none.
pub data MissReport {
  volunteer: Name,
  household: Household,
  notices: List<NoticeId>,
  timing: Timing,  // when the broker took it up
  serial: Serial,
}

// The records' revision when a MISSED was taken up, and the session that sent it. Once one of a
// volunteer's MISSEDs is saved, their later ones have higher serials, even after a restart.
pub data Serial { revision: Int, session: Int }

pub Serial is Ordered

// What one volunteer has reported missing at one household, whether or not it counted any miss.
data MissHistory {
  last_reported: Map<NoticeId, Elapsed>,  // One that's a rest old may have been dropped.
  last_counted: Serial?,                  // the latest that wasn't a repeat
}

data Closure {}

pub type Records {
  pub readonly revision: Int = 0,  // This goes up with every change.
  pub readonly revision_before_path_change: Int = -1,
  pub readonly next_notice: NoticeId = 1,
  notices: store.Table<NoticeId, Frozen<Notice>> = store.Table(),
  receipts: store.Table<Text, List<Receipt>> = store.Table(),  // by household, for live notices
  misses: store.Table<Text, Map<NoticeId, Misses>> = store.Table(),  // likewise
  closed_paths: store.Table<Text, Closure> = store.Table(),

  // These two are by a volunteer's name and a household's. A visit's history is just the latest
  // notice that they've reported taking there.
  visit_history: store.Table<(Text, Text), NoticeId> = store.Table(),
  miss_history: store.Table<(Text, Text), MissHistory> = store.Table(),

  pub readonly last_reading: Reading? = none,
}

pub Records is store.Tables {
  // The first release counted each volunteer's visits in this table, as a pledge does now. Data
  // from then may still have it, and this line has the store skip it.
  removed = ["rounds"]

  // These are the names that they were first saved under.
  visit_history as "reported"
  miss_history as "calls"
}

pub const database = saved_state.Database<Records>.new()

pub Records is saved_state.Stored {
  fn add_to_change(_before: Records, edit after: Records, edit _tx: saved_state.Tx) {
    after.revision += 1
  }

  // This runs after every change, and nothing is saved if a rule is broken.
  fn rules(before: Records, after: Records, edit tx: saved_state.Tx) {
    ids_are_fresh = after.next_notice >= before.next_notice
      and after.notices.all_changes(
        before.notices,
        (id, _, notice) => notice is none or before.next_notice <= id < after.next_notice,
      )
    kept_ids = tx.keeps_rule("a notice's number never stands for other words", ids_are_fresh)
    proved require kept_ids

    receipts_last = after.receipts.all_changes(before.receipts, (_, earlier, later) => {
      all_beyond(earlier else [], later else [], receipt => not after.notices.has(receipt.notice))
    })

    kept_receipts = tx.keeps_rule("a receipt lasts as long as its notice", receipts_last)
    proved require kept_receipts

    firsts_stand = after.receipts.all_changes(before.receipts, (_, earlier, later) => {
      all_beyond(later else [], earlier else [], receipt => {
        after.notices.has(receipt.notice) and count_for(later else [], receipt.notice) == 1
      })
    })

    kept_firsts =
      tx.keeps_rule("a new receipt is a household's only one for a live notice", firsts_stand)
    proved require kept_firsts

    // A pledge relies on this, or a door that was used up could be handed out again.
    visits_last = after.visit_history.all_changes(before.visit_history, (_, earlier, later) => {
      later is some(id) and id >= (earlier else id)
    })

    kept_visits = tx.keeps_rule("a volunteer's visit is never forgotten", visits_last)
    proved require kept_visits

    misses_last = after.miss_history.all_changes(before.miss_history, (_, earlier, later) => {
      if earlier?.last_counted is some(serial) { has_counted(later, serial) } else { true }
    })

    kept_misses = tx.keeps_rule("a MISSED that used a door is never forgotten", misses_last)
    proved require kept_misses

    // `Version.has_every_path_change` relies on this to tell that a board is out of date.
    is_marked = after.revision_before_path_change == before.revision
    changes_show = after.revision > before.revision
      and (is_marked or after.revision_before_path_change == before.revision_before_path_change)
      and after.closed_paths.all_changes(before.closed_paths, (_, _, _) => is_marked)
    kept_revisions = tx.keeps_rule("the revisions show that a path has changed", changes_show)
    proved require kept_revisions
  }
}

// Returns whether `rule` is true of each of `receipts` that isn't in `others`.
inline fn all_beyond(receipts: [Receipt], others: [Receipt], rule: fn(Receipt) -> Bool) -> Bool {
  receipts.all(receipt => others.has(receipt) or rule(receipt))
}

fn count_for(receipts: [Receipt], id: NoticeId) -> Int {
  receipts.count(receipt => receipt.notice == id)
}

// ## Notices

pub fn Records.live_notices(self) -> Map<NoticeId, Frozen<Notice>> { @notices.all().to_map() }

// This goes up whenever a notice is published or ended.
pub fn Records.notice_changes(self) -> Int {
  published = @next_notice - 1
  ended = published - @notices.size()
  published + ended
}

// Returns the notice's number. If the same notice is live already, it returns that one's, so that
// a committee member who got no reply can safely publish again. But once a later notice has reached
// any of the same people, a repeat could be a change of mind, which nobody would hear.
pub fn Records.publish(edit self, notice: Notice) -> NoticeId {
  // It's accepted only as the last word in each neighborhood that it names.
  claim if succeeds {
    @notices.row(result) is some(kept) and kept.value == notice and not @has_newer(result, notice)
  }

  claim if fails { identical(self, old self) }

  live = @live_notices()
  for id, earlier in live {
    if earlier.value != notice { continue }
    for later, other in live {
      if later > id and other.neighborhoods.has_any(notice.neighborhoods) { fail Refusal.overtaken }
    }

    return id
  }

  if @notices.size() >= max_live_notices { fail Refusal.full }
  id = @next_notice
  @notices.insert(id, Frozen.of(notice))
  @next_notice += 1
  id
}

// A live notice that was published after number `id` goes to one of this notice's neighborhoods.
spec fn Records.has_newer(self, id: NoticeId, notice: Notice) -> Bool {
  any later in id + 1..@next_notice {
    @notices.row(later) is some(other)
      and any name in notice.neighborhoods { other.neighborhoods.has(name) }
  }
}

// Ending a notice twice is no mistake, since the first reply may have been lost.
pub fn Records.end_notice(edit self, id: NoticeId) {
  claim if succeeds {
    @notices.row(id) is none and @notices.differs_only_at(old @notices, id)
  }

  // Its receipts go with it, and none is added.
  claim if succeeds {
    every household: Text {
      every receipt in @held_by(household) {
        receipt.notice != id and (old self).held_by(household).has(receipt)
      }
    }
  }

  // So do its misses, and no others.
  claim if succeeds {
    every household: Text {
      every other: NoticeId {
        @misses_for(household, other)
          == if other == id { none } else { (old self).misses_for(household, other) }
      }
    }
  }

  @check_was_published(id)
  @notices.remove(id)
  @remove_misses(id)
  rows = @receipts.all().to_list()
  for at, (household, receipts) in rows {
    invariant every name: Text {
      every receipt in @held_by(name) { (old self).held_by(name).has(receipt) }
    }

    invariant every done in rows[..at] {
      every receipt in @held_by(done.0) { receipt.notice != id }
    }

    kept = receipts.filter(receipt => receipt.notice != id)
    if kept.is_empty() {
      @receipts.remove(household)
    } else if kept.size < receipts.size {
      @receipts.put(household, kept)
    }
  }
}

pub fn Records.check_was_published(self, id: NoticeId) {
  if not 1 <= id < @next_notice { fail Refusal.no_notice }
}

// ## Receipts

pub fn Records.receipts_of(self, household: Str) -> List<Receipt> {
  @receipts.get(household) else []
}

spec fn Records.held_by(self, household: Text) -> List<Receipt> { @receipts.row(household) else [] }

// A notice that has ended passes, since it may end while a receipt is on its way.
pub fn Records.check_addresses(self, household: Household, id: NoticeId) {
  @check_was_published(id)
  if @notices.get(id) is some(notice) and not notice.addresses(household) {
    fail Refusal.not_addressed
  }
}

// Returns false if the household has a receipt already, or the notice has ended.
pub fn Records.lacks_receipt(self, household: Household, id: NoticeId) -> Bool {
  @check_addresses(household, id)
  @notices.has(id) and not @receipts_of(household.name).any(receipt => receipt.notice == id)
}

// The first receipt stands, so this returns false for a repeat.
pub fn Records.add_receipt(edit self, household: Household, receipt: Receipt) -> Bool {
  if not @lacks_receipt(household, receipt.notice) { return false }
  @receipts.put(household.name, @receipts_of(household.name) + [receipt])
  true
}

// ## Visits

// Returns true if saving the report would add nothing, which makes it a repeat. Receipts alone
// can't show that, since a household's phone may confirm while a volunteer is at its door.
pub fn Records.has_visit_report(self, report: VisitReport) -> Bool {
  receipts = @receipts_of(report.household.name)
  latest = @visit_history.get(report.key()) else return false
  report.notices.all(id => {
    id <= latest and (not @notices.has(id) or receipts.any(receipt => receipt.notice == id))
  })
}

// The report names a live notice that its household has no receipt for.
pub spec fn Records.learns_from(self, report: VisitReport) -> Bool {
  any id in report.notices {
    @notices.row(id) is not none and count_for(@held_by(report.household.name), id) == 0
  }
}

fn VisitReport.key(self) -> (Text, Text) { (@volunteer, @household.name) }

pub fn Records.add_visit_report(edit self, report: VisitReport) {
  // The household then has a receipt for each of those notices that's live.
  claim if succeeds {
    every id in report.notices {
      @notices.row(id) is none or count_for(@held_by(report.household.name), id) >= 1
    }
  }

  // It's on record, and nothing is recorded for another volunteer or household.
  claim if succeeds { @has_visit_report(report) }
  claim @visit_history.differs_only_at(old @visit_history, report.key())

  // It was a repeat exactly if saving it has changed nothing.
  claim if succeeds and not report.notices.is_empty() {
    (old self).has_visit_report(report)
      == (@held_by(report.household.name) == (old self).held_by(report.household.name)
        and @visit_history.row(report.key()) == (old self).visit_history.row(report.key()))
  }

  for notice in report.notices {
    _ = @add_receipt(report.household, Receipt { notice, visitor: report.volunteer })
  }

  latest = max(report.notices.max() else 0, @visit_history.get(report.key()) else 0)
  @visit_history.put(report.key(), latest)
}

// ## Misses

pub fn Records.misses_of(self, household: Str) -> Map<NoticeId, Misses> {
  @misses.get(household) else Map()
}

spec fn Records.misses_for(self, household: Text, id: NoticeId) -> Misses? {
  (try @misses.row(household)).get(id)
}

// The report names this notice, which is live, has no receipt there and isn't resting there.
spec fn Records.counts_miss(self, report: MissReport, id: NoticeId) -> Bool {
  report.notices.has(id)
    and @notices.row(id) is not none
    and count_for(@held_by(report.household.name), id) == 0
    and not (@misses_for(report.household.name, id) is some(earlier)
      and report.timing.now - earlier.latest < report.timing.rest)
}

// The household has one more miss and a new rest for each such notice, and the others are as
// before.
spec fn Records.has_misses_after(self, before: Records, report: MissReport) -> Bool {
  household = report.household.name
  every id: NoticeId {
    if before.counts_miss(report, id) {
      @misses_for(household, id) is some(later)
        and later.count == (before.misses_for(household, id)?.count else 0) + 1
        and later.latest == report.timing.now
    } else {
      @misses_for(household, id) == before.misses_for(household, id)
    }
  }
}

// It counts no miss, and names only what its volunteer reported there less than a rest ago.
spec fn Records.is_repeat(self, report: MissReport) -> Bool {
  every id in report.notices {
    not @counts_miss(report, id)
      and @miss_history.row(report.key()) is some(history)
      and history.last_reported.get(id) is some(time)
      and report.timing.now - time < report.timing.rest
  }
}

fn MissReport.key(self) -> (Text, Text) { (@volunteer, @household.name) }

// Returns true once the report has been saved, unless it was a repeat. That can't be told
// beforehand, since a RETRY or another volunteer's report may be saved first.
pub fn Records.has_miss_report(self, report: MissReport) -> Bool {
  has_counted(@miss_history.get(report.key()), report.serial)
}

fn has_counted(history: MissHistory?, serial: Serial) -> Bool {
  history?.last_counted is some(latest) and latest >= serial
}

pub fn Records.add_miss_report(edit self, report: MissReport) {
  claim if succeeds { @has_misses_after(old self, report) }
  claim @misses.differs_only_at(old @misses, report.household.name)

  // It's on record as using a door unless it was a repeat, and only for its own volunteer.
  claim if succeeds {
    @has_miss_report(report)
      == ((old self).has_miss_report(report) or not (old self).is_repeat(report))
  }

  claim @miss_history.differs_only_at(old @miss_history, report.key())

  // It reaches nobody, and can't make a later visit a repeat.
  claim identical(@receipts, old @receipts) and identical(@visit_history, old @visit_history)

  has_missed = @count_misses(report)
  var history = @miss_history.get(report.key())
    else MissHistory { last_reported: Map(), last_counted: none }
  history.last_reported.retain((_, time) => report.timing.is_recent(time))
  if has_missed or not report.notices.all(id => history.last_reported.has(id)) {
    if not has_counted(history, report.serial) { history.last_counted = report.serial }
  }

  now = report.timing.now
  for id in report.notices {
    history.last_reported[id] = max(now, history.last_reported.get(id) else now)
  }

  @miss_history.put(report.key(), history)
}

// Returns false if it counts none.
fn Records.count_misses(edit self, report: MissReport) -> Bool {
  claim if succeeds {
    result == any id in report.notices { (old self).counts_miss(report, id) }
  }

  claim if succeeds { @has_misses_after(old self, report) }

  earlier = @misses_of(report.household.name)
  var later = copy earlier, has_missed = false
  for at, id in report.notices {
    invariant has_missed == any done in report.notices[..at] { @counts_miss(report, done) }
    invariant every other: NoticeId {
      if report.notices[..at].has(other) and @counts_miss(report, other) {
        later.get(other) is some(misses)
          and misses.count == (earlier.get(other)?.count else 0) + 1
          and misses.latest == report.timing.now
      } else {
        later.get(other) == earlier.get(other)
      }
    }

    is_resting = earlier.get(id) is some(misses) and misses.is_resting(report.timing)
    if @lacks_receipt(report.household, id) and not is_resting {
      later[id] = Misses { count: (earlier.get(id)?.count else 0) + 1, latest: report.timing.now }
      has_missed = true
    }
  }

  if has_missed { @misses.put(report.household.name, later) }
  has_missed
}

// This ends the household's rests too.
pub fn Records.wipe_misses(edit self, household: Str) {
  claim @misses.row(household) is none and @misses.differs_only_at(old @misses, household)

  @misses.remove(household)
}

fn Records.remove_misses(edit self, id: NoticeId) {
  claim every household: Text {
    every other: NoticeId {
      @misses_for(household, other)
        == if other == id { none } else { (old self).misses_for(household, other) }
    }
  }

  households = @misses.all().keys()
  for at, household in households {
    invariant every name: Text {
      every other: NoticeId {
        @misses_for(name, other)
          == if other == id and households[..at].has(name) {
            none
          } else {
            (old self).misses_for(name, other)
          }
      }
    }

    var kept = @misses_of(household)
    if kept.swap_remove(id) is none { continue }
    if kept.is_empty() { @misses.remove(household) } else { @misses.put(household, kept) }
  }
}

// Changes may be saved out of order, and the stopwatch mustn't resume from before any of them.
pub fn Records.add_reading(edit self, reading: Reading) {
  claim @last_reading is some(kept)
    and kept.elapsed == max(reading.elapsed, (old self).last_reading?.elapsed else reading.elapsed)

  if @last_reading is some(kept) and kept.elapsed > reading.elapsed { return }
  @last_reading = reading
}

// ## Either kind of report

pub fn Report.place(self) -> PlaceId {
  match self {
    :visit(visit) => visit.household.place
    :miss(miss) => miss.household.place
  }
}

// Returns true once a report has used its door. A repeat of a visit passes for the first one.
pub fn Records.has_report(self, report: Report) -> Bool {
  match report {
    :visit(visit) => @has_visit_report(visit)
    :miss(miss) => @has_miss_report(miss)
  }
}

// ## Paths

pub fn Records.closed_path_names(self) -> List<Text> { @closed_paths.all().keys() }

pub fn Records.set_path(edit self, name: Str, is_open: Bool) {
  claim (@closed_paths.row(name) is none) == is_open
  claim @closed_paths.differs_only_at(old @closed_paths, name)

  @revision_before_path_change = @revision
  if is_open { @closed_paths.remove(name) } else { @closed_paths.put(name, Closure {}) }
}

// ## A new map

// Returns a closed path, or a live notice's neighborhood, that the map lacks. If either has been
// renamed, carrying on would open the path or drop the households without a word.
pub fn Records.name_missing_from(self, village: Village) -> Text? {
  for path in @closed_path_names() {
    if not village.has_path(path) { return path }
  }

  for _, notice in @live_notices() {
    for neighborhood in notice.neighborhoods {
      if not village.has_neighborhood(neighborhood) { return neighborhood }
    }
  }

  none
}
