// Works out what a client hasn't been told yet. A feed compares the present with what it last sent,
// so a slow client skips ahead, and nothing queues up for it.
import ./board { Board, Errand }
import ./records { Notice, NoticeId, Receipt }
import ./village { HouseholdId, Village }

pub type Feed {
  sent_at: Map<NoticeId, MonotonicTime> = Map(),
  closed: Set<Text> = Set(),
  errands: List<Errand>? = none,
  uncovered: Map<NoticeId, List<HouseholdId>> = Map(),
  unanswered: Map<NoticeId, List<HouseholdId>> = Map(),
}

pub fn Feed.new() -> Feed { Feed {} }

// `live` is all the notices that this client should have.
pub fn Feed.tell_notices(
  edit self,
  live: Map<NoticeId, Frozen<Notice>>,
  now: MonotonicTime,
) -> Text {
  var lines = ""
  for id, _ in @sent_at {
    if not live.has(id) { lines.add("ENDED {id}\n") }
  }

  @sent_at.retain((id, _) => live.has(id))
  for id, notice in live {
    if not @sent_at.has(id) {
      @sent_at[id] = now
      lines.add("NOTICE {id} {notice.neighborhoods.keys().join(",")} {notice.message}\n")
    }
  }

  lines
}

pub fn Feed.tell_paths(edit self, closed: Set<Text>) -> Text {
  var lines = ""
  for path in closed.difference(@closed) { lines.add("CLOSED {path}\n") }
  for path in @closed.difference(closed) { lines.add("OPENED {path}\n") }
  @closed = closed
  lines
}

pub fn Feed.tell_unreached(edit self, board: Board) -> Text {
  var lines = ""
  @uncovered.retain((id, _) => board.notices.has(id))
  @unanswered.retain((id, _) => board.notices.has(id))
  for id, _ in board.notices {
    uncovered = board.uncovered(id)
    if @uncovered.get(id) != uncovered {
      lines.add(roll_call("UNCOVERED", id, board.village(), uncovered))
      @uncovered[id] = uncovered
    }

    // Unlike UNCOVERED, this isn't sent until it has a name.
    unanswered = board.unanswered(id)
    if @unanswered.get_or_insert(id, []) != unanswered {
      lines.add(roll_call("UNANSWERED", id, board.village(), unanswered))
      @unanswered[id] = unanswered
    }
  }

  lines
}

fn roll_call(verb: Str, id: NoticeId, village: Village, households: [HouseholdId]) -> Text {
  var line = "{verb} {id} {households.size}"
  for household in households { line.add(" {village.households[household].name}") }
  line.add("\n")
  line
}

pub fn Feed.tell_errands(
  edit self,
  village: Village,
  take errands: List<Errand>,
  even_if_unchanged: Bool,
) -> Text {
  if @errands == errands and not even_if_unchanged { return "" }
  var lines = "DOORS {errands.size}\n"
  for errand in errands {
    home = village.households[errand.household]
    notices = errand.notices.map(id => "{id}").join(",")
    lines.add("DOOR {home.name} {notices} {village.places[home.place]} {errand.route.meters}")
    for path in errand.route.paths { lines.add(" {village.paths[path].name}") }
    lines.add("\n")
  }

  @errands = errands
  lines
}

// Returns when the oldest notice that has no receipt was sent.
pub fn Feed.unconfirmed_since(self, receipts: [Receipt]) -> MonotonicTime? {
  @sent_at
    .filter_map((id, time) => if receipts.any(receipt => receipt.notice == id) {
      none
    } else {
      time
    })
    .min()
}
