// Works out what a client hasn't been told yet. A feed compares the present with what it last sent,
// so a slow client skips ahead, and nothing queues up for it.
import ./records { Notice, NoticeId, Receipt }

pub type Feed { sent_at: Map<NoticeId, MonotonicTime> = Map() }

pub fn Feed.new() -> Feed { Feed {} }

// `live` is all the notices that this client should have.
pub fn Feed.tell_notices(edit self, live: Map<NoticeId, Notice>, now: MonotonicTime) -> Text {
  var lines = ""
  for id, _ in @sent_at {
    if not live.has(id) { lines.add("ENDED {id}\n") }
  }

  @sent_at.retain((id, _) => live.has(id))
  for id, notice in live {
    if not @sent_at.has(id) {
      @sent_at[id] = now
      lines.add("NOTICE {id} {notice.neighborhoods.join(",")} {notice.message}\n")
    }
  }

  lines
}

// Returns when the oldest notice that has no receipt was sent.
pub fn Feed.unconfirmed_since(self, receipts: [Receipt]) -> MonotonicTime? {
  @sent_at
    .filter_map((id, time) => if receipts.any(receipt => receipt.notice == id) {
      none
    } else {
      time
    })
    .min()
}
