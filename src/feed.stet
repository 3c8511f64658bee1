// Works out what a client hasn't been told yet. A feed compares the present with what it last sent,
// so a slow client skips ahead, and nothing queues up for it.
import ./records { Notice, NoticeId }

pub type Feed { notices: Set<NoticeId> = Set() }

pub fn Feed.new() -> Feed { Feed {} }

// `live` is all the notices that this client should have.
pub fn Feed.tell_notices(edit self, live: Map<NoticeId, Notice>) -> Text {
  var lines = ""
  for id in @notices {
    if not live.has(id) { lines.add("ENDED {id}\n") }
  }

  for id, notice in live {
    if not @notices.has(id) {
      lines.add("NOTICE {id} {notice.neighborhoods.join(",")} {notice.message}\n")
    }
  }

  @notices = Set.of(live.keys())
  lines
}
