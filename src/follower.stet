// Keeps one client up to date. A household follows its own notices, and everyone else the board.
import ./commands
import ./feed { Feed }
import ./going
import ./latest { Edition, Version }
import ./people { Person }
import ./presence { Seat }
import ./protocol { Request }
import ./records { database }
import ./village { Village }

pub type Follower {
  person: Person,
  feed: Feed = Feed(),
  notice_changes_told: Int = 0,
  pub readonly board_told: Version? = none,
  oldest_board: Version,
}

pub fn Follower.new(person: Person) -> Follower {
  Follower { person, oldest_board: latest.version() }
}

// Runs a request of this client's, and returns the reply.
pub fn Follower.run(edit self, village: Village, seat: Seat, request: Request) -> Text {
  reply = commands.run(village, seat, request) catch refusal {
    @allow_for(seat, request)  // A CLOSE that can't be saved still closes its path, for one.
    fail refusal
  }

  @allow_for(seat, request)
  reply
}

// Has the news that follows a reply be no older than its request.
fn Follower.allow_for(edit self, seat: Seat, request: Request) {
  // A board from before a change might have more doors than a new offer. To skip boards after
  // every request would leave a client that asks often with no news for as long as others are busy.
  if request.is_change() { @oldest_board = latest.version() }
  if going.may_be_ended_by(seat, request) { _ = latest.fresh_board() }
}

pub fn Follower.has_news(self) -> Bool {
  if @person.role is :household {
    return database.state().notice_changes() != @notice_changes_told
  }

  @untold_edition() is not none
}

// Returns the lines to send, if there are any. They then count as sent, which may end a GOING.
pub fn Follower.take_news(edit self, village: Village, seat: Seat) -> Text {
  if @person.role is :household { return @take_notices(village) }
  edition = @untold_edition() else return ""
  @board_told = edition.version
  board = edition.board
  closed = edition.paths_to_avoid()

  // The notices come first, since the other lines refer to them.
  lines = @feed.tell_notices(board.notices, Clock.monotonic()) + @feed.tell_paths(closed)
  if @person.role is :committee { return lines + @feed.tell_unreached(board) }

  errands = board.errands_avoiding(@person.name, closed)
  has_ended_going = going.end_unless_on(seat, errands)
  lines + @feed.tell_errands(village, errands, even_if_unchanged: has_ended_going)
}

fn Follower.untold_edition(self) -> Edition? {
  edition = try latest.since(@oldest_board)
  if @board_told == edition.version { none } else { edition }
}

fn Follower.take_notices(edit self, village: Village) -> Text {
  if not @has_news() { return "" }
  saved = database.state()
  @notice_changes_told = saved.notice_changes()
  var notices = saved.live_notices()
  notices.retain((_, notice) => notice.addresses(@person.home(village)))
  @feed.tell_notices(notices, Clock.monotonic())
}

// Returns when a household was sent the oldest notice that it has yet to confirm.
pub fn Follower.unconfirmed_since(self) -> MonotonicTime? {
  @feed.unconfirmed_since(database.state().receipts_of(@person.name))
}
