// Handles one connection: it signs the client in, and then answers each line and sends news.
import net
import tasks
import server/listener { Connection, EndReason }
import ./commands
import ./follower { Follower }
import ./lines
import ./people { People }
import ./presence { Seat }
import ./protocol { Request }
import ./records { database }
import ./refusal { Refusal }
import ./village { Village }

// A phone that goes flat or loses its signal closes nothing, so only its silence shows it.
const time_to_confirm = 60s
const max_volunteer_silence = 90s

pub const options: listener.Options = listener.Options {
  read_timeout: 30s,
  write_timeout: 30s,
  request_read_timeout: 30s,
  shutdown_timeout: 4s,
  files_per_connection: 0,
}

pub fn handle_connection(edit connection: Connection, village: Village, people: People) {
  connection.mark_idle()  // A shutdown doesn't wait for a connection that is between requests.
  line = connection.read_line(lines.max_size)
  person = people.sign_in(connection.socket, protocol.parse_hello(line)) catch refusal {
    return connection.send("{refusal.reply()}\n")
  }

  connection.idle_timeout = forever  // `deadline` says how long each role may be silent.
  seat = presence.join(person, database.state().next_notice)
  last_line = {
    connection.send("OK {person.role.name} {person.name}\n")
    serve(edit connection, seat, LiveClient(village, seat))
  } catch :aborted {
    // `watch_for_hang_up` looks only during a request, so it misses a read or a write that fails
    // between two. Their doors would then wait until all the rest had been saved.
    seat.hang_up()
    lost = LostClient { village, seat, unread: connection.buffered() }
    _ = serve(edit connection, seat, lost) catch _ {}  // Nobody can be told how those requests end.
    fail EndReason.aborted
  }

  connection.send("{last_line}\n")
}

// Carries out a client's requests in order, and returns the line that ends the connection.
fn serve(edit connection: Connection, seat: Seat, take client: any Client) -> Text {
  while not seat.is_replaced() {
    line = client.next_line(edit connection) else continue
    reply = client.run(edit connection, protocol.parse(line)) catch refusal {
      // The client may be speaking another protocol, so its later lines mustn't run as commands.
      if refusal is :unknown { return refusal.reply() }
      refusal.reply()
    }

    client.send_reply(edit connection, reply)
  }

  "BYE replaced"
}

// Where requests come from, and where their replies go. `next_line` returns none if something else
// happens first.
trait Client {
  next_line(edit self, edit connection: Connection) -> List<u8>? fails EndReason
  run(edit self, edit connection: Connection, request: Request) -> Text fails Refusal
  send_reply(edit self, edit connection: Connection, reply: Str) fails EndReason
}

// The listener calls this whenever a connection ends, unless handle_connection returned normally.
pub fn send_goodbye(socket: net.Conn, reason: EndReason) {
  match reason {
    :full => _ = Net.write(socket, "BYE full\n")
    :idle => _ = Net.write(socket, "BYE silent\n")
    :too_long => _ = Net.write(socket, "BYE too_long\n")
    :draining => _ = Net.write(socket, "BYE shutdown\n")
    :stopped(_) | :closed | :aborted => {}
  }
}

// ## While the connection works

type LiveClient {
  village: read Village,
  seat: read Seat,
  follower: Follower,
  last_heard: MonotonicTime,
}

fn LiveClient.new(village: Village, seat: Seat) -> LiveClient {
  LiveClient { village, seat, follower: Follower(seat.person), last_heard: Clock.monotonic() }
}

LiveClient is Client {
  fn next_line(edit self, edit connection: Connection) -> List<u8>? {
    connection.send(@follower.take_news(@village, @seat))
    @wait_for_line(edit connection)
  }

  fn run(edit self, edit connection: Connection, request: Request) -> Text {
    watch_for_hang_up(edit connection, @seat, () => @follower.run(@village, @seat, request))
  }

  fn send_reply(edit self, edit connection: Connection, reply: Str) {
    connection.send("{reply}\n")
    @last_heard = Clock.monotonic()
  }
}

// Returns none if there's news, or a newer sign-in, before a whole line has arrived.
fn LiveClient.wait_for_line(self, edit connection: Connection) -> List<u8>? {
  connection.mark_idle()
  key = presence.news_for(@seat.person)
  loop {
    by = @deadline()
    timeout = if by is some(time) { max(time - Clock.monotonic(), 0s) } else { forever }
    event = connection.wait_for_more_input_or(key, timeout, () => {
      @seat.is_replaced() or @follower.has_news()
    })

    match event {
      :condition_met => return none

      // A volunteer may have taken the notice to this household meanwhile, which doesn't wake us.
      :timed_out => if @deadline() == by { fail EndReason.idle }
      :input => {
        connection.flush()  // Earlier replies shouldn't wait while this request is saved.
        line = lines.first(connection.buffered()) else continue

        // It's a read that tells a shutdown to wait for the reply, and lets other tasks run.
        _ = connection.read_exact(line.size)
        return line.text
      }
    }
  }
}

// Returns the time by which a client has to be heard from.
fn LiveClient.deadline(self) -> MonotonicTime? {
  match @seat.person.role {
    :household => (try @follower.unconfirmed_since()) + time_to_confirm
    :volunteer => @last_heard + max_volunteer_silence
    :committee => none
  }
}

// A request may wait a long time for the disk, and a departure mustn't wait with it. Nor would any
// write fail for someone who has closed only their own side. Later requests are read in meanwhile,
// since a reset may discard any that are still in the socket.
fn watch_for_hang_up(
  edit connection: Connection,
  seat: Seat,
  request: fn() -> Text fails Refusal,
) -> Text {
  tasks.cancel_when_with(edit connection, request, watched => {
    has_left = (watched.wait_for(never_woken, forever, () => false) is :peer_closed) catch reason {
      reason is :aborted and not tasks.is_canceled()
    }

    if has_left { seat.hang_up() }
    _ = tasks.sleep(forever)  // To return would cancel the request.
  })
}

const never_woken = tasks.Notify.new()

// ## Once it has failed

// Nothing more can be sent to this client, but the whole requests that have arrived still count.
type LostClient { village: read Village, seat: read Seat, unread: List<u8> }

LostClient is Client {
  // A Connection won't read once a write has failed, so this goes on from its buffer to the socket.
  fn next_line(edit self, edit connection: Connection) -> List<u8>? {
    while not tasks.is_canceled() {
      if lines.first(@unread) is some(line) {
        @unread.remove_range(0, line.size)
        return line.text
      }

      :ok(count) = Net.read_some(connection.socket, edit @unread, lines.max_size) else break
      if count == 0 { break }
    }

    fail EndReason.closed
  }

  // No list will follow, so this needs no follower to wait for one.
  fn run(edit self, edit _connection: Connection, request: Request) -> Text {
    commands.run(@village, @seat, request)
  }

  // Sleeping lets other tasks run between requests that don't wait.
  fn send_reply(edit self, edit _connection: Connection, _reply: Str) { _ = tasks.sleep(0s) }
}
