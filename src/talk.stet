// Handles one connection: it signs the client in, and then answers each line and sends news.
import net
import tasks
import server/listener
import ./commands
import ./follower { Follower }
import ./people { People }
import ./presence { Seat }
import ./protocol
import ./records { database }
import ./refusal { Refusal }
import ./village { Village }

const max_line_size = 8_192

// A phone that goes flat or loses its signal closes nothing, so only its silence shows it.
const time_to_confirm = 60s
const max_volunteer_silence = 90s

pub const options: listener.Options = listener.Options {
  read_timeout: 30s,
  write_timeout: 30s,
  request_read_timeout: 30s,
  shutdown_timeout: 4s,
  files_per_connection: 0,
}

pub fn handle_connection(edit connection: listener.Connection, village: Village, people: People) {
  connection.mark_idle()  // A shutdown doesn't wait for a connection that is between requests.
  line = connection.read_line(max_line_size)
  person = people.sign_in(connection.socket, protocol.parse_hello(line)) catch refusal {
    return connection.send("{refusal.reply()}\n")
  }

  connection.idle_timeout = forever  // `deadline` says how long each role may be silent.
  seat = presence.join(person, database.state().next_notice)
  last_line = serve(edit connection, village, seat) catch :aborted {
    run_remaining_requests(connection, village, seat)
    fail listener.EndReason.aborted
  }

  connection.send("{last_line}\n")
}

// Returns the line that ends the connection.
fn serve(edit connection: listener.Connection, village: Village, seat: Seat) -> Text {
  connection.send("OK {seat.person.role.name} {seat.person.name}\n")
  var follower = Follower(seat.person), last_heard = Clock.monotonic()
  loop {
    if seat.is_replaced() { return "BYE replaced" }
    connection.send(follower.take_news(village, seat))

    line = next_line(
      edit connection,
      () => deadline(follower, last_heard),
      presence.news_for(seat.person),
      () => seat.is_replaced() or follower.has_news(),
    ) else continue

    reply = watch_for_hang_up(edit connection, seat, () => {
      follower.run(village, seat, protocol.parse(line))
    }) catch refusal {
      // The client may be speaking another protocol, so its later lines mustn't run as commands.
      if refusal is :unknown { return refusal.reply() }
      refusal.reply()
    }

    connection.send("{reply}\n")
    last_heard = Clock.monotonic()
  }
}

// Nothing more can be sent to this client, but the whole requests that have arrived still count.
fn run_remaining_requests(connection: listener.Connection, village: Village, seat: Seat) {
  seat.hang_up()
  var input = copy connection.buffered()

  // Sleeping lets other tasks run between requests that don't wait.
  while tasks.sleep(0s) is :woke and not seat.is_replaced() {
    line = take_arrived_line(connection.socket, edit input) else return
    _ = commands.run(village, seat, protocol.parse(line)) catch refusal {
      if refusal is :unknown { return }
    }
  }
}

// A Connection won't read once a write has failed, so this goes on from its buffer to the socket.
// Returns none if no whole line has arrived, or the next is too long.
fn take_arrived_line(socket: net.Conn, edit input: List<u8>) -> List<u8>? {
  while not input.has('\n') and input.size <= max_line_size + 1 {
    :ok(count) = Net.read_some(socket, edit input, max_line_size) else return none
    if count == 0 { return none }
  }

  end = try input.find('\n')
  line = copy (input[..end].strip_suffix("\r") else input[..end])
  input.remove_range(0, end + 1)
  if line.size <= max_line_size { line } else { none }
}

// A request may wait a long time for the disk, and a departure mustn't wait with it. Later requests
// are read in meanwhile, since a reset may discard any that are still in the socket.
fn watch_for_hang_up(
  edit connection: listener.Connection,
  seat: Seat,
  request: fn() -> Text fails Refusal,
) -> Text {
  tasks.cancel_when_with(edit connection, request, watched => {
    has_left = (watched.wait_for(never_woken, forever, () => false) is :peer_closed) catch reason {
      reason is :aborted and not tasks.is_canceled()
    }

    if has_left { seat.hang_up() }
    _ = tasks.sleep(forever)  // To return would cancel the request.
  })
}

const never_woken = tasks.Notify.new()

// Returns the time by which a client has to be heard from.
fn deadline(follower: Follower, last_heard: MonotonicTime) -> MonotonicTime? {
  match follower.person.role {
    :household => (try follower.unconfirmed_since()) + time_to_confirm
    :volunteer => last_heard + max_volunteer_silence
    :committee => none
  }
}

// Returns none if there's news before a whole line has arrived.
fn next_line(
  edit connection: listener.Connection,
  current_deadline: fn() -> MonotonicTime?,
  key: tasks.Notify,
  has_news: concurrent nonblocking fn() -> Bool,
) -> List<u8>? {
  connection.mark_idle()
  loop {
    by = current_deadline()
    timeout = if by is some(time) { max(time - Clock.monotonic(), 0s) } else { forever }
    match connection.wait_for_more_input_or(key, timeout, has_news) {
      :condition_met => return none

      // A volunteer may have taken the notice to this household meanwhile, which doesn't wake us.
      :timed_out => if current_deadline() == by { fail listener.EndReason.idle }
      :input => {
        // One byte more than the limit may be a CR. Past that, read_line fails without waiting.
        is_too_long = connection.buffered_size() > max_line_size + 1
        if connection.buffered().has('\n') or is_too_long {
          connection.flush()  // Earlier replies shouldn't wait while this request is saved.
          return connection.read_line(max_line_size)
        }
      }
    }
  }
}

// The listener calls this whenever a connection ends, unless handle_connection returned normally.
pub fn send_goodbye(socket: net.Conn, reason: listener.EndReason) {
  match reason {
    :full => _ = Net.write(socket, "BYE full\n")
    :idle => _ = Net.write(socket, "BYE silent\n")
    :too_long => _ = Net.write(socket, "BYE too_long\n")
    :draining => _ = Net.write(socket, "BYE shutdown\n")
    :stopped(_) | :closed | :aborted => {}
  }
}
