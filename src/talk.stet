// Handles one connection: it signs the client in, and then answers each line.
import net
import server/listener
import ./commands
import ./people { People, Person }
import ./protocol
import ./village { Village }

const max_line_size = 8_192

pub const options: listener.Options = listener.Options {
  request_read_timeout: 30s,
  shutdown_timeout: 4s,
  files_per_connection: 0,
}

pub fn handle_connection(edit connection: listener.Connection, village: Village, people: People) {
  connection.mark_idle()  // A shutdown doesn't wait for a connection that is between requests.
  line = connection.read_line(max_line_size)
  person = people.sign_in(connection.socket, protocol.parse_hello(line)) catch refusal {
    return connection.send("ERR {refusal.name}\n")
  }

  connection.send("OK {person.role.name} {person.name}\n")
  serve(edit connection, village, person)
}

fn serve(edit connection: listener.Connection, village: Village, person: Person) {
  loop {
    connection.mark_idle()
    line = connection.read_line(max_line_size)
    connection.flush()  // Earlier replies shouldn't wait while this request is saved.
    reply = commands.run(village, person, protocol.parse(line)) catch refusal {
      // The client may be speaking another protocol, so its later lines mustn't run as commands.
      if refusal is :unknown { return connection.send("ERR unknown\n") }
      "ERR {refusal.name}"
    }

    connection.send("{reply}\n")
  }
}

// The listener calls this whenever a connection ends, unless handle_connection returned normally.
pub fn send_goodbye(socket: net.Conn, reason: listener.EndReason) {
  match reason {
    :full => _ = Net.write(socket, "BYE full\n")
    :idle => _ = Net.write(socket, "BYE silent\n")
    :too_long => _ = Net.write(socket, "BYE too_long\n")
    :draining => _ = Net.write(socket, "BYE shutdown\n")
    :stopped(_) | :closed | :aborted => {}
  }
}
