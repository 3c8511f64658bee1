// Handles one connection: it reads each line, carries it out, and sends the reply.
import error
import net
import server/listener
import server/rules
import ./protocol { Request }
import ./records { database, Notice, Records }
import ./refusal { Refusal }
import ./village { Village }

const max_line_size = 8_192

pub const options: listener.Options = listener.Options {
  request_read_timeout: 30s,
  shutdown_timeout: 4s,
  files_per_connection: 0,
}

pub fn handle_connection(edit connection: listener.Connection, village: Village) {
  loop {
    connection.mark_idle()  // A shutdown doesn't wait for a connection that is between requests.
    line = connection.read_line(max_line_size)
    reply = run(village, protocol.parse(line)) catch refusal {
      // The client may be speaking another protocol, so its later lines mustn't run as commands.
      if refusal is :unknown { return connection.send("ERR unknown\n") }
      "ERR {refusal.name}"
    }

    connection.send("{reply}\n")
  }
}

fn run(village: Village, request: Request) -> Text {
  match request {
    :publish(neighborhoods, message) => {
      if not neighborhoods.all(name => village.has_neighborhood(name)) {
        fail Refusal.no_neighborhood
      }

      "OK {save(records => records.publish(Notice { neighborhoods, message }))}"
    }
  }
}

// Runs `apply` on a draft of the records, and waits until its edits are on disk.
fn save<T: Copy + Owned>(apply: pure fn(edit Records) -> T fails Refusal uses nothing) -> T {
  database.change(rules.no_caller(), (records, _) => apply(edit records)) catch error.Error(e) {
    Log.line("can't save a change: {e}")
    fail Refusal.down
  }
}

// The listener calls this whenever a connection ends, unless handle_connection returned normally.
pub fn send_goodbye(socket: net.Conn, reason: listener.EndReason) {
  match reason {
    :full => _ = Net.write(socket, "BYE full\n")
    :idle => _ = Net.write(socket, "BYE silent\n")
    :too_long => _ = Net.write(socket, "BYE too_long\n")
    :draining => _ = Net.write(socket, "BYE shutdown\n")
    :stopped(_) | :closed | :aborted => {}
  }
}
