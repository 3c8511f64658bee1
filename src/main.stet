// doorknock --listen HOST:PORT --map FILE --tokens FILE [--data DIR] [--rest SECONDS]
//
// A notice broker that reaches connected households directly, and divides the rest among nearby
// volunteers. README.md describes the protocol.
import cli
import io
import net
import system
import tasks
import server/config
import server/listener
import server/saved_state
import ./closures { Closed }
import ./latest { Latest }
import ./people { People }
import ./presence { Online }
import ./records { database }
import ./saving
import ./stopwatch { Stopwatch }
import ./talk
import ./village { Village }

type RestSeconds = Int where 1 <= it <= 86_400

data Options is cli.Cli {
  listen: net.Address,        // where clients connect
  map: cli.File,              // the village's places, paths and households
  tokens: cli.File,           // who may sign in, and as what
  data: cli.File?,            // the folder for notices, reports and closed paths (data by default)
  rest: RestSeconds = 1_800,  // the seconds that a notice rests at a door after a miss
}

fn read_map(file: cli.File) -> Village {
  village.parse(io.read_text(file.path())) catch e { fail config.exit_error(2, "{e}") }
}

fn run_listener(address: net.Address, map: Village, members: People) {
  has_listened = listener.serve(
    address.host,
    address.port,
    talk.options,
    port => Console.line("listening on {address.line_with_port(port)}"),
    connection => talk.handle_connection(edit connection, map, members),
    talk.send_goodbye,
    background: () => {
      _ = tasks.all(latest.keep_up_to_date, saving.follow_the_clock)
    },
  )
  if not has_listened { tasks.quit(1) }
}

// The exit code is 2 for a bad setting, 3 if the data is in use, 4 if it's damaged, and 1 for any
// other failure.
fn main() {
  system.private_file_modes()  // so that this machine's other users can't read what it saves
  options = cli.read<Options>("doorknock")
  map = Frozen.of(read_map(options.map))
  members = people.load(options.tokens.path(), map)
  data: Path = options.data?.path() else "data"
  with saved_state.Store = database.open_in(data, saved_state.Options {}),
      Online = presence.new(),
      Closed = closures.new() {
    if database.state().name_missing_from(map) is some(name) {
      fail config.exit_error(2, "{name} is closed or has a live notice, but isn't on the map")
    }

    rest = Duration.from_seconds(options.rest)
    with Stopwatch = stopwatch.start(database.state().last_reading, rest),
        Latest = latest.new(map) {
      database.upkeep().run(() => run_listener(options.listen, map, members))
    }
  }
}
