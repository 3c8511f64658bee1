// Helpers for tests that run the real main. Each connection is named after the person who uses it.
import server/scenarios { close, power_loss, start, wait, write_bytes }
import ./main

pub const demo_map: [u8] = embed "../demo/village.txt"
pub const flags = "--listen 127.0.0.1:8090 --map village.txt --tokens tokens.txt"

pub fn token_of(name: Str) -> Text { "{name}-0123456789abcdef" }

pub fn token_lines(names: [Str], role_code: Int) -> Text {
  names.map(name => "{name} {role_code} {token_of(name)}\n").join("")
}

pub fn with_server(scene: fn()) { with_server_on(demo_map, scene) }

// Runs the scene with `--rest` at this many seconds.
pub fn with_rest(seconds: Int, scene: fn()) { with_server_on(demo_map, "--rest {seconds}", scene) }

// Two households with no phone, garcia and bautista, have namesakes in other roles.
pub fn with_server_on(map: [u8], more_flags: Str = "", scene: fn()) {
  tokens = token_lines(["santos", "reyes", "cruz", "peña"], 0)
    + token_lines(["ana", "ben", "garcia"], 1)
    + token_lines(["kapitan", "kagawad", "bautista"], 2)
  settings = "{flags} {more_flags}"
  scenarios.run(
    main.main,
    settings: settings.words().list(),
    files: [("village.txt", map), ("tokens.txt", tokens.bytes)],
    scene,
  )
}

// Sends a line on the named connection, which stays open, and returns the lines that arrive.
pub fn send(connection: Str, line: Str) -> List<Text> { exchange(connection, "{line}\n") }

pub fn receive(connection: Str) -> List<Text> { exchange(connection, "") }

pub fn exchange(connection: Str, text: Str) -> List<Text> {
  write_bytes(connection, text, 200ms).bytes().utf8_lossy().lines().map(line => copy line)
}

// Signs in, and returns the lines that follow the reply.
pub fn hello(name: Str) -> List<Text> {
  var lines = send(name, "HELLO {token_of(name)}")
  expect lines.remove(0).ends_with(" {name}")
  lines
}

pub fn sign_in(names: [Str]) {
  for name in names { _ = hello(name) }
}

// Sends a request, and returns just the first line of its reply.
pub fn reply_to(connection: Str, request: Str) -> Text {
  send(connection, request).first_where(line => line.starts_with("OK") or line.starts_with("ERR"))
    else "no reply"
}

// Returns the committee's listing of a notice.
pub fn status(notice: Int) -> List<Text> {
  send("kapitan", "STATUS {notice}").filter(line => line[0] is 'a'..='z')
}

// Signs in, and returns the paths that they're told are closed.
pub fn paths_closed_at_sign_in(name: Str) -> List<Text> {
  hello(name).filter_map(line => line.strip_prefix("CLOSED ").map(path => copy path))
}

pub fn wait_until(time: Duration, since: MonotonicTime) { wait(since + time - Clock.monotonic()) }

// Cuts the power, and starts the server again. The named clients notice that it has gone.
pub fn restart(connected: [Str]) {
  power_loss()
  for name in connected { close(name) }
  start([])
}
