// These tests run the real main on a simulated network, disk and clock.
import tasks
import server/scenarios { checkpoint, power_loss, send_sigterm, start, write_bytes }

with scenarios

const demo_map: [u8] = embed "../demo/village.txt"

fn with_server(scene: fn()) {
  scenarios.run(
    main,
    settings: ["--listen", "127.0.0.1:8090", "--map", "village.txt"],
    files: [("village.txt", demo_map)],
    scene,
  )
}

// Sends a line on the named connection, which stays open, and returns the lines that arrive.
fn send(connection: Str, line: Str) -> List<Text> { exchange(connection, "{line}\n") }

fn receive(connection: Str) -> List<Text> { exchange(connection, "") }

fn exchange(connection: Str, text: Str) -> List<Text> {
  write_bytes(connection, text, 200ms).bytes().utf8_lossy().lines().map(line => copy line)
}

// ## Publishing

test "a notice keeps its number through a power failure, and publishing it again adds nothing" {
  with_server(() => {
    expect send("before", "PUBLISH riverside,poblacion Go") == ["OK 1"]
    power_loss()
    start([])
    expect send("after", "PUBLISH poblacion,riverside Go") == ["OK 1"]
    expect send("after", "PUBLISH poblacion Go") == ["OK 2"]
  })
}

test "notices that are published at once get different numbers" {
  with_server(() => {
    replies =
      simulate(only: [], () => tasks.map_index(2, i => send("c{i}", "PUBLISH poblacion {i}")))
    expect replies.map(lines => lines[0]).sorted() == ["OK 1", "OK 2"]
  })
}

test "a misspelled neighborhood refuses the whole notice" {
  with_server(() => {
    expect send("kapitan", "PUBLISH poblacion,riversid Go") == ["ERR no_neighborhood"]
    expect send("kapitan", "PUBLISH poblacion Go") == ["OK 1"]
  })
}

// ## Connections

test "a line that isn't a command closes the connection, and the lines after it aren't run" {
  with_server(() => {
    reply = write_bytes("stranger", "HI\nPUBLISH poblacion Stay\n", 1s)
    expect reply.bytes() == "ERR unknown\n" and reply.is_closed()
    expect send("kapitan", "PUBLISH poblacion Go") == ["OK 1"]
  })
}

test "a shutdown doesn't wait for an idle client" {
  with_server(() => {
    expect send("kapitan", "PUBLISH poblacion") == ["ERR bad"]
    since = checkpoint()
    send_sigterm()
    expect since.exit_codes() == [0]
    expect checkpoint().at - since.at < 1000
    expect receive("kapitan") == ["BYE shutdown"]
  })
}
