// Starts and stops the real main, on a simulated network, disk and clock. The scenes about what it
// does in between are in behavior/, by subject.
import server/scenarios {
  checkpoint, close, run_command, send_sigterm, set_disk_fault, start, write_bytes, write_file,
}
import ./scenes {
  demo_map, flags, hello, receive, reply_to, send, sign_in, status, token_lines, with_server,
  with_server_on,
}
import ./behavior/riverside { warn_riverside }

with scenarios

// Returns what the server logs as it refuses to start with this file.
fn complaint_about(file: Str, contents: Str) -> Text {
  send_sigterm()
  write_file(file, contents)
  outcome = run_command("{flags} --data data")
  expect outcome.exit_code == 2
  outcome.stderr
}

// ## Starting

test "a mistake in the map stops the server from starting" {
  with_server(() => {
    expect complaint_about("village.txt", "place a\nplace a\n").contains("line 2 of the map")
  })
}

// The demo map, with cruz and bautista in these neighborhoods. They're on lines 27 and 28.
fn map_with_neighborhoods(of_cruz: Str, of_bautista: Str) -> Text {
  demo_map.utf8_lossy()
    .replace("cruz     riverside", "cruz {of_cruz}")
    .replace("bautista riverside", "bautista {of_bautista}")
}

test "a neighborhood that's spelled two ways stops the server from starting" {
  (first, second) = each(("riverside", "Riverside"), ("santo-ni\u{f1}o", "SANTO-NIN\u{303}O"))
  with_server(() => {
    complaint = complaint_about("village.txt", map_with_neighborhoods(first, second))
    expect complaint.contains("line 28 of the map")
    expect complaint.contains(first) and complaint.contains(second)
  })
}

test "names are otherwise compared exactly" {
  map = map_with_neighborhoods("santo-niño", "santo-nino") + "household Cruz riverside plaza\n"
  with_server_on(map, () => {
    sign_in(["kapitan"])
    for name in ["Riverside", "santo-nin\u{303}o"] {
      expect reply_to("kapitan", "PUBLISH {name} Go") == "ERR no_neighborhood"
    }

    _ = send("kapitan", "PUBLISH santo-niño Go\nPUBLISH riverside Go")
    expect status(1) == ["uncovered cruz"]
    expect status(2) == ["uncovered peña", "uncovered ramos", "uncovered Cruz"]
  })
}

test "a mistake in the tokens stops the server from starting" {
  crowd = List.filled_by(201, i => "v{i}")
  (tokens, complaint) = each(
    (token_lines(["crus"], 0), "isn't a household on the map"),
    (token_lines(["ana"], 3), "needs a role"),
    (token_lines(["ana,ben"], 1), "isn't a valid name"),
    (token_lines(["cruz"], 0) + "cruz 1 another-0123456789abcdef\n", "two roles"),
    (token_lines(crowd.map(name => name[..]), 1), "more than 200 volunteers"),
  )
  with_server(() => {
    expect complaint_about("tokens.txt", tokens).contains(complaint)
  })
}

test "a rest that's out of range stops the server from starting" {
  with_server(() => {
    send_sigterm()
    outcome = run_command("{flags} --data data --rest {each("0", "86401", "-1", "1.5", "20s")}")
    expect outcome.exit_code == 2 and outcome.stderr.contains("--rest")
  })
}

test "a map that has lost a closed path or an addressed neighborhood is refused" {
  name = each("bamboo-bridge", "riverside")
  with_server(() => {
    sign_in(["kapitan"])
    _ = send("kapitan", "CLOSE bamboo-bridge\nPUBLISH riverside Go")
    complaint = complaint_about("village.txt", demo_map.utf8_lossy().replace(name, "renamed"))
    expect complaint.contains(name) and complaint.contains("isn't on the map")
  })
}

test "on an edited map, receipts and closed paths go by name, and a new household is addressed" {
  with_server(() => {
    warn_riverside()
    _ = send("ana", "VISITED cruz 1\nVISITED bautista 1")
    expect reply_to("kapitan", "CLOSE bamboo-bridge") == "OK"
    send_sigterm()
    for name in ["kapitan", "ana"] { close(name) }
    additions = "place plaza\nplace hill\npath trail hill plaza 10\nhousehold luna riverside hill\n"
    edited = demo_map.utf8_lossy().replace("place plaza\n", additions).replace("bautista", "dizon")
    write_file("village.txt", edited)
    start([])

    sign_in(["kapitan", "ana"])
    expect send("ana", "OFFER 2 hill").last()
      == "DOOR peña 1 fishpond 460 trail chapel-road steel-bridge"
    expect status(1) == [
      "assigned luna ana", "visited cruz ana", "uncovered dizon", "assigned peña ana",
      "uncovered ramos",
    ]
  })
}

// ## Stopping

test "a shutdown doesn't wait for an idle client" {
  with_server(() => {
    sign_in(["kapitan"])
    since = checkpoint()
    send_sigterm()
    expect since.exit_codes() == [0]
    expect checkpoint().at - since.at < 1000
    expect receive("kapitan") == ["BYE shutdown"]
  })
}

test "a shutdown waits for a request that's being saved" {
  with_server(() => {
    sign_in(["kapitan"])
    set_disk_fault(:slow(2s))
    since = checkpoint()
    expect write_bytes("kapitan", "PUBLISH riverside Go\n", 500ms).bytes().is_empty()
    send_sigterm()
    expect receive("kapitan") == ["OK 1", "BYE shutdown"] and since.exit_codes() == [0]

    set_disk_fault(:ok)
    start([])
    expect hello("cruz") == ["NOTICE 1 riverside Go"]
  })
}
