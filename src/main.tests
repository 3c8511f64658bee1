// These tests run the real main on a simulated network, disk and clock.
import server/scenarios {
  checkpoint, close, move_clock, power_loss, run_command, send_sigterm, set_disk_fault, start, wait,
  write_bytes, write_file,
}
import ./scenes {
  demo_map, flags, hello, receive, reply_to, send, sign_in, status, token_lines, token_of,
  wait_until, with_rest, with_server, with_server_on,
}
import ./behavior/riverside {
  after_missing_cruz, expect_ana_to_keep_cruz, list_after_rest, list_during_rest,
  send_ana_over_the_bridge, warn_riverside, with_ana_going_to,
}

with scenarios

// Returns what the server logs as it refuses to start with this file.
fn complaint_about(file: Str, contents: Str) -> Text {
  send_sigterm()
  write_file(file, contents)
  outcome = run_command("{flags} --data data")
  expect outcome.exit_code == 2
  outcome.stderr
}

// ## Starting

test "a mistake in the map stops the server from starting" {
  with_server(() => {
    expect complaint_about("village.txt", "place a\nplace a\n").contains("line 2 of the map")
  })
}

// The demo map, with cruz and bautista in these neighborhoods. They're on lines 27 and 28.
fn map_with_neighborhoods(of_cruz: Str, of_bautista: Str) -> Text {
  demo_map.utf8_lossy()
    .replace("cruz     riverside", "cruz {of_cruz}")
    .replace("bautista riverside", "bautista {of_bautista}")
}

test "a neighborhood that's spelled two ways stops the server from starting" {
  (first, second) = each(("riverside", "Riverside"), ("santo-ni\u{f1}o", "SANTO-NIN\u{303}O"))
  with_server(() => {
    complaint = complaint_about("village.txt", map_with_neighborhoods(first, second))
    expect complaint.contains("line 28 of the map")
    expect complaint.contains(first) and complaint.contains(second)
  })
}

test "names are otherwise compared exactly" {
  map = map_with_neighborhoods("santo-niño", "santo-nino") + "household Cruz riverside plaza\n"
  with_server_on(map, () => {
    sign_in(["kapitan"])
    for name in ["Riverside", "santo-nin\u{303}o"] {
      expect reply_to("kapitan", "PUBLISH {name} Go") == "ERR no_neighborhood"
    }

    _ = send("kapitan", "PUBLISH santo-niño Go\nPUBLISH riverside Go")
    expect status(1) == ["uncovered cruz"]
    expect status(2) == ["uncovered peña", "uncovered ramos", "uncovered Cruz"]
  })
}

test "a mistake in the tokens stops the server from starting" {
  crowd = List.filled_by(201, i => "v{i}")
  (tokens, complaint) = each(
    (token_lines(["crus"], 0), "isn't a household on the map"),
    (token_lines(["ana"], 3), "needs a role"),
    (token_lines(["ana,ben"], 1), "isn't a valid name"),
    (token_lines(["cruz"], 0) + "cruz 1 another-0123456789abcdef\n", "two roles"),
    (token_lines(crowd.map(name => name[..]), 1), "more than 200 volunteers"),
  )
  with_server(() => {
    expect complaint_about("tokens.txt", tokens).contains(complaint)
  })
}

test "a rest that's out of range stops the server from starting" {
  with_server(() => {
    send_sigterm()
    outcome = run_command("{flags} --data data --rest {each("0", "86401", "-1", "1.5", "20s")}")
    expect outcome.exit_code == 2 and outcome.stderr.contains("--rest")
  })
}

test "a map that has lost a closed path or an addressed neighborhood is refused" {
  name = each("bamboo-bridge", "riverside")
  with_server(() => {
    sign_in(["kapitan"])
    _ = send("kapitan", "CLOSE bamboo-bridge\nPUBLISH riverside Go")
    complaint = complaint_about("village.txt", demo_map.utf8_lossy().replace(name, "renamed"))
    expect complaint.contains(name) and complaint.contains("isn't on the map")
  })
}

test "on an edited map, receipts and closed paths go by name, and a new household is addressed" {
  with_server(() => {
    warn_riverside()
    _ = send("ana", "VISITED cruz 1\nVISITED bautista 1")
    expect reply_to("kapitan", "CLOSE bamboo-bridge") == "OK"
    send_sigterm()
    for name in ["kapitan", "ana"] { close(name) }
    additions = "place plaza\nplace hill\npath trail hill plaza 10\nhousehold luna riverside hill\n"
    edited = demo_map.utf8_lossy().replace("place plaza\n", additions).replace("bautista", "dizon")
    write_file("village.txt", edited)
    start([])

    sign_in(["kapitan", "ana"])
    expect send("ana", "OFFER 2 hill").last()
      == "DOOR peña 1 fishpond 460 trail chapel-road steel-bridge"
    expect status(1) == [
      "assigned luna ana", "visited cruz ana", "uncovered dizon", "assigned peña ana",
      "uncovered ramos",
    ]
  })
}

// ## Stopping

test "a shutdown doesn't wait for an idle client" {
  with_server(() => {
    sign_in(["kapitan"])
    since = checkpoint()
    send_sigterm()
    expect since.exit_codes() == [0]
    expect checkpoint().at - since.at < 1000
    expect receive("kapitan") == ["BYE shutdown"]
  })
}

test "a shutdown waits for a request that's being saved" {
  with_server(() => {
    sign_in(["kapitan"])
    set_disk_fault(:slow(2s))
    since = checkpoint()
    expect write_bytes("kapitan", "PUBLISH riverside Go\n", 500ms).bytes().is_empty()
    send_sigterm()
    expect receive("kapitan") == ["OK 1", "BYE shutdown"] and since.exit_codes() == [0]

    set_disk_fault(:ok)
    start([])
    expect hello("cruz") == ["NOTICE 1 riverside Go"]
  })
}

// ## Rests, restarts and the clock

// Cuts the power for this long.
fn go_down_for(time: Duration, clock_step: Duration = 0s) {
  power_loss()
  move_clock(clock_step)
  wait(time)
  start([])
}

// Ana signs in, and is sent to Cruz between these two lengths of time.
fn expect_cruz_back(earliest: Duration, latest: Duration, since: MonotonicTime) {
  sign_in(["ana"])
  expect send("ana", "OFFER 5 landing") == ["OK"] + list_during_rest
  wait_until(earliest - 200ms, since)
  expect receive("ana") == []
  wait_until(latest - 200ms, since)
  expect receive("ana") == list_after_rest
}

// Runs the scene after Ana has missed Cruz, and passes it the time from just before that.
fn timed_from_miss(scene: fn(MonotonicTime)) {
  with_rest(20, () => {
    warn_riverside()
    wait(30s)
    miss = Clock.monotonic()
    expect reply_to("ana", "MISSED cruz 1") == "OK"
    close("ana")
    scene(miss)
  })
}

test "a miss survives a power failure, and its rest runs on meanwhile" {
  timed_from_miss(miss => {
    close("kapitan")
    go_down_for(10s)
    expect hello("kapitan")[1..]
      == ["UNCOVERED 1 4 cruz bautista peña ramos", "UNANSWERED 1 1 cruz"]
    sign_in(["ana"])
    expect send("ana", "OFFER 5 school").map(line => line.words().list().first_items(2).join(" "))
      == ["OK", "DOORS 2", "DOOR bautista", "DOOR peña"]
    expect send("ana", "MISSED cruz 1") == ["OK"]  // It's still a repeat, so she hasn't moved.

    wait_until(19_750ms, miss)
    expect receive("ana") == []
    expect receive("ana").first_items(2)
      == ["DOORS 3", "DOOR cruz 1 landing 320 school-road bamboo-bridge"]
  })
}

test "a rest can end while the server is down" {
  timed_from_miss(_ => {
    go_down_for(20s)
    sign_in(["ana"])
    expect send("ana", "OFFER 5 landing") == ["OK"] + list_after_rest
  })
}

test "setting the clock while the server runs doesn't change a rest, even after a restart" {
  step = each(-1h, -5s, 1h)
  is_restarted = each(false, true)
  timed_from_miss(miss => {
    move_clock(step)
    wait(2s)
    if is_restarted { go_down_for(5s) }
    expect_cruz_back(19_900ms, 20_500ms, miss)
  })
}

test "if the clock is set back while the server is down, one whole rest remains at most" {
  timed_from_miss(_ => {
    go_down_for(5s, clock_step: -1h)
    back = Clock.monotonic()
    wait(5s)
    go_down_for(5s)  // This doesn't begin it again.
    expect_cruz_back(19s, 20_500ms, back)
  })
}

test "a rest ends even if the clock is set back and the disk is full" {
  timed_from_miss(miss => {
    set_disk_fault(:full)
    move_clock(-1h)
    expect_cruz_back(19_900ms, 20_500ms, miss)
  })
}

// ## Going to a door

test "a volunteer keeps the door that they're going to when another comes nearer" {
  with_ana_going_to("cruz", () => {
    for name in ["ana", "ben", "kapitan"] { expect receive(name) == [] }
    expect_ana_to_keep_cruz()

    expect send("ben", "GOING cruz") == ["ERR not_yours"]
    expect send("ana", "VISITED cruz 1") == ["OK", "DOORS 0"]
    expect receive("ben") == []
      and status(1)[1..3] == ["assigned bautista ben", "assigned peña ben"]
  })
}

test "a door that's kept is on the list once, however much room is left" {
  doors = each(50, 5)
  with_server(() => {
    warn_riverside()
    expect reply_to("ana", "OFFER {doors} school") == "OK" and send("ana", "GOING peña") == ["OK"]
    expect reply_to("ben", "OFFER 3 landing") == "OK"
    expect send("kapitan", "STATUS 1").last_items(5) == [
      "OK 4",
      "assigned cruz ben",
      "assigned bautista ben",
      "assigned peña ana",
      "uncovered ramos",
    ]
    expect receive("ana")
      == ["DOORS 1", "DOOR peña 1 fishpond 570 school-road bamboo-bridge river-walk"]
  })
}

test "naming another door replaces the first, and a refusal replaces nothing" {
  with_ana_going_to("cruz", () => {
    expect send("ana", "GOING bautista\nGOING bautista\nGOING peña")
      == ["OK", "OK", "ERR not_yours"]
    expect send("ben", "OFFER 2 landing")
      == ["OK", "DOORS 2", "DOOR cruz 1 landing 0", "DOOR peña 1 fishpond 250 river-walk"]
    expect receive("ana") == ["DOORS 1", "DOOR bautista 1 landing 320 school-road bamboo-bridge"]
  })
}

test "the door is kept when nearer ones turn up, and through a new offer" {
  with_ana_going_to("bautista", () => {
    expect reply_to("kapitan", "PUBLISH poblacion Stay") == "OK 2"
    expect receive("ana") == [
      "NOTICE 2 poblacion Stay",
      "DOORS 2",
      "DOOR reyes 2 school 0",
      "DOOR bautista 1 landing 320 school-road bamboo-bridge",
    ]
    expect send("ana", "OFFER 1 plaza")
      == ["OK", "DOORS 1", "DOOR bautista 1 landing 120 bamboo-bridge"]
  })
}

test "the door is kept through a report on the way" {
  verb = each("VISITED", "MISSED")
  with_server(() => {
    send_ana_over_the_bridge()
    expect send("ana", "OFFER 3 school\nGOING peña").count(line => line == "OK") == 2
    expect send("ana", "{verb} cruz 1")
      == ["OK", "DOORS 2", "DOOR bautista 1 landing 0", "DOOR peña 1 fishpond 250 river-walk"]
    expect send("ben", "OFFER 1 fishpond") == ["OK"] and receive("ana") == []
    expect status(1)[1..3] == ["assigned bautista ana", "assigned peña ana"]
  })
}

test "a door whose phone confirms comes back as an ordinary one" {
  with_ana_going_to("cruz", () => {
    expect hello("cruz") + send("cruz", "GOT 1") == ["NOTICE 1 riverside Go", "OK"]
    close("cruz")
    expect status(1)[1..3] == ["assigned bautista ana", "assigned peña ana"]
    expect reply_to("kapitan", "PUBLISH riverside Go now") == "OK 2"
    expect status(2).first_items(2) == ["assigned cruz ana", "assigned bautista ana"]

    _ = receive("ana")
    expect send("ben", "OFFER 2 landing").last_items(3)
      == ["DOORS 2", "DOOR cruz 2 landing 0", "DOOR bautista 1,2 landing 0"]
    expect receive("ana")
      == ["DOORS 1", "DOOR peña 1,2 fishpond 570 school-road bamboo-bridge river-walk"]
  })
}

test "however else the door leaves the list, it comes back as an ordinary one" {
  (name, away, back) = each(
    ("ana", "OFFER 0 school", "PING"),
    ("ana", "OFFER 2 islet", "PING"),
    ("ana", "OFFER 1 school\nVISITED peña 1", "PING"),
    ("ana", "VISITED ramos 1", "PING"),
    ("ana", "MISSED cruz 1", "RETRY cruz"),
    ("kapitan", "CLOSE school-road", "OPEN school-road"),
    ("kapitan", "END 1", "PUBLISH riverside Go"),
  )
  with_ana_going_to("cruz", () => {
    _ = send(name, away) + send("kapitan", back) + send("ana", "OFFER 2 school")
    notice = if away == "END 1" { 2 } else { 1 }
    expect status(notice)[0] == "assigned cruz ana"
    _ = send("ben", "OFFER 2 landing")
    expect status(notice)[0] == "assigned cruz ben"
  })
}

test "a GOING doesn't outlast its connection" {
  with_ana_going_to("cruz", () => {
    _ = send("new", "HELLO {token_of("ana")}\nOFFER 2 school")
    expect status(1)[0] == "assigned cruz ana"
    expect send("ben", "OFFER 1 landing") == ["OK", "DOORS 1", "DOOR cruz 1 landing 0"]
  })
}

test "the door is kept through a detour, and through a visit that leaves a notice to bring" {
  with_ana_going_to("cruz", () => {
    _ = send("kapitan", "CLOSE bamboo-bridge\nPUBLISH riverside Now")
    expect send("ana", "OFFER 1 school").last()
      == "DOOR cruz 1,2 landing 900 school-road chapel-road steel-bridge river-walk"
    expect send("ana", "OFFER 2 school\nVISITED cruz 1").last() == "DOOR cruz 2 landing 0"
    expect send("ana", "OFFER 1 fishpond").last() == "DOOR cruz 2 landing 250 river-walk"
  })
}

test "a tried door is kept until an untried one would be uncovered, and is then an ordinary door" {
  after_missing_cruz(() => {
    wait(20s)
    _ = send("ben", "OFFER 2 school")
    expect send("ana", "GOING cruz\nOFFER 1 landing").last_items(2)
      == ["DOORS 1", "DOOR cruz 1 landing 0"]
    expect status(1).first_items(3)
      == ["assigned cruz ana missed 1", "assigned bautista ben", "assigned peña ben"]

    _ = send("ben", "OFFER 1 school")
    expect status(1).first_items(3)
      == ["uncovered cruz missed 1", "assigned bautista ana", "assigned peña ben"]

    _ = send("ana", "OFFER 3 landing") + send("ben", "OFFER 2 school")
    expect status(1)[0] == "assigned cruz ana missed 1"
    expect send("ana", "OFFER 1 landing").last() == "DOOR bautista 1 landing 0"
  })
}

test "the door is kept if others take it away and put it back while a report is being saved" {
  with_rest(1, () => {
    warn_riverside()
    sign_in(["garcia"])
    expect reply_to("garcia", "MISSED peña 1") == "OK"
    wait(1s)
    _ = send("ben", "OFFER 1 landing") + send("ana", "OFFER 2 school")
    expect send("ana", "GOING peña") == ["OK"]

    // While Ben has no offer, Ana's room is needed for the untried doors.
    set_disk_fault(:slow(2s))
    expect send("ana", "VISITED bautista 1") == []
    _ = send("new", "HELLO {token_of("ben")}") + send("new", "OFFER 1 landing")
    wait(5s)
    expect receive("ana") == ["OK", "DOORS 1", "DOOR peña 1 fishpond 250 river-walk"]

    _ = send("garcia", "OFFER 1 fishpond")
    expect status(1)[2] == "assigned peña ana missed 1"
  })
}

test "a GOING needs a door on the sender's list, but no disk" {
  with_server(() => {
    send_ana_over_the_bridge()
    expect send("ana", "GOING nope\nGOING santos\nGOING\nGOING cruz 1")
      == ["ERR no_household", "ERR not_yours", "ERR bad", "ERR bad"]
    expect send("kapitan", "GOING cruz") == ["ERR forbidden"]
    expect send("ben", "GOING cruz") == ["ERR not_yours"]

    set_disk_fault(:full, optional: true)
    expect send("ana", "GOING cruz") == ["OK"]
    expect_ana_to_keep_cruz()
  })
}
