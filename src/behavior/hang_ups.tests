// Clients that hang up, stop reading or are replaced while their requests are waiting.
import tasks
import server/scenarios { close, DiskFault, set_disk_fault, wait, write_bytes }
import /src/scenes {
  demo_map, hello, paths_closed_at_sign_in, receive, reply_to, restart, send, sign_in, status,
  token_of, with_server, with_server_on,
}
import ./riverside { send_ana_over_the_bridge, warn_riverside }

with scenarios

// Sends the lines in one write, and closes the connection without reading.
fn send_and_hang_up(name: Str, lines: [Text]) {
  _ = write_bytes(name, lines.map(line => "{line}\n").join(""), 0s)
  close(name)
}

// ## Hanging up

test "someone who hangs up during a slow save has left at once, and the save goes on" {
  with_server(() => {
    sign_in(["peña"])
    warn_riverside()
    _ = send("ana", "OFFER 3 landing") + send("ben", "OFFER 3 school") + receive("peña")
    set_disk_fault(:slow(10s))
    expect send("ana", "VISITED cruz 1") == [] and send("peña", "GOT 1") == []
    for name in ["ana", "peña"] { close(name) }
    expect status(1)
      == ["assigned cruz ben", "assigned bautista ben", "assigned peña ben", "uncovered ramos"]

    wait(30s)
    expect status(1)
      == ["visited cruz ana", "assigned bautista ben", "sent peña confirmed", "uncovered ramos"]
  })
}

test "a volunteer who sends some lines and closes their side gets every reply, and keeps no door" {
  with_server(() => {
    warn_riverside()
    set_disk_fault(:slow(10s))
    :ok(socket) = Net.connect("127.0.0.1", scenarios.port) else panic("the server is listening")
    _ = Net.write(
      socket,
      "HELLO {token_of("ana")}\nVISITED cruz 1\nOFFER 3 landing\nVISITED peña 1\n",
    )
    Net.shutdown(socket)
    wait(15s)
    expect status(1).first_items(3) == ["visited cruz ana", "uncovered bautista", "uncovered peña"]

    var received = List<u8>()
    while Net.read(socket, edit received, 1_000) is :ok(_) {}
    expect received.utf8_lossy().lines().count(line => line == "OK") == 3
    expect status(1)[2] == "visited peña ana"
  })
}

test "closures that are sent together all count, though their sender hangs up" {
  fault = each(DiskFault.ok, DiskFault.slow(1s))
  with_server(() => {
    send_ana_over_the_bridge()
    set_disk_fault(fault)
    send_and_hang_up("kapitan", ["CLOSE steel-bridge", "CLOSE river-walk", "CLOSE bamboo-bridge"])
    wait(5s)
    news = receive("ana")
    expect news.count(line => line.starts_with("CLOSED ")) == 3 and news.last() == "DOORS 0"
    restart(["ana"])
    expect paths_closed_at_sign_in("ana") == ["bamboo-bridge", "river-walk", "steel-bridge"]
  })
}

test "reports that are sent together all count, and no offer outlasts their sender" {
  with_server(() => {
    warn_riverside()
    expect reply_to("kapitan", "PUBLISH poblacion Stay") == "OK 2"
    send_and_hang_up("ana", [
      "VISITED cruz 1", "VISITED bautista 1", "MISSED peña 1", "OFFER 5 school",
    ])
    wait(1s)
    expect status(1)
      == ["visited cruz ana", "visited bautista ana", "uncovered peña missed 1", "uncovered ramos"]
    expect status(2) == ["uncovered santos", "uncovered reyes", "uncovered garcia"]
  })
}

test "confirmations that are sent together all count, even behind one that's refused" {
  with_server(() => {
    sign_in(["kapitan"])
    _ = send("kapitan", "PUBLISH riverside Go\nPUBLISH riverside Now\nPUBLISH riverside Stay")
    sign_in(["cruz"])
    send_and_hang_up("cruz", ["GOT 1", "GOT 9", "GOT 2", "GOT 3"])
    wait(1s)
    for id in 1..=3 { expect status(id)[0] == "sent cruz confirmed" }

    restart(["kapitan"])
    sign_in(["kapitan"])
    for id in 1..=3 { expect status(id)[0] == "sent cruz confirmed" }
  })
}

test "an offer that's waiting when its sender hangs up takes nobody's door, even for a moment" {
  with_server(() => {
    warn_riverside()
    _ = send("ben", "OFFER 1 school")
    set_disk_fault(:slow(2s))
    send_and_hang_up("ana", [
      "MISSED ramos 1", "MISSED ramos 1", "PING", "OFFER 5 landing", "VISITED peña 1",
    ])
    wait(10s)
    expect receive("ben") == []
    expect status(1)[..3] == ["assigned cruz ben", "uncovered bautista", "visited peña ana"]
  })
}

// The simulated network takes a millisecond, and loses what the server hasn't read at a reset. So
// the reset comes a few turns after the requests do. At one of those turns no request is running,
// and only a failed write shows that she has gone.
test "someone whose connection is reset has left before the rest of their requests are saved" {
  turns = each(1..=8)
  with_server(() => {
    sign_in(["kapitan", "ben"])
    expect reply_to("kapitan", "PUBLISH riverside Go") == "OK 1"
    :ok(ana) = Net.connect("127.0.0.1", scenarios.port) else panic("the server is listening")
    _ = Net.write(ana, "HELLO {token_of("ana")}\nOFFER 3 landing\n")
    expect receive("ben") == ["NOTICE 1 riverside Go"] and send("ben", "OFFER 1 school") == ["OK"]
    set_disk_fault(:slow(2s))

    // To close with a reply unread resets the connection.
    _ = Net.write(ana, "PING\n")
    wait(10ms)
    _ = Net.write(ana, "PING\nVISITED peña 1\nVISITED bautista 1\n")
    _ = tasks.sleep(1ms)
    for _ in 0..turns { _ = tasks.sleep(0s) }
    Net.close(ana)
    wait(1s)
    expect receive("ben") == ["DOORS 1", "DOOR cruz 1 landing 320 school-road bamboo-bridge"]
    expect send("kapitan", "STATUS 1").last_items(5)
      == ["OK 4", "assigned cruz ben", "uncovered bautista", "uncovered peña", "uncovered ramos"]

    wait(5s)
    expect status(1)
      == ["assigned cruz ben", "visited bautista ana", "visited peña ana", "uncovered ramos"]
  })
}

type Batched = publish | ping | status | forbidden | blank | nonsense | too_long
type Batch = List<Batched> where it.size <= 8
type Parting = closes | closes_their_side | closes_with_news_unread

// Each request that counts leaves a notice, so the notices show which were carried out, and in what
// order. The first waits for the disk, and the others arrive with it or while it does.
test "every whole request is carried out in order, however its sender hangs up" (
  batch: Batch,
  parting: Parting,
  is_in_one_write: Bool,
) {
  var lines = "", expected: List<Text> = ["NOTICE 1 riverside First"], has_ended = false
  for at, request in batch {
    lines.add(match request {
      :publish => "PUBLISH riverside Bulletin {at}\r\n"
      :ping => "PING\n"
      :status => "STATUS 1\n"
      :forbidden => "OFFER 1 plaza\n"
      :blank => " \r\n"
      :nonsense => "HI\n"
      :too_long => "{"PING".pad_end(8_193)}\n"
    })

    has_ended = has_ended or request is :nonsense | :too_long
    if request is :publish and not has_ended {
      expected.push("NOTICE {expected.size + 1} riverside Bulletin {at}")
    }
  }

  lines.add("PUBLISH riverside Cut o")
  with_server(() => {
    set_disk_fault(:slow(100ms))
    :ok(socket) = Net.connect("127.0.0.1", scenarios.port) else panic("the server is listening")
    _ = Net.write(socket, "HELLO {token_of("kapitan")}\n")
    wait(10ms)
    var greeting = List<u8>()
    if parting is not :closes_with_news_unread { _ = Net.read(socket, edit greeting, 100) }

    _ = Net.write(socket, "PUBLISH riverside First\n{if is_in_one_write { lines } else { "" }}")
    wait(10ms)
    if not is_in_one_write { _ = Net.write(socket, lines) }
    wait(10ms)
    if parting is :closes_their_side { Net.shutdown(socket) } else { Net.close(socket) }
    wait(2s)
    expect hello("cruz") == expected
  })
}

// ## Not reading

test "a phone that has stopped reading delays nobody, and doesn't stay listed as sent" {
  with_server(() => {
    sign_in(["kapitan", "santos", "reyes"])
    long_text = "!".repeat(1_990)
    for id in 1..=40 {
      expect reply_to("kapitan", "PUBLISH poblacion {long_text}{id}") == "OK {id}"
      expect receive("reyes").last() == "NOTICE {id} poblacion {long_text}{id}"
      if id < 40 { expect reply_to("kapitan", "END {id}") == "OK" }
    }

    expect status(40)[0] == "sent santos unconfirmed"
    wait(30s)
    expect status(40).first_items(2) == ["uncovered santos", "sent reyes unconfirmed"]
  })
}

test "a closure that has arrived counts when its sender is dropped for not reading" {
  upland = List.filled_by(4_900, i => "household h{i} upland islet\n").join("")
  with_server_on(demo_map.utf8_lossy() + upland, () => {
    sign_in(["kapitan"])
    expect reply_to("kapitan", "PUBLISH upland Go") == "OK 1"
    sign_in(["ana"])
    _ = write_bytes("kapitan", "STATUS 1\n".repeat(400) + "CLOSE bamboo-bridge\n", 0s)
    wait(29s)
    expect receive("ana") == []
    wait(2s)
    expect receive("ana") == ["CLOSED bamboo-bridge"]
  })
}

// ## Being replaced

test "a newer sign-in drops what was waiting when an older connection hung up" {
  with_server(() => {
    warn_riverside()
    set_disk_fault(:slow(2s))
    send_and_hang_up("ana", ["cruz", "bautista", "peña", "ramos"].map(name => "VISITED {name} 1"))
    wait(5s)
    sign_in(["ana"])
    wait(10s)
    expect status(1)
      == ["visited cruz ana", "visited bautista ana", "visited peña ana", "uncovered ramos"]
  })
}

test "a replaced connection's waiting requests don't run" {
  with_server(() => {
    warn_riverside()
    set_disk_fault(:slow(2s))
    expect send("ana", "VISITED ramos 1\nOFFER 5 landing\nVISITED peña 1") == []
    _ = send("new", "HELLO {token_of("ana")}")
    wait(10s)
    expect receive("ana") == ["OK", "BYE replaced"]
    expect status(1)
      == ["uncovered cruz", "uncovered bautista", "uncovered peña", "visited ramos ana"]
  })
}

test "a replaced connection's report is saved, and leaves the newer one's offer as it is" {
  with_server(() => {
    warn_riverside()
    _ = send("kapitan", "PUBLISH poblacion Go\nCLOSE steel-bridge\nCLOSE bamboo-bridge")
    set_disk_fault(:slow(2s))
    _ = send("ana", "VISITED cruz 1")
    _ = send("new", "HELLO {token_of("ana")}")
    expect send("new", "OFFER 2 plaza").last() == "DOOR reyes 2 school 200 school-road"

    wait(10s)
    expect receive("new") == []
    expect status(1).first_items(2) == ["visited cruz ana", "uncovered bautista"]
  })
}

test "a replaced connection's miss uses no door of the newer one, even if that resends it" {
  with_server(() => {
    warn_riverside()
    set_disk_fault(:slow(2s))
    expect send("ana", "MISSED cruz 1") == []
    _ = send("new", "HELLO {token_of("ana")}")
    _ = send("new", "OFFER 1 fishpond")
    expect send("new", "MISSED cruz 1") == []

    wait(10s)
    expect receive("new") == ["OK"]
    expect status(1).first_items(3)
      == ["uncovered cruz missed 1", "uncovered bautista", "assigned peña ana"]
  })
}
