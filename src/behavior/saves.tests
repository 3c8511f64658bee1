// What people see while a save is slow, or when it fails. paths.tests has more for closures.
import server/scenarios { set_disk_fault, wait }
import /src/scenes {
  exchange, hello, receive, reply_to, send, sign_in, status, token_of, with_server,
}
import ./riverside { after_missing_cruz, warn_riverside }

with scenarios

test "a reply doesn't wait for a later request to be saved" {
  with_server(() => {
    warn_riverside()
    set_disk_fault(:slow(2s))
    expect send("ana", "PING\nVISITED cruz 1") == ["OK"]
  })
}

test "requests that arrive during slow saves are all answered, however long that takes" {
  with_server(() => {
    sign_in(["kapitan"])
    set_disk_fault(:slow(10s))
    for text in ["RETRY cruz\n", "RETRY cruz\nRET", "RY cruz\n", "RETRY cruz\nRETRY cruz\nPI"] {
      expect exchange("kapitan", text) == []
    }

    wait(55s)
    expect send("kapitan", "NG") == ["OK", "OK", "OK", "OK", "OK", "OK"]
    expect send("kapitan", "RETRY cruz") + send("kapitan", "HI") == []
    wait(11s)
    expect receive("kapitan") == ["OK", "ERR unknown"]
  })
}

test "a report that's being saved holds up no listing, and uses no door until it's saved" {
  with_server(() => {
    warn_riverside()
    _ = send("ana", "OFFER 1 plaza")
    set_disk_fault(:slow(5s))
    expect send("ana", "VISITED cruz 1") == []
    expect status(1).first_items(2) == ["assigned cruz ana", "uncovered bautista"]
    wait(10s)
    expect receive("ana") == ["OK", "DOORS 0"]
  })
}

test "while a change is being saved, only a closure shows, and a repeat isn't answered" {
  (first, second, request) = each(
    ("kapitan", "kagawad", "PUBLISH poblacion Now"),
    ("kapitan", "kagawad", "CLOSE river-walk"),
    ("kapitan", "kagawad", "OPEN school-road"),
    ("ana", "ben", "VISITED peña 1"),
    ("cruz", "cruz again", "GOT 1"),
  )
  with_server(() => {
    warn_riverside()
    expect reply_to("kapitan", "CLOSE school-road") == "OK"
    sign_in(["kagawad", "cruz"])
    for name in ["ana", "ben"] { expect receive(name) == ["CLOSED school-road"] }
    news: List<Text> = if request.starts_with("CLOSE") { ["CLOSED river-walk"] } else { [] }
    set_disk_fault(:slow(5s))
    expect send(first, request) == []
    if second == "cruz again" { _ = send(second, "HELLO {token_of("cruz")}") }
    expect send(second, request) == news
    expect hello("bautista")
      == ["NOTICE 1 riverside Go"]
        + news
        + ["CLOSED school-road", "UNCOVERED 1 4 cruz bautista peña ramos"]

    wait(20s)
    for name in [first, second] { expect receive(name).any(line => line.starts_with("OK")) }
  })
}

test "a resent miss that a RETRY overtakes counts, and uses a door" {
  after_missing_cruz(() => {
    _ = send("ana", "OFFER 1 landing")
    set_disk_fault(:slow(2s))
    expect send("kapitan", "RETRY cruz").all(line => line != "OK")
    expect send("ana", "MISSED cruz 1") == []
    wait(10s)
    expect receive("ana") == ["OK", "DOORS 0"]
    expect status(1).first_items(2) == ["uncovered cruz missed 1", "uncovered bautista"]
  })
}

test "a notice or a report that can't be saved is refused, and shows nowhere" {
  with_server(() => {
    warn_riverside()
    _ = send("ana", "OFFER 1 plaza")
    set_disk_fault(:full)
    expect reply_to("kapitan", "PUBLISH riverside Now") == "ERR down"
    expect send("ana", "VISITED cruz 1") == ["ERR down"]
    expect status(1)[0] == "assigned cruz ana"

    set_disk_fault(:ok)
    expect send("ana", "VISITED cruz 1") == ["OK", "DOORS 0"]
  })
}
