// Keeping the door that a volunteer is going to. src/going.tests has what a scene can't show.
import server/scenarios { close, set_disk_fault, wait }
import /src/scenes {
  hello, receive, reply_to, send, sign_in, status, token_of, with_rest, with_server,
}
import ./riverside {
  after_missing_cruz, expect_ana_to_keep_cruz, send_ana_over_the_bridge, warn_riverside,
  with_ana_going_to,
}

with scenarios

test "a volunteer keeps the door that they're going to when another comes nearer" {
  with_ana_going_to("cruz", () => {
    for name in ["ana", "ben", "kapitan"] { expect receive(name) == [] }
    expect_ana_to_keep_cruz()

    expect send("ben", "GOING cruz") == ["ERR not_yours"]
    expect send("ana", "VISITED cruz 1") == ["OK", "DOORS 0"]
    expect receive("ben") == []
      and status(1)[1..3] == ["assigned bautista ben", "assigned peña ben"]
  })
}

test "a door that's kept is on the list once, however much room is left" {
  doors = each(50, 5)
  with_server(() => {
    warn_riverside()
    expect reply_to("ana", "OFFER {doors} school") == "OK" and send("ana", "GOING peña") == ["OK"]
    expect reply_to("ben", "OFFER 3 landing") == "OK"
    expect send("kapitan", "STATUS 1").last_items(5) == [
      "OK 4",
      "assigned cruz ben",
      "assigned bautista ben",
      "assigned peña ana",
      "uncovered ramos",
    ]
    expect receive("ana")
      == ["DOORS 1", "DOOR peña 1 fishpond 570 school-road bamboo-bridge river-walk"]
  })
}

test "naming another door replaces the first, and a refusal replaces nothing" {
  with_ana_going_to("cruz", () => {
    expect send("ana", "GOING bautista\nGOING bautista\nGOING peña")
      == ["OK", "OK", "ERR not_yours"]
    expect send("ben", "OFFER 2 landing")
      == ["OK", "DOORS 2", "DOOR cruz 1 landing 0", "DOOR peña 1 fishpond 250 river-walk"]
    expect receive("ana") == ["DOORS 1", "DOOR bautista 1 landing 320 school-road bamboo-bridge"]
  })
}

test "the door is kept when nearer ones turn up, and through a new offer" {
  with_ana_going_to("bautista", () => {
    expect reply_to("kapitan", "PUBLISH poblacion Stay") == "OK 2"
    expect receive("ana") == [
      "NOTICE 2 poblacion Stay",
      "DOORS 2",
      "DOOR reyes 2 school 0",
      "DOOR bautista 1 landing 320 school-road bamboo-bridge",
    ]
    expect send("ana", "OFFER 1 plaza")
      == ["OK", "DOORS 1", "DOOR bautista 1 landing 120 bamboo-bridge"]
  })
}

test "the door is kept through a report on the way" {
  verb = each("VISITED", "MISSED")
  with_server(() => {
    send_ana_over_the_bridge()
    expect send("ana", "OFFER 3 school\nGOING peña").count(line => line == "OK") == 2
    expect send("ana", "{verb} cruz 1")
      == ["OK", "DOORS 2", "DOOR bautista 1 landing 0", "DOOR peña 1 fishpond 250 river-walk"]
    expect send("ben", "OFFER 1 fishpond") == ["OK"] and receive("ana") == []
    expect status(1)[1..3] == ["assigned bautista ana", "assigned peña ana"]
  })
}

test "a door whose phone confirms comes back as an ordinary one" {
  with_ana_going_to("cruz", () => {
    expect hello("cruz") + send("cruz", "GOT 1") == ["NOTICE 1 riverside Go", "OK"]
    close("cruz")
    expect status(1)[1..3] == ["assigned bautista ana", "assigned peña ana"]
    expect reply_to("kapitan", "PUBLISH riverside Go now") == "OK 2"
    expect status(2).first_items(2) == ["assigned cruz ana", "assigned bautista ana"]

    _ = receive("ana")
    expect send("ben", "OFFER 2 landing").last_items(3)
      == ["DOORS 2", "DOOR cruz 2 landing 0", "DOOR bautista 1,2 landing 0"]
    expect receive("ana")
      == ["DOORS 1", "DOOR peña 1,2 fishpond 570 school-road bamboo-bridge river-walk"]
  })
}

test "however else the door leaves the list, it comes back as an ordinary one" {
  (name, away, back) = each(
    ("ana", "OFFER 0 school", "PING"),
    ("ana", "OFFER 2 islet", "PING"),
    ("ana", "OFFER 1 school\nVISITED peña 1", "PING"),
    ("ana", "VISITED ramos 1", "PING"),
    ("ana", "MISSED cruz 1", "RETRY cruz"),
    ("kapitan", "CLOSE school-road", "OPEN school-road"),
    ("kapitan", "END 1", "PUBLISH riverside Go"),
  )
  with_ana_going_to("cruz", () => {
    _ = send(name, away) + send("kapitan", back) + send("ana", "OFFER 2 school")
    notice = if away == "END 1" { 2 } else { 1 }
    expect status(notice)[0] == "assigned cruz ana"
    _ = send("ben", "OFFER 2 landing")
    expect status(notice)[0] == "assigned cruz ben"
  })
}

test "a GOING doesn't outlast its connection" {
  with_ana_going_to("cruz", () => {
    _ = send("new", "HELLO {token_of("ana")}\nOFFER 2 school")
    expect status(1)[0] == "assigned cruz ana"
    expect send("ben", "OFFER 1 landing") == ["OK", "DOORS 1", "DOOR cruz 1 landing 0"]
  })
}

test "the door is kept through a detour, and through a visit that leaves a notice to bring" {
  with_ana_going_to("cruz", () => {
    _ = send("kapitan", "CLOSE bamboo-bridge\nPUBLISH riverside Now")
    expect send("ana", "OFFER 1 school").last()
      == "DOOR cruz 1,2 landing 900 school-road chapel-road steel-bridge river-walk"
    expect send("ana", "OFFER 2 school\nVISITED cruz 1").last() == "DOOR cruz 2 landing 0"
    expect send("ana", "OFFER 1 fishpond").last() == "DOOR cruz 2 landing 250 river-walk"
  })
}

test "a tried door is kept until an untried one would be uncovered, and is then an ordinary door" {
  after_missing_cruz(() => {
    wait(20s)
    _ = send("ben", "OFFER 2 school")
    expect send("ana", "GOING cruz\nOFFER 1 landing").last_items(2)
      == ["DOORS 1", "DOOR cruz 1 landing 0"]
    expect status(1).first_items(3)
      == ["assigned cruz ana missed 1", "assigned bautista ben", "assigned peña ben"]

    _ = send("ben", "OFFER 1 school")
    expect status(1).first_items(3)
      == ["uncovered cruz missed 1", "assigned bautista ana", "assigned peña ben"]

    _ = send("ana", "OFFER 3 landing") + send("ben", "OFFER 2 school")
    expect status(1)[0] == "assigned cruz ana missed 1"
    expect send("ana", "OFFER 1 landing").last() == "DOOR bautista 1 landing 0"
  })
}

test "the door is kept if others take it away and put it back while a report is being saved" {
  with_rest(1, () => {
    warn_riverside()
    sign_in(["garcia"])
    expect reply_to("garcia", "MISSED peña 1") == "OK"
    wait(1s)
    _ = send("ben", "OFFER 1 landing") + send("ana", "OFFER 2 school")
    expect send("ana", "GOING peña") == ["OK"]

    // While Ben has no offer, Ana's room is needed for the untried doors.
    set_disk_fault(:slow(2s))
    expect send("ana", "VISITED bautista 1") == []
    _ = send("new", "HELLO {token_of("ben")}") + send("new", "OFFER 1 landing")
    wait(5s)
    expect receive("ana") == ["OK", "DOORS 1", "DOOR peña 1 fishpond 250 river-walk"]

    _ = send("garcia", "OFFER 1 fishpond")
    expect status(1)[2] == "assigned peña ana missed 1"
  })
}

test "a GOING needs a door on the sender's list, but no disk" {
  with_server(() => {
    send_ana_over_the_bridge()
    expect send("ana", "GOING nope\nGOING santos\nGOING\nGOING cruz 1")
      == ["ERR no_household", "ERR not_yours", "ERR bad", "ERR bad"]
    expect send("kapitan", "GOING cruz") == ["ERR forbidden"]
    expect send("ben", "GOING cruz") == ["ERR not_yours"]

    set_disk_fault(:full, optional: true)
    expect send("ana", "GOING cruz") == ["OK"]
    expect_ana_to_keep_cruz()
  })
}
