// Reporting a visit, and what that does to an offer.
import server/scenarios { close, set_disk_fault, wait }
import /src/scenes { hello, receive, reply_to, restart, send, sign_in, status, with_server }
import ./riverside { warn_riverside }

with scenarios

test "a visit uses up one offered door, and the next route starts from there" {
  with_server(() => {
    warn_riverside()
    _ = send("ana", "OFFER 2 school")
    expect send("ana", "VISITED cruz 1") == ["OK", "DOORS 1", "DOOR bautista 1 landing 0"]
    expect send("ana", "VISITED cruz 1") == ["OK"]
    expect send("ana", "VISITED bautista 1") == ["OK", "DOORS 0"]
    expect status(1)
      == ["visited cruz ana", "visited bautista ana", "uncovered peña", "uncovered ramos"]
    expect send("ana", "OFFER 1 landing")
      == ["OK", "DOORS 1", "DOOR peña 1 fishpond 250 river-walk"]
  })
}

test "a repeated report uses no door, and doesn't move its volunteer" {
  with_server(() => {
    warn_riverside()
    expect reply_to("kapitan", "PUBLISH riverside Now") == "OK 2"
    _ = send("ana", "OFFER 3 landing\nVISITED cruz 1,2")
    expect send("ana", "VISITED peña 1,2").last() == "DOOR bautista 1,2 landing 250 river-walk"
    expect send("ana", "VISITED cruz 1,2\nVISITED cruz 2,2") == ["OK", "OK"]
    expect send("ben", "VISITED cruz 2,1").last() == "OK"
    expect status(2).first_items(2) == ["visited cruz ana", "assigned bautista ana"]
  })
}

test "a report that names a new notice beside an old one uses a door" {
  with_server(() => {
    warn_riverside()
    _ = send("ana", "OFFER 3 school\nVISITED cruz 1\nVISITED peña 1")
    expect reply_to("kapitan", "PUBLISH riverside Go now") == "OK 2"
    expect receive("ana") == ["NOTICE 2 riverside Go now", "DOORS 1", "DOOR peña 2 fishpond 0"]
    expect send("ana", "VISITED cruz 1,2") == ["OK", "DOORS 0"]
    expect send("kapitan", "STATUS 2").last_items(5)
      == ["OK 4", "visited cruz ana", "uncovered bautista", "uncovered peña", "uncovered ramos"]
  })
}

test "a report is still known for a repeat after a restart, and after its notice has ended" {
  with_server(() => {
    warn_riverside()
    _ = send("ben", "VISITED cruz 1") + send("ana", "VISITED cruz 1\nVISITED peña 1")
    _ = send("kapitan", "END 1\nPUBLISH poblacion Now")
    restart(["ana"])
    sign_in(["ana"])
    expect send("ana", "OFFER 1 school").last() == "DOOR reyes 2 school 0"
    expect send("ana", "VISITED cruz 1\nVISITED peña 1") == ["OK", "OK"]
  })
}

test "a knock uses a door and moves its volunteer, even if the household no longer needed it" {
  meanwhile = each("the phone confirms", "another volunteer reports", "the notice is replaced")
  with_server(() => {
    warn_riverside()
    expect send("ana", "OFFER 2 school")[2] == "DOOR cruz 1 landing 320 school-road bamboo-bridge"
    match meanwhile {
      "the phone confirms" => _ = hello("cruz") + send("cruz", "GOT 1")
      "another volunteer reports" => _ = send("ben", "VISITED cruz 1")
      else => _ = send("kapitan", "END 1")
    }

    expect reply_to("ana", "VISITED cruz 1") == "OK"
    _ = send("kapitan", "CLOSE steel-bridge\nCLOSE bamboo-bridge\nPUBLISH poblacion,riverside Now")
    list = receive("ana").last_items(2)
    expect list[0] == "DOORS 1" and list[1].ends_with(" landing 0")
  })
}

test "a volunteer who leaves gives up only the doors that they haven't visited" {
  with_server(() => {
    warn_riverside()
    _ = send("ana", "OFFER 2 landing\nVISITED cruz 1")
    expect send("ben", "OFFER 1 fishpond") == ["OK", "DOORS 1", "DOOR peña 1 fishpond 0"]
    expect send("ben", "OFFER 3 fishpond") == ["OK"]
    close("ana")
    expect status(1)
      == ["visited cruz ana", "assigned bautista ben", "assigned peña ben", "uncovered ramos"]

    // She got to the other door after losing her signal.
    sign_in(["ana"])
    expect send("ana", "VISITED bautista 1") == ["OK"]
    expect receive("ben").last_items(2) == ["DOORS 1", "DOOR peña 1 fishpond 0"]
  })
}

test "a visit doesn't count for a notice that the volunteer didn't carry" {
  with_server(() => {
    warn_riverside()
    _ = send("ana", "OFFER 2 landing")
    expect reply_to("kapitan", "PUBLISH riverside Now") == "OK 2"
    expect send("ana", "VISITED cruz 1").last() == "DOOR cruz 2 landing 0"
    expect status(1)[0] == "visited cruz ana" and status(2)[0] == "assigned cruz ana"

    // A notice that has ended meanwhile doesn't spoil the report.
    expect reply_to("kapitan", "END 1") == "OK"
    expect reply_to("ana", "VISITED cruz 1,2") == "OK"
    expect status(2)[0] == "visited cruz ana"
  })
}

test "a phone needn't confirm a notice that a volunteer has brought, but has to confirm the next" {
  with_server(() => {
    warn_riverside()
    sign_in(["cruz"])
    wait(30s)
    expect reply_to("kapitan", "PUBLISH riverside Now") == "OK 2"
    expect reply_to("ana", "VISITED cruz 1") == "OK"
    wait(55s)
    expect receive("cruz") == ["NOTICE 2 riverside Now"]
    wait(5s)
    expect receive("cruz") == ["BYE silent"] and status(2)[0] == "uncovered cruz"
  })
}

test "a report with a mistake in it records nothing" {
  with_server(() => {
    warn_riverside()
    expect send("ana", "VISITED crus 1\nVISITED santos 1\nVISITED cruz 1,2")
      == ["ERR no_household", "ERR not_addressed", "ERR no_notice"]
    expect status(1).all(line => line.starts_with("uncovered"))
  })
}

test "a volunteer who reports from beyond a closed bridge has to say where they are" {
  with_server(() => {
    warn_riverside()
    _ = send("kapitan", "PUBLISH poblacion Go\nCLOSE steel-bridge\nCLOSE bamboo-bridge")
    expect send("ana", "OFFER 2 plaza").last() == "DOOR reyes 2 school 200 school-road"
    expect send("ana", "VISITED cruz 2") == ["ERR not_addressed"]
    expect send("ana", "VISITED cruz 1") == ["OK offer_again", "DOORS 0"]
    expect status(1).first_items(2) == ["visited cruz ana", "uncovered bautista"]
    expect send("ana", "OFFER 1 landing") == ["OK", "DOORS 1", "DOOR bautista 1 landing 0"]
  })
}

test "a volunteer is told to offer again even if their report couldn't be saved at first" {
  with_server(() => {
    warn_riverside()
    _ = send("kapitan", "PUBLISH poblacion Go\nCLOSE steel-bridge\nCLOSE bamboo-bridge")
    _ = send("ana", "OFFER 2 plaza")
    set_disk_fault(:full)
    expect send("ana", "VISITED cruz 1") == ["ERR down", "DOORS 0"]
    set_disk_fault(:ok)
    expect send("ana", "VISITED cruz 1") == ["OK offer_again"]
    expect reply_to("ana", "OFFER 1 landing") == "OK"
    expect send("ana", "VISITED bautista 1") == ["OK", "DOORS 0"]
  })
}
