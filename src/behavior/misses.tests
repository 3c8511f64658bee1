// Doors that nobody answers. rests.tests has more on when they come back.
import server/scenarios { close, DiskFault, set_disk_fault, wait }
import /src/scenes {
  hello, receive, reply_to, send, sign_in, status, wait_until, with_rest, with_server,
}
import ./riverside {
  after_missing_cruz, list_after_rest, list_during_rest, miss_cruz, warn_riverside,
}

with scenarios

const listing_after_miss: List<Text> = [
  "uncovered cruz missed 1",
  "assigned bautista ana",
  "assigned peña ana",
  "uncovered ramos",
]

test "a missed door leaves the list, and the next route starts from there" {
  with_rest(20, () => {
    expect miss_cruz() == ["OK"] + list_during_rest
    expect receive("kapitan") == ["UNCOVERED 1 2 cruz ramos", "UNANSWERED 1 1 cruz"]
    expect send("kapitan", "STATUS 1") == ["OK 4"] + listing_after_miss
  })
}

test "a door comes back as its rest ends, with no request, even if the disk is full" {
  fault = each(DiskFault.ok, DiskFault.full)
  with_rest(20, () => {
    warn_riverside()
    _ = send("ana", "OFFER 5 school")
    miss = Clock.monotonic()
    _ = send("ana", "MISSED cruz 1") + receive("kapitan")
    set_disk_fault(fault, optional: true)
    wait_until(19_750ms, miss)
    expect receive("ana") == []
    expect receive("ana") == list_after_rest
    expect receive("kapitan") == ["UNCOVERED 1 1 ramos"]
    expect status(1)[0] == "assigned cruz ana missed 1"
  })
}

test "a rest lasts 30 minutes by default" {
  with_server(() => {
    _ = miss_cruz()
    close("ana")
    wait(30m - 5s)
    sign_in(["ana"])
    expect send("ana", "OFFER 5 landing") == ["OK"] + list_during_rest
    wait(5s)
    expect receive("ana") == list_after_rest
  })
}

test "untried doors go first, and a door that's missed twice waits for a RETRY" {
  after_missing_cruz(() => {
    wait(20s)
    expect receive("ana") == list_after_rest
    expect send("ana", "OFFER 2 landing") == ["OK"] + list_during_rest
    expect status(1) == listing_after_miss

    expect send("ana", "OFFER 5 landing") == ["OK"] + list_after_rest
    expect send("ana", "MISSED cruz 1") == ["OK"] + list_during_rest
    expect status(1)[0] == "uncovered cruz missed 2"
    wait(40s)
    expect receive("ana") == []

    expect send("kapitan", "RETRY cruz") == ["OK", "UNCOVERED 1 1 ramos", "UNANSWERED 1 0"]
    expect receive("ana") == list_after_rest and status(1)[0] == "assigned cruz ana"
  })
}

test "a miss uses a door unless it's that volunteer's own repeat" {
  after_missing_cruz(() => {
    expect send("ana", "OFFER 2 landing") == ["OK"]
    expect send("ana", "MISSED bautista 1")
      == ["OK", "DOORS 1", "DOOR peña 1 fishpond 250 river-walk"]
    expect send("ana", "MISSED bautista 1") == ["OK"]
    expect send("ben", "OFFER 1 fishpond") == ["OK", "DOORS 1", "DOOR peña 1 fishpond 0"]
    expect send("ben", "MISSED cruz 1") == ["OK", "DOORS 0"]
    expect status(1) == [
      "uncovered cruz missed 1",
      "uncovered bautista missed 1",
      "assigned peña ana",
      "uncovered ramos",
    ]
  })
}

test "a new notice brings a missed door back at once, and the older one keeps its miss" {
  after_missing_cruz(() => {
    expect reply_to("kapitan", "PUBLISH riverside Go now") == "OK 2"
    expect receive("ana") == [
      "NOTICE 2 riverside Go now",
      "DOORS 3",
      "DOOR cruz 1,2 landing 0",
      "DOOR bautista 1,2 landing 0",
      "DOOR peña 1,2 fishpond 250 river-walk",
    ]
    expect status(1)[0] == "assigned cruz ana missed 1" and status(2)[0] == "assigned cruz ana"
    expect reply_to("kapitan", "END 2") == "OK"
    expect receive("ana") == ["ENDED 2"] + list_during_rest
  })
}

test "a phone or a visit can reach a household during its rest" {
  after_missing_cruz(() => {
    expect hello("cruz") == ["NOTICE 1 riverside Go"] and send("cruz", "GOT 1") == ["OK"]
    expect receive("kapitan") == ["UNCOVERED 1 1 ramos", "UNANSWERED 1 0"]
    expect reply_to("ana", "MISSED bautista 1") == "OK"
    expect send("ana", "VISITED bautista 1") == ["OK"]
    expect status(1)
      == ["sent cruz confirmed", "visited bautista ana", "assigned peña ana", "uncovered ramos"]
    wait(30s)
    expect receive("ana") == [] and status(1)[2] == "assigned peña ana"
  })
}

test "a visit after a miss uses another door" {
  after_missing_cruz(() => {
    expect send("ana", "OFFER 2 landing") == ["OK"]
    expect send("ana", "MISSED bautista 1")[1] == "DOORS 1"
    expect send("ana", "VISITED bautista 1") == ["OK", "DOORS 0"]
  })
}

test "a miss while a phone has yet to confirm shows once that phone drops" {
  with_rest(20, () => {
    sign_in(["cruz"])
    _ = miss_cruz()
    expect send("kapitan", "STATUS 1").first_items(2) == ["OK 4", "sent cruz unconfirmed"]
    close("cruz")
    expect receive("kapitan") == ["UNCOVERED 1 2 cruz ramos", "UNANSWERED 1 1 cruz"]
    expect status(1) == listing_after_miss
  })
}

test "a miss is refused as a visit is, and can withdraw an offer as one does" {
  after_missing_cruz(() => {
    expect send("ana", "MISSED santos 1\nMISSED cruz 9\nMISSED cruz\nMISSED nope 1")
      == ["ERR not_addressed", "ERR no_notice", "ERR bad", "ERR no_household"]
    expect send("ana", "MISSED bautista 1,9") == ["ERR no_notice"]
    expect send("kapitan", "MISSED cruz 1") == ["ERR forbidden"]
    set_disk_fault(:full)
    expect send("ana", "MISSED bautista 1") == ["ERR down"]
    expect status(1) == listing_after_miss

    set_disk_fault(:ok)
    expect send("ana", "MISSED ramos 1") == ["OK offer_again", "DOORS 0"]
    expect status(1)[3] == "uncovered ramos missed 1"
  })
}

test "a RETRY ends one household's rests for all notices, and its next miss is a first" {
  after_missing_cruz(() => {
    expect reply_to("kapitan", "PUBLISH riverside Now") == "OK 2"
    _ = send("ana", "OFFER 3 landing\nMISSED cruz 2\nMISSED bautista 1,2")
    expect reply_to("kapitan", "RETRY cruz") == "OK"
    expect receive("ana") == ["DOORS 1", "DOOR cruz 1,2 landing 0"]
    expect status(2).first_items(2) == ["assigned cruz ana", "uncovered bautista missed 1"]

    expect send("ana", "MISSED cruz 1,2") == ["OK", "DOORS 0"]
    expect status(1)[0] == "uncovered cruz missed 1"
  })
}

test "a RETRY needs a household on the map and a disk that works, but no misses" {
  after_missing_cruz(() => {
    expect send("ana", "RETRY cruz") == ["ERR forbidden"]
    expect send("kapitan", "RETRY nope\nRETRY santos") == ["ERR no_household", "OK"]
    set_disk_fault(:full)
    expect send("kapitan", "RETRY cruz") == ["ERR down"]
    expect send("kapitan", "RETRY santos") == ["ERR down"]
    expect status(1) == listing_after_miss
  })
}
