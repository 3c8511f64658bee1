// How doors are divided among the volunteers who offer to knock.
import server/scenarios { close, set_disk_fault, wait }
import /src/scenes {
  exchange, hello, receive, reply_to, send, sign_in, status, token_of, with_server, with_server_on,
}
import ./riverside { warn_riverside }

with scenarios

test "a volunteer's copy has a list of the doors whose phones are off" {
  with_server(() => {
    sign_in(["kapitan", "cruz"])
    expect hello("ana") == ["DOORS 0"]
    expect send("ana", "OFFER 5 mall\nOFFER 5 school") == ["ERR no_place", "OK"]
    expect reply_to("kapitan", "PUBLISH riverside Go") == "OK 1"
    expect receive("ana") == [
      "NOTICE 1 riverside Go",
      "DOORS 2",
      "DOOR bautista 1 landing 320 school-road bamboo-bridge",
      "DOOR peña 1 fishpond 570 school-road bamboo-bridge river-walk",
    ]
    expect status(1)
      == ["sent cruz unconfirmed", "assigned bautista ana", "assigned peña ana", "uncovered ramos"]
  })
}

test "an offer covers all notices together, and a new one replaces it" {
  with_server(() => {
    warn_riverside()
    expect reply_to("kapitan", "PUBLISH riverside,poblacion Now") == "OK 2"
    expect send("ana", "OFFER 3 landing").last_items(4) == [
      "DOORS 3",
      "DOOR cruz 1,2 landing 0",
      "DOOR bautista 1,2 landing 0",
      "DOOR santos 2 plaza 120 bamboo-bridge",
    ]
    expect send("ana", "OFFER 1 fishpond") == ["OK", "DOORS 1", "DOOR peña 1,2 fishpond 0"]
    expect send("ana", "OFFER 0 fishpond") == ["OK", "DOORS 0"]
  })
}

test "a tie goes by the volunteer's name, and then by the order of the map" {
  names = each(["ana", "ben"], ["ben", "ana"])
  with_server(() => {
    sign_in(["kapitan"])
    sign_in(names)
    for name in names { expect send(name, "OFFER 1 plaza") == ["OK"] }
    expect reply_to("kapitan", "PUBLISH riverside Go") == "OK 1"
    expect status(1).first_items(2) == ["assigned cruz ana", "assigned bautista ben"]
  })
}

test "a door stays with its volunteer unless another is over 100 meters nearer" {
  (meters, holder) = each((100, "ana"), (101, "ben"))
  map = "place here\nplace there\npath road here there {meters}\n"
    + ["santos", "reyes", "cruz", "peña"].map(name => "household {name} {name} here\n").join("")
  with_server_on(map, () => {
    sign_in(["kapitan", "ana", "ben"])
    expect reply_to("kapitan", "PUBLISH cruz Go") == "OK 1"
    expect send("ana", "OFFER 1 there").last() == "DOOR cruz 1 here {meters} road"
    expect reply_to("ben", "OFFER 1 here") == "OK"
    expect status(1) == ["assigned cruz {holder}"]
  })
}

test "a departed volunteer's doors go to another at once, however they leave" {
  departure = each("hangs up", "sends nonsense", "signs in again", "goes silent")
  with_server(() => {
    warn_riverside()
    _ = send("ana", "OFFER 3 landing")
    expect send("ben", "OFFER 1 school") == ["OK"]
    set_disk_fault(:full, optional: true)  // Leaving mustn't need the disk.
    match departure {
      "hangs up" => close("ana")
      "sends nonsense" => _ = send("ana", "???")
      "signs in again" => _ = send("new", "HELLO {token_of("ana")}")
      else => {
        wait(60s)
        expect exchange("ana", "") == [] and send("ben", "PING") == ["OK"]
        wait(30s)
      }
    }

    expect receive("ben") == ["DOORS 1", "DOOR cruz 1 landing 320 school-road bamboo-bridge"]
    expect status(1)
      == ["assigned cruz ben", "uncovered bautista", "uncovered peña", "uncovered ramos"]
  })
}

test "a door joins a list when its phone drops, and leaves it when the phone confirms" {
  with_server(() => {
    sign_in(["peña"])
    warn_riverside()
    expect send("ana", "OFFER 1 fishpond").last() == "DOOR cruz 1 landing 250 river-walk"
    close("peña")
    expect receive("ana") == ["DOORS 1", "DOOR peña 1 fishpond 0"]
    sign_in(["peña"])
    expect receive("ana") == []
    expect send("peña", "GOT 1") == ["OK"]
    expect receive("ana") == ["DOORS 1", "DOOR cruz 1 landing 250 river-walk"]
  })
}
