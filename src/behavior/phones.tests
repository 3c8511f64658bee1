// Households that are sent a notice directly, and how they confirm it.
import server/scenarios { close, wait }
import /src/scenes { receive, reply_to, restart, send, sign_in, status, with_server }

with scenarios

test "a household stays listed as sent after it hangs up only if it has confirmed" {
  with_server(() => {
    sign_in(["kapitan", "santos", "reyes"])
    expect reply_to("kapitan", "PUBLISH poblacion Go") == "OK 1"
    expect reply_to("santos", "GOT 1") == "OK"
    expect send("kapitan", "STATUS 1")
      == ["OK 3", "sent santos confirmed", "sent reyes unconfirmed", "uncovered garcia"]

    for name in ["santos", "reyes"] { close(name) }
    expect status(1) == ["sent santos confirmed", "uncovered reyes", "uncovered garcia"]
    restart(["kapitan"])
    sign_in(["kapitan"])
    expect status(1) == ["sent santos confirmed", "uncovered reyes", "uncovered garcia"]
  })
}

test "a latecomer is listed as sent only once it confirms" {
  with_server(() => {
    sign_in(["kapitan"])
    expect reply_to("kapitan", "PUBLISH poblacion Go") == "OK 1"
    sign_in(["santos"])
    expect status(1)[0] == "uncovered santos"
    expect send("santos", "GOT 1\nGOT 1") == ["OK", "OK"]
    expect status(1)[0] == "sent santos confirmed"
  })
}

test "a household isn't listed as sent because someone else of that name is connected" {
  with_server(() => {
    sign_in(["kapitan", "garcia", "bautista"])
    expect reply_to("kapitan", "PUBLISH poblacion,riverside Go") == "OK 1"
    expect status(1).has("uncovered garcia") and status(1).has("uncovered bautista")
    expect send("garcia", "OFFER 1 chapel").last() == "DOOR garcia 1 chapel 0"
  })
}

test "a household confirms only its own notices, each by itself" {
  with_server(() => {
    sign_in(["kapitan"])
    _ = send("kapitan", "PUBLISH poblacion Go\nPUBLISH riverside Go\nPUBLISH riverside Now")
    sign_in(["cruz"])
    expect send("cruz", "GOT 1\nGOT 4\nGOT 3") == ["ERR not_addressed", "ERR no_notice", "OK"]
    expect status(2)[0] == "uncovered cruz"

    expect reply_to("kapitan", "END 2") == "OK"
    expect reply_to("cruz", "GOT 2") == "OK"
    expect status(3)[0] == "sent cruz confirmed"
    expect send("kapitan", "STATUS 2\nSTATUS 4") == ["ERR ended", "ERR no_notice"]
  })
}

test "a phone that doesn't confirm within a minute is dropped, whatever else it sends" {
  with_server(() => {
    sign_in(["kapitan", "santos", "reyes"])
    wait(10m)  // A household may be silent while it has nothing to confirm.
    expect reply_to("kapitan", "PUBLISH poblacion Go") == "OK 1"
    wait(55s)
    expect reply_to("kapitan", "PUBLISH poblacion Now") == "OK 2"
    expect send("santos", "GOT 1\nGOT 2").last() == "OK"
    expect send("reyes", "GOT 2\nPING").last() == "OK"
    expect status(1)[1] == "sent reyes unconfirmed"

    wait(5s)
    expect status(1) == ["sent santos confirmed", "uncovered reyes", "uncovered garcia"]
    expect receive("reyes") == ["BYE silent"]
    wait(10m)
    expect send("santos", "PING") == ["OK"]
  })
}

test "later notices don't buy a dead phone more time" {
  with_server(() => {
    sign_in(["kapitan", "santos"])
    expect reply_to("kapitan", "PUBLISH poblacion Go") == "OK 1"
    wait(55s)
    expect reply_to("kapitan", "PUBLISH poblacion Now") == "OK 2"
    wait(5s)
    expect status(1)[0] == "uncovered santos" and status(2)[0] == "uncovered santos"
  })
}
