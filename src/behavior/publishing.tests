// Publishing, repeating and ending notices.
import server/scenarios { set_disk_fault, wait }
import /src/scenes { hello, receive, reply_to, restart, send, sign_in, with_server }

with scenarios

test "a notice keeps its number through a power failure, and publishing it again adds nothing" {
  with_server(() => {
    sign_in(["kapitan"])
    expect reply_to("kapitan", "PUBLISH riverside,poblacion Go") == "OK 1"
    restart(["kapitan"])
    sign_in(["kapitan"])
    expect reply_to("kapitan", "PUBLISH poblacion,riverside Go") == "OK 1"
    expect reply_to("kapitan", "PUBLISH poblacion Go") == "OK 2"
  })
}

test "going back to an earlier notice's words is refused until that notice has ended" {
  with_server(() => {
    sign_in(["kapitan", "cruz", "ana"])
    expect reply_to("kapitan", "PUBLISH riverside Go to the school") == "OK 1"
    expect reply_to("kapitan", "PUBLISH riverside Stay home") == "OK 2"
    _ = receive("cruz") + receive("ana")
    expect send("kapitan", "PUBLISH riverside Go to the school") == ["ERR overtaken"]
    expect send("kapitan", "PUBLISH riverside Stay home") == ["OK 2"]
    expect receive("cruz") == [] and receive("ana") == []

    expect reply_to("kapitan", "END 1") == "OK"
    expect reply_to("kapitan", "PUBLISH riverside Go to the school") == "OK 3"
    expect receive("cruz") == ["ENDED 1", "NOTICE 3 riverside Go to the school"]
  })
}

test "a notice is overtaken only while a later one shares a neighborhood, even after a restart" {
  repeats = "PUBLISH riverside Go\nPUBLISH poblacion Stay"
  with_server(() => {
    sign_in(["kapitan"])
    expect reply_to("kapitan", "PUBLISH riverside Go") == "OK 1"
    expect reply_to("kapitan", "PUBLISH poblacion Stay") == "OK 2"
    expect send("kapitan", "PUBLISH riverside Go") == ["OK 1"]
    expect reply_to("kapitan", "PUBLISH poblacion,riverside Wait") == "OK 3"
    expect send("kapitan", repeats) == ["ERR overtaken", "ERR overtaken"]

    restart(["kapitan"])
    sign_in(["kapitan", "cruz"])
    expect send("kapitan", repeats) == ["ERR overtaken", "ERR overtaken"]
    expect send("kapitan", "END 3") == ["OK", "ENDED 3"]
    expect send("kapitan", repeats) == ["OK 1", "OK 2"] and receive("cruz") == ["ENDED 3"]
  })
}

test "a repeat is overtaken by a notice that was still being saved when it arrived" {
  with_server(() => {
    sign_in(["kapitan", "kagawad"])
    expect reply_to("kapitan", "PUBLISH riverside Go") == "OK 1"
    set_disk_fault(:slow(2s))
    expect reply_to("kagawad", "PUBLISH riverside Stay") == "no reply"
    expect send("kapitan", "PUBLISH riverside Go") == []
    wait(10s)
    expect receive("kagawad")[0] == "OK 2" and receive("kapitan")[0] == "ERR overtaken"
  })
}

test "a misspelled neighborhood refuses the whole notice" {
  with_server(() => {
    sign_in(["kapitan"])
    expect reply_to("kapitan", "PUBLISH poblacion,riversid Go") == "ERR no_neighborhood"
    expect reply_to("kapitan", "PUBLISH poblacion Go") == "OK 1"
  })
}

test "a notice goes at once to its neighborhoods and to volunteers, and later to latecomers" {
  with_server(() => {
    sign_in(["kapitan", "santos", "cruz", "ana"])
    expect reply_to("kapitan", "PUBLISH riverside Lumikas na po") == "OK 1"
    expect receive("cruz") == ["NOTICE 1 riverside Lumikas na po"]
    expect receive("ana") == ["NOTICE 1 riverside Lumikas na po"]
    expect receive("santos") == []
    expect hello("peña") == ["NOTICE 1 riverside Lumikas na po"]
  })
}

test "an ended notice is withdrawn, and its number isn't used again" {
  with_server(() => {
    sign_in(["kapitan", "cruz"])
    expect reply_to("kapitan", "PUBLISH riverside Go") == "OK 1"
    expect send("kapitan", "END 1") == ["OK", "ENDED 1"]
    expect receive("cruz") == ["NOTICE 1 riverside Go", "ENDED 1"]
    expect hello("peña") == []
    expect send("kapitan", "END 1\nEND 2\nEND 0") == ["OK", "ERR no_notice", "ERR no_notice"]
    expect reply_to("kapitan", "PUBLISH riverside Go") == "OK 2"
  })
}

test "a 33rd live notice is refused until another has ended" {
  with_server(() => {
    sign_in(["kapitan"])
    for i in 1..=32 {
      expect reply_to("kapitan", "PUBLISH riverside Bulletin {i}") == "OK {i}"
    }

    expect reply_to("kapitan", "PUBLISH riverside Go") == "ERR full"
    expect reply_to("kapitan", "END 7") == "OK"
    expect reply_to("kapitan", "PUBLISH riverside Go") == "OK 33"
  })
}

test "a repeat is answered as usual while 32 notices are live" {
  with_server(() => {
    sign_in(["kapitan"])
    for i in 1..=32 {
      expect reply_to("kapitan", "PUBLISH riverside Bulletin {i}") == "OK {i}"
    }

    expect send("kapitan", "PUBLISH riverside Bulletin 32") == ["OK 32"]
    expect send("kapitan", "PUBLISH riverside Bulletin 1") == ["ERR overtaken"]
    expect send("kapitan", "PUBLISH riverside Bulletin 33") == ["ERR full"]
  })
}
