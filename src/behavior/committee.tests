// What the committee is told of those who haven't been reached.
import server/scenarios { close }
import /src/scenes { hello, receive, reply_to, send, sign_in, with_server }
import ./riverside { warn_riverside }

with scenarios

test "the committee is told who is uncovered, as connections and paths change" {
  with_server(() => {
    sign_in(["kapitan", "cruz", "ana"])
    expect send("kapitan", "PUBLISH riverside Go")
      == ["OK 1", "NOTICE 1 riverside Go", "UNCOVERED 1 3 bautista peña ramos"]
    _ = send("ana", "OFFER 2 plaza")
    expect receive("kapitan") == ["UNCOVERED 1 1 ramos"]
    close("cruz")
    expect receive("kapitan") == ["UNCOVERED 1 2 peña ramos"]

    expect send("kapitan", "CLOSE steel-bridge") == ["OK", "CLOSED steel-bridge"]
    expect send("kapitan", "CLOSE bamboo-bridge")
      == ["OK", "CLOSED bamboo-bridge", "UNCOVERED 1 4 cruz bautista peña ramos"]
    _ = send("ana", "OFFER 5 landing")
    expect receive("kapitan") == ["UNCOVERED 1 1 ramos"]
    expect hello("kagawad") == [
      "NOTICE 1 riverside Go",
      "CLOSED bamboo-bridge",
      "CLOSED steel-bridge",
      "UNCOVERED 1 1 ramos",
    ]

    _ = send("ana", "VISITED ramos 1")
    _ = send("ana", "OFFER 3 landing")
    expect receive("kapitan").last() == "UNCOVERED 1 0"
    close("ana")
    expect receive("kapitan") == ["UNCOVERED 1 3 cruz bautista peña"]
  })
}

test "the committee is told who hasn't answered, by notice and in the order of the map" {
  with_server(() => {
    warn_riverside()
    _ = send("kapitan", "PUBLISH poblacion Go\nPUBLISH riverside Now")
    expect reply_to("ana", "MISSED peña 3,1") == "OK"
    expect receive("kapitan") == ["UNANSWERED 1 1 peña", "UNANSWERED 3 1 peña"]
    expect reply_to("ana", "MISSED cruz 1") == "OK"
    expect receive("kapitan") == ["UNANSWERED 1 2 cruz peña"]
    expect hello("kagawad").last_items(5) == [
      "UNCOVERED 1 4 cruz bautista peña ramos",
      "UNANSWERED 1 2 cruz peña",
      "UNCOVERED 2 3 santos reyes garcia",
      "UNCOVERED 3 4 cruz bautista peña ramos",
      "UNANSWERED 3 1 peña",
    ]
    expect send("kapitan", "END 1") == ["OK", "ENDED 1"]
    expect not receive("ben").any(line => line.starts_with("UNANSWERED"))
  })
}
