// Several people act at once, in each order that the simulation finds.
import tasks
import server/scenarios { close, wait }
import /src/scenes {
  paths_closed_at_sign_in, receive, reply_to, restart, send, sign_in, status, with_server,
}
import ./riverside { send_ana_over_the_bridge, warn_riverside }

with scenarios

test "notices that are published at once get different numbers" {
  with_server(() => {
    names = ["kapitan", "kagawad"]
    sign_in(names)
    replies =
      simulate(only: [], () => tasks.map(names, name => reply_to(name, "PUBLISH poblacion {name}")))
    expect replies.sorted() == ["OK 1", "OK 2"]
  })
}

test "when volunteers offer, leave and report at once, each door ends up in one place" {
  with_server(() => {
    warn_riverside()
    _ = send("ana", "OFFER 3 landing")
    simulate(only: [], () => {
      _ = tasks.all(
        () => {
          _ = send("ana", "VISITED cruz 1")
          close("ana")
        },
        () => {
          _ = send("ben", "OFFER 5 plaza\nVISITED cruz 1\nOFFER 1 plaza")
        },
        () => { _ = send("kapitan", "CLOSE bamboo-bridge") },
      )
      wait(1s)
    })

    listings = status(1)
    expect listings[0] == "visited cruz ana" or listings[0] == "visited cruz ben"
    expect listings[1..] == ["uncovered bautista", "assigned peña ben", "uncovered ramos"]
  })
}

test "when volunteers miss one door at once, it has one miss, and each has used a door" {
  with_server(() => {
    warn_riverside()
    names = ["ana", "ben"]
    for name in names { _ = send(name, "OFFER 1 plaza") }
    simulate(only: [], () => {
      _ = tasks.map(names, name => send(name, "MISSED cruz 1"))
      wait(1s)
    })

    expect status(1)
      == ["uncovered cruz missed 1", "uncovered bautista", "uncovered peña", "uncovered ramos"]
  })
}

test "when a GOING races a nearer offer, the door is kept exactly if it got OK" {
  with_server(() => {
    send_ana_over_the_bridge()
    lines = simulate(only: [], () => {
      (early, _, _) = tasks.all(
        () => send("ana", "OFFER 2 plaza\nGOING cruz"),
        () => send("ben", "OFFER 2 landing"),
        () => send("kapitan", "CLOSE steel-bridge"),
      )
      wait(1s)
      early + receive("ana")
    })

    replies = lines.filter(line => line == "OK" or line.starts_with("ERR"))
    expect replies == ["OK", "OK"] or replies == ["OK", "ERR not_yours"]
    expect status(1)[0] == "assigned cruz {if replies[1] == "OK" { "ana" } else { "ben" }}"
  })
}

test "a list that was planned for a larger offer isn't sent after a smaller one" {
  with_server(() => {
    warn_riverside()
    lines = simulate(only: [], () => {
      send("ana", "OFFER 3 landing\nOFFER 1 landing") + receive("ana")
    })

    expect lines.last_items(3) == ["OK", "DOORS 1", "DOOR cruz 1 landing 0"]
  })
}

test "when a path is closed and opened at once, a restart finds it as everyone was told" {
  with_server(() => {
    sign_in(["kapitan", "kagawad"])
    simulate(only: [], () => {
      _ = tasks.all(
        () => send("kapitan", "OPEN river-walk"),
        () => send("kagawad", "CLOSE river-walk"),
      )
      wait(1s)
    })

    before = paths_closed_at_sign_in("ana")
    restart([])
    expect paths_closed_at_sign_in("ben") == before
  })
}
