// Each of these runs many times, with a crash, a power loss or a bad disk at each write in turn.
import server/scenarios { set_disk_fault, wait }
import /src/scenes {
  hello, paths_closed_at_sign_in, receive, reply_to, restart, send, sign_in, with_server,
}
import ./riverside { miss_cruz, warn_riverside }

with scenarios

test "whatever fails, what the broker has confirmed is kept" {
  set_time_limit(120s)
  (name, request, evidence) = each(
    ("kapitan", "PUBLISH poblacion Now", "NOTICE 2 poblacion Now"),
    ("kapitan", "CLOSE river-walk", "CLOSED river-walk"),
    ("ana", "VISITED peña 1", "visited peña ana"),
    ("cruz", "GOT 1", "sent cruz confirmed"),
  )
  with_server(() => {
    warn_riverside()
    sign_in(["cruz"])
    reply = simulate(() => reply_to(name, request))

    restart([])
    seen = hello("kagawad") + send("kagawad", "STATUS 1")
    expect seen.has("NOTICE 1 riverside Go")
    expect seen.has(evidence) or not reply.starts_with("OK")
  })
}

test "whatever fails, a notice that was confirmed as ended, or a path as open, stays so" {
  (request, stale) =
    each(("END 1", "NOTICE 1 riverside Go"), ("OPEN river-walk", "CLOSED river-walk"))
  with_server(() => {
    warn_riverside()
    expect reply_to("kapitan", "CLOSE river-walk") == "OK"
    expect reply_to("ana", "VISITED cruz 1") == "OK"
    reply = simulate(() => reply_to("kapitan", request))

    restart([])
    seen = hello("kagawad")
    expect not seen.has(stale) or reply != "OK"

    // A notice that's still live still has its receipts.
    expect send("kagawad", "STATUS 1").has("visited cruz ana") == seen.has("NOTICE 1 riverside Go")
  })
}

test "whatever fails, a miss or a retry that got OK is kept" {
  set_time_limit(120s)
  (name, request, evidence) = each(
    ("ana", "MISSED peña 1", "uncovered peña missed 1"),
    ("kapitan", "RETRY cruz", "uncovered cruz"),
  )
  with_server(() => {
    _ = miss_cruz()
    reply = simulate(() => reply_to(name, request))

    restart([])
    seen = hello("kagawad") + send("kagawad", "STATUS 1")
    expect seen.has("OK 4") and (seen.has(evidence) or not reply.starts_with("OK"))
  })
}

test "whatever fails, a CLOSE that got OK outlasts an OPEN that was still being saved" {
  with_server(() => {
    sign_in(["kapitan", "kagawad"])
    expect reply_to("kapitan", "CLOSE river-walk") == "OK"
    set_disk_fault(:slow(1s), optional: true)
    lines = simulate(() => {
      _ = send("kapitan", "OPEN river-walk")
      wait(500ms)
      early = send("kagawad", "CLOSE river-walk")
      wait(3s)
      early + receive("kagawad")
    })

    set_disk_fault(:ok)
    restart([])
    expect paths_closed_at_sign_in("bautista") == ["river-walk"] or not lines.has("OK")
  })
}
