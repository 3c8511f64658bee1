// How lines are read, and which of them keep a connection or end it.
import server/scenarios { wait, write_bytes }
import /src/scenes { exchange, receive, reply_to, send, sign_in, token_of, with_server }
import ./riverside { expect_ana_to_keep_cruz, with_ana_going_to }

with scenarios

test "a line may arrive in pieces, with news in between, but it has to end" {
  with_server(() => {
    sign_in(["kapitan", "cruz", "peña", "santos"])
    for name in ["cruz", "peña"] { expect exchange(name, "GO") == [] }
    expect reply_to("kapitan", "PUBLISH riverside Go") == "OK 1"
    expect exchange("cruz", "T 1\r\nPI") == ["NOTICE 1 riverside Go", "OK"]
    expect send("cruz", "NG") == ["OK"]

    expect send("santos", "PING".pad_end(8_192)) == ["OK"]
    expect exchange("santos", "PING".pad_end(8_194)) == ["BYE too_long"]
    wait(30s)
    expect receive("peña") == ["NOTICE 1 riverside Go", "BYE silent"]
  })
}

test "a line that isn't UTF-8 closes the connection" {
  before = each("HELLO ", "HELLO {token_of("kapitan")}\nPUBLISH poblacion Pe")
  with_server(() => {
    reply = write_bytes("stranger", concat([before, [0xf1], "a\n"]), 1s)
    expect reply.bytes().ends_with("ERR unknown\n") and reply.is_closed()
  })
}

test "a stray Enter costs a volunteer nothing, but a line that isn't a command still does" {
  with_ana_going_to("cruz", () => {
    for line in ["\n", "\r\n", "  \n"] { expect exchange("ana", line) == ["ERR bad"] }
    expect_ana_to_keep_cruz()

    for (name, line) in [("ana", "visited cruz 1\n"), ("stranger", "\n")] {
      reply = write_bytes(name, line, 1s)
      expect reply.bytes() == "ERR unknown\n" and reply.is_closed()
    }
  })
}

test "a volunteer who is silent for 90 seconds is dropped" {
  with_server(() => {
    sign_in(["ana", "ben"])
    wait(88s)
    expect send("ana", "PING") == ["OK"] and receive("ben") == []
    wait(2s)
    expect send("ana", "PING") == ["OK"] and receive("ben") == ["BYE silent"]
  })
}

test "an empty line breaks a volunteer's silence" {
  with_server(() => {
    sign_in(["ana", "ben"])
    wait(60s)
    expect send("ana", "") == ["ERR bad"]
    wait(40s)
    expect send("ana", "PING") == ["OK"] and receive("ben") == ["BYE silent"]
  })
}
