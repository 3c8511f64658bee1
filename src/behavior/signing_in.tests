// Tokens and roles.
import fake_net
import server/scenarios { checkpoint, count_writes_containing, wait, write_bytes }
import /src/scenes { receive, reply_to, send, sign_in, token_of, with_server }

with scenarios

test "a token says who someone is" {
  with_server(() => {
    expect send("a", "HELLO {token_of("peña")}")[0] == "OK household peña"
    expect send("b", "HELLO {token_of("ana")}")[0] == "OK volunteer ana"
    expect send("c", "HELLO {token_of("kapitan")}")[0] == "OK committee kapitan"
  })
}

test "a wrong token or a line that isn't a command closes the connection, and no later line runs" {
  (lines, last_reply) = each(
    ("HELLO {token_of("nobody")}", "ERR denied\n"),
    ("PING", "ERR unknown\n"),
    ("HELLO {token_of("kagawad")}\nHI", "ERR unknown\n"),
  )
  with_server(() => {
    reply = write_bytes("stranger", "{lines}\nPUBLISH poblacion Stay\n", 1s)
    expect reply.bytes().ends_with(last_reply) and reply.is_closed()
    sign_in(["kapitan"])
    expect reply_to("kapitan", "PUBLISH poblacion Go") == "OK 1"
  })
}

// Only a public address has its guesses limited, and a scene's named connections are all local.
fn hello_from_the_internet(token: Str) -> Text {
  fake_net.at(fake_net.nth_address(1))
  :ok(socket) = Net.connect("127.0.0.1", scenarios.port) else panic("the server is listening")
  _ = Net.write(socket, "HELLO {token}\n")
  var reply = List<u8>()
  _ = Net.read(socket, edit reply, 100)
  reply.utf8_lossy()
}

test "an address that keeps guessing is told to wait, which doesn't lock out a long token" {
  with_server(() => {
    for _ in 0..30 { expect hello_from_the_internet("guess") == "ERR denied\n" }
    expect hello_from_the_internet("guess") == "ERR try_later\n"
    expect hello_from_the_internet(token_of("cruz")) == "OK household cruz\n"
    wait(3s)
    expect hello_from_the_internet("guess") == "ERR denied\n"
  })
}

test "no token, right or wrong, is sent back, logged or saved" {
  with_server(() => {
    since = checkpoint()
    near_miss = token_of("kapitan") + "0"
    replies = send("stranger", "HELLO {near_miss}")
      + send("kapitan", "HELLO {token_of("kapitan")}\nPUBLISH riverside Lumikas\nSTATUS 1")
      + send("ana", "HELLO {token_of("ana")}\nOFFER 1 plaza\nVISITED cruz 1")
      + send("cruz", "HELLO {token_of("cruz")}\nHELLO {token_of("cruz")}")

    shared_ending = token_of("")
    expect not replies.any(line => line.contains(shared_ending))
    expect since.places_reached(shared_ending) == [] and not since.output().contains(shared_ending)
    expect count_writes_containing(shared_ending) == 0 and count_writes_containing("Lumikas") > 0
  })
}

test "each role can use only its own commands" {
  with_server(() => {
    sign_in(["cruz", "ana", "kapitan"])
    for (request, owner) in [
      ("PUBLISH poblacion Go", "kapitan"),
      ("END 1", "kapitan"),
      ("STATUS 1", "kapitan"),
      ("CLOSE river-walk", "kapitan"),
      ("OPEN river-walk", "kapitan"),
      ("RETRY cruz", "kapitan"),
      ("GOT 1", "cruz"),
      ("OFFER 1 plaza", "ana"),
      ("GOING cruz", "ana"),
      ("VISITED cruz 1", "ana"),
      ("MISSED cruz 1", "ana"),
    ] {
      for name in ["cruz", "ana", "kapitan"] {
        expect (reply_to(name, request) == "ERR forbidden") == (name != owner)
      }
    }
  })
}

test "signing in again replaces the older connection" {
  with_server(() => {
    sign_in(["kapitan", "cruz"])
    expect send("new", "HELLO {token_of("cruz")}") == ["OK household cruz"]
    goodbye = write_bytes("cruz", "", 1s)
    expect goodbye.bytes() == "BYE replaced\n" and goodbye.is_closed()

    expect reply_to("kapitan", "PUBLISH riverside Go") == "OK 1"
    expect receive("new") == ["NOTICE 1 riverside Go"]
  })
}
