// Parses a client's line into a request.
import ./people { Role }
import ./records { NoticeId }
import ./refusal { Refusal }
import ./words { Message, Name }

// This keeps a door list short enough to read on a phone.
type DoorCount = Int where 0 <= it <= 50

pub type Request =
  | ping
  | publish(neighborhoods: Set<Name>, message: Message)
  | end(NoticeId)
  | status(NoticeId)
  | set_path(name: Name, is_open: Bool)
  | retry(household: Name)
  | got(NoticeId)
  | offer(doors: DoorCount, place: Name)
  | going(household: Name)
  | visited(household: Name, notices: List<NoticeId>)
  | missed(household: Name, notices: List<NoticeId>)

pub fn Request.is_allowed_for(self, role: Role) -> Bool {
  match self {
    :ping => true
    :publish(_, _) | :end(_) | :status(_) | :set_path(_, _) | :retry(_) => role is :committee
    :got(_) => role is :household
    :offer(_, _) | :going(_) | :visited(_, _) | :missed(_, _) => role is :volunteer
  }
}

pub fn Request.is_change(self) -> Bool {
  match self {
    :ping | :status(_) => false
    :publish(_, _) | :end(_) | :set_path(_, _) | :retry(_) | :got(_) => true
    :offer(_, _) | :going(_) | :visited(_, _) | :missed(_, _) => true
  }
}

// Returns the token in a connection's first line.
pub fn parse_hello(line: [u8]) -> Text {
  ["HELLO", token] =
    (line.utf8() else fail Refusal.unknown).words().list() else fail Refusal.unknown
  token
}

pub fn parse(line: [u8]) -> Request {
  if line.all(byte => byte == ' ') { fail Refusal.bad }  // A stray Enter mustn't end a connection.
  text = line.utf8() else fail Refusal.unknown
  (verb, rest) = text.trim().cut(' ')
  arguments = (rest else "").trim_start()
  match (verb, arguments.words().list()) {
    ("PING", []) => :ping
    ("PUBLISH", _) => parse_publish(arguments)
    ("END", [id]) => :end(parse_number(id))
    ("STATUS", [id]) => :status(parse_number(id))
    ("CLOSE", [path]) => :set_path(parse_name(path), false)
    ("OPEN", [path]) => :set_path(parse_name(path), true)
    ("RETRY", [household]) => :retry(parse_name(household))
    ("GOT", [id]) => :got(parse_number(id))
    ("OFFER", [doors, place]) => {
      :offer(DoorCount.of(parse_number(doors)) else fail Refusal.bad, parse_name(place))
    }
    ("GOING", [household]) => :going(parse_name(household))
    ("VISITED", [household, ids]) => :visited(parse_name(household), parse_numbers(ids))
    ("MISSED", [household, ids]) => :missed(parse_name(household), parse_numbers(ids))
    ("PING" | "END" | "STATUS" | "CLOSE" | "OPEN" | "RETRY", _) => fail Refusal.bad
    ("GOT" | "OFFER" | "GOING" | "VISITED" | "MISSED", _) => fail Refusal.bad
    else => fail Refusal.unknown
  }
}

fn parse_publish(arguments: Str) -> Request {
  (names, text) = arguments.cut(' ')
  neighborhoods = Set.of(names.split(',').list().map(word => parse_name(word)))
  :publish(neighborhoods, Message.of((text else "").trim_start()) else fail Refusal.bad)
}

fn parse_number(word: Str) -> Int { word.parse_digits(10) else fail Refusal.bad }

fn parse_numbers(word: Str) -> List<Int> { word.split(',').list().map(id => parse_number(id)) }

fn parse_name(word: Str) -> Name { Name.of(word) else fail Refusal.bad }

expect parse("PUBLISH b,a,b  Go  now ") == :publish(Set.of([Name("a"), Name("b")]), "Go  now")
expect parse(each("PUBLISH", "PUBLISH a", "PUBLISH a, Go", "PUBLISH a Go\rOK")) fails :bad
expect parse(each("END", "END x", "END -1", "END 1 2", "END 99999999999999999999")) fails :bad
expect parse("OFFER 50 plaza") == :offer(50, "plaza")
expect parse(each("OFFER 51 plaza", "OFFER -1 plaza", "OFFER 3", "OFFER plaza 3")) fails :bad
expect parse(each("GOING", "GOING cruz 1", "GOING cruz,ramos")) fails :bad
expect parse("VISITED cruz 1,3") == :visited("cruz", [1, 3])
expect parse(each("VISITED cruz", "VISITED cruz 1,", "VISITED cruz 1 3")) fails :bad
expect parse("MISSED cruz 1,3") == :missed("cruz", [1, 3])
expect parse(each("MISSED", "MISSED cruz", "MISSED cruz 1,", "MISSED cruz 1 3")) fails :bad
expect parse(each("RETRY", "RETRY cruz 1", "RETRY cruz,ramos")) fails :bad
expect parse(each("publish a Go", "GET / HTTP/1.1")) fails :unknown

// Only `unknown` ends a connection.
test "a line with no command is malformed if it has only spaces, and otherwise unknown" {
  parts = ["", " ", "   ", "\t", "\r", "\u{a0}", "x"]
  line = "{each(parts)}{each(parts)}{each(parts)}"
  if line.replace(" ", "") == "" {
    expect parse(line) fails :bad
  } else {
    expect parse(line) fails :unknown
  }

  expect parse_hello(line) fails :unknown
}
