// The openings that scenes in several files share. Each is on the demo map, with notice 1 live.
import /src/scenes { receive, reply_to, send, sign_in, with_rest, with_server }

// Has the committee publish notice 1 to the riverside, where no phone is on.
pub fn warn_riverside() {
  sign_in(["kapitan", "ana", "ben"])
  expect reply_to("kapitan", "PUBLISH riverside Go") == "OK 1"
  for name in ["ana", "ben"] { expect receive(name) == ["NOTICE 1 riverside Go"] }
}

// Ana then has cruz and bautista, over bamboo-bridge.
pub fn send_ana_over_the_bridge() {
  warn_riverside()
  expect send("ana", "OFFER 2 school").last()
    == "DOOR bautista 1 landing 320 school-road bamboo-bridge"
  _ = receive("kapitan")
}

// ## After a miss

// Has Ana find nobody at Cruz's, and returns what she's sent. Neither she nor Kapitan has any
// earlier news waiting.
pub fn miss_cruz() -> List<Text> {
  warn_riverside()
  _ = send("ana", "OFFER 5 school") + receive("kapitan")
  send("ana", "MISSED cruz 1")
}

// Runs the scene just after that miss, with a rest of 20 seconds.
pub fn after_missing_cruz(scene: fn()) {
  with_rest(20, () => {
    _ = miss_cruz() + receive("kapitan")
    scene()
  })
}

// Ana's list from the landing, while Cruz rests and then once that's over.
pub const list_during_rest: List<Text> = [
  "DOORS 2",
  "DOOR bautista 1 landing 0",
  "DOOR peña 1 fishpond 250 river-walk",
]

pub const list_after_rest: List<Text> = [
  "DOORS 3",
  "DOOR cruz 1 landing 0",
  "DOOR bautista 1 landing 0",
  "DOOR peña 1 fishpond 250 river-walk",
]

// ## After a GOING

// Runs the scene once Ana has cruz and bautista, and has said that she's going to this one.
pub fn with_ana_going_to(door: Str, scene: fn()) {
  with_server(() => {
    send_ana_over_the_bridge()
    expect send("ana", "GOING {door}") == ["OK"]
    scene()
  })
}

// Ben offers from the landing, and gets every door but Cruz's.
pub fn expect_ana_to_keep_cruz() {
  expect send("ben", "OFFER 2 landing")
    == ["OK", "DOORS 2", "DOOR bautista 1 landing 0", "DOOR peña 1 fishpond 250 river-walk"]
  expect receive("ana") == ["DOORS 1", "DOOR cruz 1 landing 320 school-road bamboo-bridge"]
  expect send("kapitan", "STATUS 1").last_items(5) == [
    "OK 4",
    "assigned cruz ana",
    "assigned bautista ben",
    "assigned peña ben",
    "uncovered ramos",
  ]
}
