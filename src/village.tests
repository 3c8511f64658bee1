fn numbered_lines(count: Size, line: fn(Int) -> Text) -> Text {
  List.filled_by(count, line).join("\n")
}

test "a map is read, even with comments and the marks that Notepad adds" {
  village = parse("\u{feff}# map\r\nplace a\r\n\r\nplace b\npath ab a b 70\nhousehold cruz east b")
  expect village.places == ["a", "b"]
  expect village.paths == [Footpath { name: "ab", from: 0, to: 1, meters: 70 }]
  expect village.households == [Household { name: "cruz", neighborhood: "east", place: 1 }]
  expect village.place_id("b") == 1 and village.household_id("cruz") == 0
  expect village.has_path("ab") and village.has_neighborhood("east")
  expect not village.has_path("a") and not village.has_neighborhood("cruz")
}

test "a mistake is reported with its line" {
  (line, problem) = each(
    ("road r a a 1", Problem.unknown_line),
    ("path q a a", Problem.unknown_line),
    ("place b,c", Problem.bad_name),
    ("place a", Problem.repeated_name),
    ("path p a a 2", Problem.repeated_name),
    ("household h west a", Problem.repeated_name),
    ("path q a b 1", Problem.unknown_place),
    ("household i east b", Problem.unknown_place),
    ("path q a a 0", Problem.bad_length),
    ("path q a a 100001", Problem.bad_length),
    ("path q a a 99999999999", Problem.bad_length),
  )
  text = "place a\npath p a a 100000\nhousehold h east a\n{line}"
  expect parse(text) fails BadMap { line_number: 4, problem: found } and found == problem
}

test "a map is refused at the first line that's over a limit" {
  places = numbered_lines(2_001, i => "place p{i}")
  expect parse(places) fails BadMap { line_number: 2_001, problem: :too_large }

  paths = numbered_lines(5_001, i => "path p{i} a a 1")
  expect parse("place a\n{paths}") fails BadMap { line_number: 5_002, problem: :too_large }

  households = numbered_lines(5_001, i => "household h{i} east a")
  expect parse("place a\n{households}") fails BadMap { line_number: 5_002, problem: :too_large }
}
