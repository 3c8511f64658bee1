import sim

fn numbered_lines(count: Size, line: fn(Int) -> Text) -> Text {
  List.filled_by(count, line).join("\n")
}

test "a map is read, even with comments and the marks that Notepad adds" {
  village = parse("\u{feff}# map\r\nplace a\r\n\r\nplace b\npath ab a b 70\nhousehold cruz east b")
  expect village.places == ["a", "b"]
  expect village.paths == [Footpath { name: "ab", from: 0, to: 1, meters: 70 }]
  expect village.households == [Household { name: "cruz", neighborhood: "east", place: 1 }]
  expect village.place_id("b") == 1 and village.household_id("cruz") == 0
  expect village.has_path("ab") and village.has_neighborhood("east")
  expect not village.has_path("a") and not village.has_neighborhood("cruz")
}

test "a mistake is reported with its line" {
  (line, problem) = each(
    ("road r a a 1", Problem.unknown_line),
    ("path q a a", Problem.unknown_line),
    ("place b,c", Problem.bad_name),
    ("place a", Problem.repeated_name),
    ("path p a a 2", Problem.repeated_name),
    ("household h west a", Problem.repeated_name),
    ("path q a b 1", Problem.unknown_place),
    ("household i east b", Problem.unknown_place),
    ("path q a a 0", Problem.bad_length),
    ("path q a a 100001", Problem.bad_length),
    ("path q a a 99999999999", Problem.bad_length),
  )
  text = "place a\npath p a a 100000\nhousehold h east a\n{line}"
  expect parse(text) fails BadMap { line_number: 4, problem: found } and found == problem
}

test "a map is refused at the first line that's over a limit" {
  places = numbered_lines(2_001, i => "place p{i}")
  expect parse(places) fails BadMap { line_number: 2_001, problem: :too_large }

  paths = numbered_lines(5_001, i => "path p{i} a a 1")
  expect parse("place a\n{paths}") fails BadMap { line_number: 5_002, problem: :too_large }

  households = numbered_lines(5_001, i => "household h{i} east a")
  expect parse("place a\n{households}") fails BadMap { line_number: 5_002, problem: :too_large }
}

// Each row has the ways to write one letter. The last is a no-break space, which a name may hold.
const letters: List<List<Text>> = [
  ["n", "N"],
  ["\u{f1}", "\u{d1}", "n\u{303}", "N\u{303}"],
  ["\u{1ec7}", "\u{1ec6}", "e\u{323}\u{302}", "E\u{302}\u{323}"],
  ["ß", "SS", "ss"],
  ["σ", "Σ", "ς"],
  ["\u{a0}"],
]

type Letter = Int where 0 <= it < 6
type Word = List<Letter> where 1 <= it.size <= 2
type Words = List<Word> where it.size <= 8

fn spell_at_random(word: Word) -> Text {
  word.map(letter => letters[letter][Sim.below(letters[letter].size)]).join("")
}

test "a map is refused exactly when it spells a neighborhood a second way" (words: Words) {
  var text = "place a", firsts = Map<Word, Text>()
  for at, word in words + words {
    name = spell_at_random(word)
    first = copy firsts.get_or_insert(word, name)
    text.add("\nhousehold h{at} {name} a")
    if name != first {
      _ = parse(text) catch mistake {
        message = "{mistake}"
        expect mistake.line_number == at + 2 and message.contains(first) and message.contains(name)
        return
      }

      panic("{first} and {name} were both accepted")
    }

    village = parse(text)
    expect village.has_neighborhood(name) and village.households[at].neighborhood == name
  }
}
