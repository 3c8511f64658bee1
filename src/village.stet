// The village's map: its places, the paths between them, and where each household lives. It's read
// once, at startup, from a file like demo/village.txt.
import unicode
import ./words { Name }

// These are several times the size of a large barangay, and keep a new plan quick to make.
const max_places = 2_000
const max_paths = 5_000
const max_households = 5_000

// Each of these is a position in one of Village's lists. They're never saved, since the map may be
// edited between runs.
pub type PlaceId = Size
pub type PathId = Size
pub type HouseholdId = Size

pub type Meters = u32 where 1 <= it <= 100_000

// A road, a trail or a footbridge, which can be walked both ways.
pub data Footpath { name: Name, from: PlaceId, to: PlaceId, meters: Meters }

pub data Household { name: Name, neighborhood: Name, place: PlaceId }

pub type Village {
  pub readonly places: List<Name> = [],
  pub readonly paths: List<Footpath> = [],
  pub readonly households: List<Household> = [],
  place_ids: Map<Text, PlaceId> = Map(),
  household_ids: Map<Text, HouseholdId> = Map(),
  path_names: Set<Text> = Set(),
  neighborhoods: Map<Text, Name> = Map(),  // by their spelling keys
}
  // A neighborhood has one spelling, or a notice to it would pass some of its households by.
  claim every one in @households {
    every other in @households {
      one.neighborhood == other.neighborhood
        or spelling_key(one.neighborhood) != spelling_key(other.neighborhood)
    }
  }

  // Each household's spelling is the one on file, so a notice can name it.
  claim every home in @households {
    @neighborhoods.get(spelling_key(home.neighborhood)) == home.neighborhood
  }

// Two names have the same key if they differ only by case or by how an accent is encoded.
// `unicode.name_key` would go further, and ignore a no-break space at either end.
fn spelling_key(name: Str) -> Text { unicode.nfd(unicode.fold_full(unicode.nfd(name))) }

pub fn Village.place_id(self, name: Str) -> PlaceId? { @place_ids.get(name) }
pub fn Village.household_id(self, name: Str) -> HouseholdId? { @household_ids.get(name) }

pub fn Village.household(self, name: Str) -> read Household? {
  @households[try @household_id(name)]
}

pub fn Village.has_path(self, name: Str) -> Bool { @path_names.has(name) }

pub fn Village.has_neighborhood(self, name: Str) -> Bool {
  @neighborhoods.get(spelling_key(name)) == name
}

// ## Reading the map

type Problem =
  | unknown_line
  | bad_name
  | repeated_name
  | unknown_place
  | bad_length
  | too_large
  | second_spelling(first: Name, second: Name)

fn Problem.message(self) -> LogLine {
  match self {
    :unknown_line => "it isn't a whole place, path or household line"
    :bad_name => "a name has to be 1 to 40 bytes, with no comma or control character"
    :repeated_name => "that name is in use already"
    :unknown_place => "it names a place that no earlier line does"
    :bad_length => "a path has to be 1 to 100000 whole meters long"
    :too_large => "a map has at most 2000 places, 5000 paths and 5000 households"
    :second_spelling(first, second) =>
      "neighborhoods {first} and {second} differ only by case or an accent's encoding"
  }
}

pub type BadMap { line_number: Int, problem: Problem }

pub BadMap is Shown {
  fn text(self) -> LogLine { "line {@line_number} of the map: {@problem.message()}" }
}

pub fn parse(text: Str) -> Village {
  var village = Village {}
  for index, line in text.trim_prefix("\u{feff}").lines() {
    if line.is_blank() or line.trim_start().starts_with("#") { continue }
    village.add_line(line) catch problem { fail BadMap { line_number: index + 1, problem } }
  }

  village
}

fn Village.add_line(edit self, line: Str) {
  match line.words().list() {
    ["place", name] => @add_place(parse_name(name))
    ["path", name, from, to, meters] => @add_path(Footpath {
      name: parse_name(name),
      from: @known_place(from),
      to: @known_place(to),
      meters: parse_meters(meters) else fail Problem.bad_length,
    })
    ["household", name, neighborhood, place] => @add_household(Household {
      name: parse_name(name),
      neighborhood: parse_name(neighborhood),
      place: @known_place(place),
    })
    else => fail Problem.unknown_line
  }
}

fn Village.add_place(edit self, name: Name) {
  if @place_ids.has(name) { fail Problem.repeated_name }
  if @places.size >= max_places { fail Problem.too_large }
  @place_ids[name] = @places.size
  @places.push(name)
}

fn Village.add_path(edit self, path: Footpath) {
  if @path_names.has(path.name) { fail Problem.repeated_name }
  if @paths.size >= max_paths { fail Problem.too_large }
  @path_names.add(path.name)
  @paths.push(path)
}

fn Village.add_household(edit self, household: Household) {
  if @household_ids.has(household.name) { fail Problem.repeated_name }
  if @households.size >= max_households { fail Problem.too_large }
  spelling = household.neighborhood
  first = @neighborhoods.get_or_insert(spelling_key(spelling), spelling)
  if first != spelling { fail Problem.second_spelling(first, spelling) }

  @household_ids[household.name] = @households.size
  @households.push(household)
}

fn Village.known_place(self, name: Str) -> PlaceId {
  @place_id(name) else fail Problem.unknown_place
}

fn parse_name(word: Str) -> Name { Name.of(word) else fail Problem.bad_name }

fn parse_meters(word: Str) -> Meters? { Meters.of(try u32.of(try word.parse_digits(10))) }
