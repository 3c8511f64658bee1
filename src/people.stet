// Who may sign in, and as what.
import net
import server/auth_throttle
import server/config
import ./refusal { Refusal }
import ./village { Household, Village }
import ./words { Name }

// Each connected volunteer adds a search of the map to every plan.
const max_volunteers = 200

// `code` is how the file of tokens writes the role.
pub table Role | code: Int {
  household    | 0
  volunteer    | 1
  committee    | 2
}

// Other modules can only get a Person by signing in. A household's name is its name on the map.
pub type Person { pub readonly name: Name, pub readonly role: Role }

pub fn Person.home(self, village: Village) -> read Household {
  require @role is :household

  village.household(@name) else panic("a household needs to be on the map to have a token")
}

pub type People { tokens: config.Tokens, by_name: Map<Text, Person> }

pub fn load(file: Path, village: Village) -> People {
  tokens = config.tokens_from_file(file)
  var by_name = Map<Text, Person>()
  for role in Role.all {
    for text in tokens.names_with(role.code) {
      name = Name.of(text) else refuse_name(text, "isn't a valid name")
      if by_name.get(name) is some(other) and other.role != role {
        refuse_name(name, "has two roles")
      }

      if role is :household and village.household_id(name) is none {
        refuse_name(name, "isn't a household on the map")
      }

      by_name[name] = Person { name, role }
    }
  }

  for name in tokens.names() {
    if not by_name.has(name) { refuse_name(name, "needs a role of 0, 1 or 2") }
  }

  if by_name.count((_, person) => person.role is :volunteer) > max_volunteers {
    fail config.exit_error(2, "the file of tokens has more than {max_volunteers} volunteers")
  }

  People { tokens, by_name }
}

fn refuse_name(name: Str, reason: Literal) -> never {
  fail config.exit_error(2, "in the file of tokens, {name} {reason}")
}

pub fn People.sign_in(self, socket: net.Conn, token: Str) -> Person {
  match auth_throttle.verify_token_text(socket, token, @tokens) {
    :valid(name) => @by_name.get(name) else panic("every token's owner has a role")
    :invalid => fail Refusal.denied
    :try_later => fail Refusal.try_later
  }
}
