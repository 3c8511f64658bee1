// The kinds of text that the broker takes in and passes on. None can hold a line break or another
// control character, so none can pass for a line of the protocol.

pub const max_name_size = 40
pub const max_message_size = 2_000

// The name of a person, a household, a neighborhood, a place or a path.
pub type Name = Text where is_name(it)

// What a notice says.
pub type Message = Text where is_message(it)

fn is_name(text: Str) -> Bool {
  1 <= text.size <= max_name_size and is_printable(text) and not text.has(' ') and not text.has(',')
}

fn is_message(text: Str) -> Bool {
  text.size <= max_message_size and not text.is_blank() and is_printable(text)
}

fn is_printable(text: Str) -> Bool {
  for char in text.chars {
    if char < ' ' or char.is_unsafe_to_print() { return false }
  }

  true
}

expect is_name("Peña") and is_name("purok-3") and is_name("n".repeat(40))
expect not is_name(each("", "a b", "a,b", "a\tb", "a\rb", "n".repeat(41)))
expect is_message("Lumikas na po, Signal #3!") and is_message("m".repeat(2_000))
expect not is_message(each("", "  ", "go\rOK", "go\u{1b}[2J", "m".repeat(2_001)))
