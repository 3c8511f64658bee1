// Says where a client's line ends, and how long it may be.
import server/listener

pub const max_size = 8_192

// `text` leaves out the LF or CR LF that ends the line, and `size` counts it.
pub data Line { text: List<u8>, size: Size }

// Returns none until the whole line has arrived. Fails as soon as no ending could save it.
pub fn first(input: [u8]) -> Line? {
  (before, rest) = input.cut('\n')
  if before.size > max_size + 1 { fail listener.EndReason.too_long }  // The one more may be a CR.
  if rest is none { return none }

  text = before.strip_suffix("\r") else before
  if text.size > max_size { fail listener.EndReason.too_long }
  Line { text, size: before.size + 1 }
}

expect first("PING\nPI") == Line { text: "PING".bytes, size: 5 }
expect first("PING\r\r\n") == Line { text: "PING\r".bytes, size: 7 }
expect first("\n") == Line { text: [], size: 1 }
expect first(each("", "PING", "PING\r", "x".repeat(8_193))) is none
expect first("x".repeat(8_192) + each("\n", "\r\n"))?.text.size == 8_192
expect first("x".repeat(8_193) + each("\n", "\r\n", "x")) fails :too_long
