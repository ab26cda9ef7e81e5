// Reads the lines that clients send. README.md describes them.
import ./names { Number }
import ./refusal { Refusal }

pub const max_line_size = 2_048

pub type Request = ping | quote(Number)

// Returns the token from a connection's first line.
pub fn parse_hello(line: [u8]) -> Text {
  ["HELLO", token] = (line.utf8() else "").words().list() else fail Refusal.unknown
  token
}

pub fn parse(line: [u8]) -> Request {
  text = line.utf8() else fail Refusal.unknown
  match text.words().list() {
    ["PING"] => :ping
    ["QUOTE", number] => :quote(Number.of(number) else fail Refusal.bad)
    ["PING" | "QUOTE", ..] => fail Refusal.bad
    else => fail Refusal.unknown
  }
}
