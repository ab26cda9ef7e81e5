// Reads the lines that clients send. README.md describes them.
import time { Date }
import ./entries { Amount, Direction, Payment }
import ./names { Name, Number, Reference }
import ./notices { Speech }
import ./pricing { Money }
import ./refusal { Refusal }

pub const max_line_size = 2_048

pub type Request =
  | ping
  | quote(Number)
  | dial(Number)
  | answer
  | say(Speech)
  | hang_up
  | wait(Number)
  | leave
  | waitlist(Number)
  | status
  | pay(Payment)
  | allow(family: Name, amount: Amount)
  | renew(Amount)
  | statement(first: Date, last: Date)

// Returns the token from a connection's first line.
pub fn parse_hello(line: [u8]) -> Text {
  ["HELLO", token] = (line.utf8() else "").words().list() else fail Refusal.unknown
  token
}

pub fn parse(line: [u8]) -> Request {
  text = line.utf8() else fail Refusal.unknown
  if text.strip_prefix("SAY ") is some(speech) { return :say(parse_speech(speech)) }
  match text.words().list() {
    ["PING"] => :ping
    ["QUOTE", number] => :quote(Number.of(number) else fail Refusal.bad)
    ["DIAL", number] => :dial(Number.of(number) else fail Refusal.bad)
    ["ANSWER"] => :answer
    ["HANGUP"] => :hang_up
    ["WAIT", number] => :wait(Number.of(number) else fail Refusal.bad)
    ["LEAVE"] => :leave
    ["LINE", number] => :waitlist(Number.of(number) else fail Refusal.bad)
    ["STATUS"] => :status
    ["DEPOSIT", amount, reference] => :pay(parse_payment(:deposit, amount, reference))
    ["WITHDRAW", amount, reference] => :pay(parse_payment(:withdrawal, amount, reference))
    ["ALLOW", family, amount] => :allow(Name.of(family) else fail Refusal.bad, parse_amount(amount))
    ["RENEW", amount] => :renew(parse_amount(amount))
    ["STATEMENT", first, last] => :statement(parse_date(first), parse_date(last))
    ["PING" | "QUOTE" | "DIAL" | "ANSWER" | "SAY" | "HANGUP", ..] => fail Refusal.bad
    ["WAIT" | "LEAVE" | "LINE", ..] => fail Refusal.bad
    ["STATUS" | "DEPOSIT" | "WITHDRAW" | "ALLOW" | "RENEW" | "STATEMENT", ..] => fail Refusal.bad
    else => fail Refusal.unknown
  }
}

// With a control character, such as CR, speech could pass for a line from the relay.
fn parse_speech(text: Str) -> Speech {
  if text.char_list().any(c => c.is_unsafe_to_print()) { fail Refusal.bad }
  Speech.of(text) else fail Refusal.bad
}

fn parse_payment(direction: Direction, amount: Str, reference: Str) -> Payment {
  cents = parse_amount(amount)
  if cents == 0 { fail Refusal.bad }
  Payment { direction, reference: Reference.of(reference) else fail Refusal.bad, amount: cents }
}

fn parse_amount(text: Str) -> Amount {
  // **An amount** has only digits, but for a point that follows one and has one or two after it.
  claim if succeeds {
    text.size > 0 and every i in 0..text.size {
      text[i].is_digit()
        or (text[i] == '.' and i > 0 and text[i - 1].is_digit() and 1 <= text.size - 1 - i <= 2)
    }
  }

  // By itself, Money.read would also take 1.000, 1e3 and +5.
  (whole, fraction) = text.cut('.')
  if not is_digits(whole) { fail Refusal.bad }
  if fraction is some(cents) and not (is_digits(cents) and cents.size <= 2) { fail Refusal.bad }
  money = Money.read(text) else fail Refusal.bad
  Amount.of(money.units) else fail Refusal.bad
}

fn is_digits(text: Str) -> Bool { not text.is_empty() and text.bytes.all(c => c.is_digit()) }

fn parse_date(text: Str) -> Date { Date.parse(text) else fail Refusal.bad }
