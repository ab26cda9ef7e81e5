// What people, families and phones are called. None of them can hold a space or a line break, so
// each is one word of the protocol.

pub type Name = Text where is_name(it), "must be 1 to 32 of a-z, 0-9 and -, starting with a letter"

// A village phone's number, or the start of one.
pub type Number = Text where is_number(it), "must be 1 to 15 digits"

// What the treasurer calls a payment.
pub type Reference = Text where 1 <= it.size <= 64 and it.bytes.all(c => c is '!'..='~')

fn is_name(text: Str) -> Bool {
  1 <= text.size <= 32
    and text[0] is 'a'..='z'
    and text.bytes.all(c => c is 'a'..='z' | '0'..='9' | '-')
}

fn is_number(text: Str) -> Bool { 1 <= text.size <= 15 and text.bytes.all(c => c.is_digit()) }

pub proof fn no_name_is_a_number() {
  claim every name: Name {
    every number: Number { name != number }
  }
}
