test "an amount is exact, and in range" {
  expect ["7", "7.5", "0.07", "1000000000"].map(text => parse_amount(text))
    == [700, 750, 7, 100_000_000_000]
  expect parse_amount(each("", "-1", "0.005", "1,50", "1000000000.01", "9".repeat(30))) fails :bad
  expect parse_amount("0".repeat(2_000) + "1000000000.00") == 100_000_000_000
  expect parse("DEPOSIT 0 nothing") fails :bad
}

// Every text of up to that many of the characters, apart from the empty one.
fn spellings(characters: Str, max_size: Int) -> List<Text> {
  if max_size == 0 { return [] }
  tails = spellings(characters, max_size - 1) + [""]
  characters.char_list().flat_map(first => tails.map(tail => "{first}{tail}"))
}

fn amount_in(line: Str) -> Int? {
  request = parse(line) catch reason {
    expect reason is :bad
    return none
  }

  match request {
    :pay(payment) => payment.amount
    :allow(_, amount) | :renew(amount) => amount
    else => panic("that request has no amount")
  }
}

test "of all the ways to spell a number, each request takes just the plain ones" {
  var plain = Map<Text, Int>()
  for digits in spellings("07", 5) {
    cents = 100 * (digits.to_int() else panic("those are digits"))
    for (ending, more) in [
      ("", 0),
      (".0", 0),
      (".7", 70),
      (".00", 0),
      (".07", 7),
      (".70", 70),
      (".77", 77),
    ] {
      plain[digits + ending] = cents + more
    }
  }

  for text in spellings("07.,e+-", 5) + spellings("7.E_x٧", 3) {
    cents = plain.get(text)
    for command in ["ALLOW cruz", "RENEW"] {
      expect (text, amount_in("{command} {text}")) == (text, cents)
    }

    for command in ["DEPOSIT", "WITHDRAW"] {
      expect (text, amount_in("{command} {text} a"))
        == (text, if cents == 0 { none } else { cents })
    }
  }
}

test "any line is either read or refused" (line: List<u8>) {
  _ = parse(line) catch _ {}
}
