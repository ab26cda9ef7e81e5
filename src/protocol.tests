test "an amount is exact, and in range" {
  expect ["7", "7.5", "0.07", "1000000000"].map(text => parse_amount(text))
    == [700, 750, 7, 100_000_000_000]
  expect parse_amount(each("", "-1", "0.005", "1,50", "1000000000.01", "9".repeat(30))) fails :bad
  expect parse("DEPOSIT 0 nothing") fails :bad
}

test "any line is either read or refused" (line: List<u8>) {
  _ = parse(line) catch _ {}
}
