// How the scenes read the treasurer's statement.
import ./helpers { send }

const all_days = "2000-01-01 2999-12-31"

// Each word of a row, under its key. The words with no "=" get the keys below.
pub type Row { words: List<(Text, Text)> }

pub fn Row.new(text: Str) -> Row {
  bare_keys: List<Text> = if text.starts_with("TOTAL ") {
    ["kind", "family"]
  } else {
    ["kind", "number", "time"]
  }

  var row = Row { words: [] }
  for i, word in text.words().list() {
    (key, value) = word.cut('=')
    row.words.push((if value is none { bare_keys[i] } else { Text(key) }, word))
  }

  row
}

pub fn Row.pick(self, is_wanted: fn(Str) -> Bool) -> Text {
  @words.filter(((key, _)) => is_wanted(key)).map(((_, word)) => word).join(" ")
}

fn Row.only(self, keys: [Str]) -> Text { @pick(key => keys.has(key)) }

// Only an entry has one.
pub fn Row.number(self) -> Int? { @only(["number"]).to_int() }

// Rosa asks for it, and puts aside any notices that come first.
pub fn read_statement(days: Str = all_days) -> List<Row> {
  heard = send("rosa", "STATEMENT {days}").lines()
  heading = heard.find_where(text => text.starts_with("OK ")) else panic("she got {heard}")
  rows = heard[heading + 1..]
  expect heard[heading] == "OK {rows.size}"
  rows.map(text => Row(text))
}

pub fn statement_with(keys: [Str], days: Str = all_days) -> List<Text> {
  read_statement(days).map(row => row.only(keys))
}

pub fn calls_listed() -> List<Text> {
  calls = read_statement().filter(row => row.only(["kind"]) == "CALL")
  calls.map(row => row.only(["by", "billed", "charge", "ended"]))
}

pub fn entry_numbers() -> List<Int> { read_statement().filter_map(row => row.number()) }
