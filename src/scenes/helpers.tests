// What the scenes of several topics share. Each send or receive takes a tenth of a second.
import tasks
import time
import server/scenarios {
  close, move_clock, power_loss, send_sigterm, start, wait, write_bytes, write_bytes_until,
  write_file,
}
import /src/main { token_of, with_setup, Setup }

// ## Who is in a scene

// Those who are in every scene's config.
pub const everyone = ["rosa", "ana", "luis", "eva", "5201", "5202", "5301"]

pub const treasurers: List<Text> = ["rosa", "tomas"]

pub const both_ends = ["ana", "5201"]

pub table Caller | family: Str {
  ana            | "cruz"
  eva            | "vega"
}

// ## Sending and receiving

// Sends a line on the named connection, which stays open, and returns the lines that come back.
pub fn send(connection: Str, request: Str) -> Text { converse(connection, "{request}\n", 10s) }

// Returns what has arrived, or else the first that arrives in this time.
pub fn receive(connection: Str, timeout: Duration = 100ms) -> Text {
  converse(connection, "", timeout)
}

// Forecasts can come at any moment of a call, so this skips them. They have a test of their own.
pub fn converse(connection: Str, text: Str, timeout: Duration) -> Text {
  reply = write_bytes_until(connection, text, timeout, so_far => without_forecasts(so_far) != "")
  without_forecasts(reply)
}

fn without_forecasts(reply: scenarios.Reply) -> Text {
  reply.bytes().utf8_lossy().lines().filter(line => not line.starts_with("FORECAST ")).join("\n")
}

pub fn receive_all(connection: Str, timeout: Duration) -> Text {
  write_bytes(connection, "", timeout).bytes().utf8_lossy().trim_end()
}

// Leaves out the notices.
pub fn replies_to(name: Str, requests: Str) -> Text {
  heard = send(name, requests).lines()
  heard.filter(line => line.starts_with("OK") or line.starts_with("ERR")).join(", ")
}

// Returns what has arrived, which has to be the same for each of them.
pub fn heard_by(names: [Str]) -> Text {
  heard = tasks.map(names, name => receive(name))
  for text in heard { expect text == heard[0] }
  heard[0]
}

// ## Signing in

// Each name gets a connection of the same name.
pub fn sign_in(names: [Str]) {
  for name in names {
    expect send(name, "HELLO {token_of(name)}").starts_with("OK")
  }
}

pub fn sign_in_again(connection: Str, name: Str) -> Text {
  send(connection, "HELLO {token_of(name)}")
}

pub fn reconnect_treasurer(name: Str = "rosa") {
  close(name)
  sign_in([name])
}

// ## Time and restarts

pub fn set_clock(to: Str) {
  move_clock((time.parse(to) else panic("that's a time")) - Clock.now())
}

pub fn wait_until(due: MonotonicTime) {
  expect Clock.monotonic() <= due
  wait(due - Clock.monotonic())
}

pub type Stop = power_loss | kill | sigterm

pub fn restart(stop: Stop) {
  match stop {
    :power_loss => power_loss()
    :kill => scenarios.kill()
    :sigterm => send_sigterm()
  }

  start([])
  for name in everyone { close(name) }
  sign_in(everyone)
}

// Only Rosa signs in afterwards.
pub fn restart_with(setup: Setup) {
  send_sigterm()
  write_file("association.json", setup.config_text())
  start([setup.tokens()])
  reconnect_treasurer()
}

// ## Money, calls and waiting lines

pub fn money(cents: Int) -> Text { "{cents / 100}.{(cents % 100).zero_pad(2)}" }

pub fn pot() -> Text { send("rosa", "STATUS").lines()[1] }

// From STATUS, the pot's balance and then each family's.
pub fn balances() -> Text {
  send("rosa", "STATUS").words().filter_map(word => word.strip_prefix("balance=")).join(" ")
}

pub fn open_with(pot_amount: Str, allowance: Str) {
  sign_in(everyone)
  expect send("rosa", "DEPOSIT {pot_amount} raffle") == "OK"
  for family in ["cruz", "vega"] { expect send("rosa", "ALLOW {family} {allowance}") == "OK" }
}

pub fn dial(member: Str, phone: Str) {
  expect send(member, "DIAL {phone}").starts_with("OK rate=")
  expect receive(phone) == "RING {member}"
}

pub fn connect(member: Str, phone: Str) {
  dial(member, phone)
  expect send(phone, "ANSWER") == "CONNECTED\nOK"
  expect receive(member) == "CONNECTED"
}

pub fn waiting_for(phone: Str) -> Text { send("rosa", "LINE {phone}") }

// ## How a scene begins

pub const two_families: Setup = Setup {
  warning_seconds: 5,
  turn_seconds: 3,
  treasurers,
  families: ["vega", "cruz"],
}

pub const three_families: Setup = Setup {
  ..two_families,
  families: ["vega", "cruz", "ruiz"],
  phones: ["5201", "5202", "5301", "8001"],
}

// Everyone in the config is signed in.
pub fn with_empty_books(setup: Setup, scenario: fn()) {
  with_setup(setup, () => {
    sign_in(setup.names())
    scenario()
  })
}

// The warning time is five seconds, so a new call to 5201 or 5202 needs five cents. A turn is three
// seconds, and the time away four.
pub fn with_short_times(pot_amount: Str, scenario: fn()) {
  with_setup(Setup { warning_seconds: 5, turn_seconds: 3, away_seconds: 4 }, () => {
    open_with(pot_amount, "10")
    scenario()
  })
}

// Ana is talking to 5201. Eva is waiting for it, and Luis is behind her.
pub fn with_two_waiting(scenario: fn()) {
  with_short_times("50", () => {
    connect("ana", "5201")
    expect send("eva", "WAIT 5201") == "OK place=1"
    expect heard_by(both_ends) == "WAITING 1"
    expect send("luis", "WAIT 5201") == "OK place=2"
    for name in both_ends { expect receive(name, 1s) == "WAITING 2" }
    scenario()
  })
}
