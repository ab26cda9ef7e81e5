// These tests run the real main on a simulated network, disk and clock.
import json
import tasks
import server/scenarios { checkpoint, close, send_sigterm, set_disk_fault, start, wait, write_file }
import ./scenes/handsets { Handset }
import ./scenes/helpers {
  both_ends, connect, dial, everyone, heard_by, open_with, receive, restart, send, set_clock,
  sign_in, sign_in_again, wait_until, with_short_times, with_two_waiting, Stop,
}
import ./scenes/statement_rows { calls_listed }

with scenarios

// What differs between the scenes' configs. A time that's none is left to the relay's default.
pub data Setup {
  warning_seconds: Int = 10,
  turn_seconds: Int? = none,
  away_seconds: Int? = none,
  treasurers: List<Text> = ["rosa"],
  families: List<Text> = ["cruz", "vega"],
}

table members_of(family: Str) -> List<Text> {
  "cruz" => ["ana", "luis"]
  "vega" => ["eva"]
  "ruiz" => ["oli"]
  else   => []
}

// 5201 and 5202 cost a cent a second, and 5301 has a day rate and a night rate.
const phones: List<Text> = ["5201", "5202", "5301"]
const tariffs_json = `
  [
    {"prefix": "52", "first_step": 1, "step": 1, "rates": [{"from": "00:00", "per_minute": 0.60}]},
    {"prefix": "53", "first_step": 30, "step": 6, "rates": [
      {"from": "08:00", "per_minute": 0.40}, {"from": "20:00", "per_minute": 0.20}
    ]}
  ]
  `

fn Setup.config_text(self) -> Text {
  var line_times = ""
  if @turn_seconds is some(seconds) { line_times.add("\"turn_seconds\": {seconds}, ") }
  if @away_seconds is some(seconds) { line_times.add("\"away_seconds\": {seconds}, ") }
  """
    \{
      "time_zone": "America/Mexico_City",
      "warning_seconds": {@warning_seconds}, "slice_seconds": 2, {line_times}"ring_seconds": 20,
      "treasurers": {json.encode(@treasurers)},
      "families": {json.encode(Map.of(@families, family => (family, members_of(family))))},
      "phones": {json.encode(phones)},
      "tariffs": {tariffs_json}
    }
    """
}

pub fn Setup.names(self) -> List<Text> {
  @treasurers + @families.flat_map(family => members_of(family)) + phones
}

pub fn token_of(name: Str) -> Text { "secret-token-of-{name}" }

pub fn with_server(scenario: fn()) { with_setup(Setup {}, scenario) }

// The books are empty, and nobody is signed in.
pub fn with_setup(setup: Setup, scenario: fn()) {
  tokens = "TOKENS={setup.names().map(name => "{name}:{token_of(name)}").join(",")}"
  scenarios.run(
    main,
    settings: [
      "--listen",
      "127.0.0.1:8090",
      "--config",
      "association.json",
      "--data",
      "data",
      tokens,
    ],
    files: [("association.json", setup.config_text())],
    scenario,
  )
}

test "the relay doesn't start on a config that it can't follow" {
  with_server(() => {
    (good, bad, complaint) = each(
      (`["eva"]`, `["eva", "ana"]`, "listed twice"),
      (`["eva"]`, `[]`, "isn't in the config"),
      (`"luis"`, `"Luis Cruz"`, "starting with a letter"),
      (`"prefix": "53"`, `"prefix": "54"`, "no tariff covers"),
      (`"prefix": "53"`, `"prefix": "52"`, "two tariffs have the prefix"),
      ("20:00", "08:00", "in order of time"),
      ("0.60", "-0.60", "per_minute"),
      (`"ring_seconds": 20`, `"away_seconds": 0`, "away_seconds"),
      (`"ring_seconds": 20`, `"away_seconds": 3601`, "away_seconds"),
      (`"ring_seconds": 20`, `"turn_seconds": 0`, "turn_seconds"),
      (`"ring_seconds": 20`, `"turn_seconds": 3601`, "turn_seconds"),
      ("Mexico_City", "Atlantis", "time zone"),
    )
    send_sigterm()
    write_file("association.json", Setup {}.config_text().replace(good, bad))
    since = checkpoint()
    start([])
    expect since.exit_codes() == [2]
    expect since.was_logged(complaint)
  })
}

// ## Waiting for a phone

fn line_for(phone: Str) -> Text { send("rosa", "LINE {phone}") }

test "a member stands in one line, for nothing, and the treasurer and that phone can see it" {
  with_two_waiting(() => {
    expect send("eva", "WAIT 5201") == "OK place=1"
    expect send("eva", "WAIT 5202") == "ERR waiting"
    expect send("eva", "STATUS").lines()[2] == "FAMILY vega balance=10.00 held=0.00"
    for name in ["rosa", "5201"] { expect send(name, "LINE 5201") == "OK 2\n1 eva\n2 luis" }
    for name in ["eva", "5202"] { expect send(name, "LINE 5201") == "ERR forbidden" }
    expect line_for("5202") == "OK 0"
  })
}

test "LEAVE gives up a place, and HANGUP doesn't" {
  with_two_waiting(() => {
    expect send("eva", "HANGUP") == "ERR no_call"
    expect line_for("5201") == "OK 2\n1 eva\n2 luis"
    expect send("eva", "LEAVE\nLEAVE\nWAIT 5201") == "OK\nERR not_waiting\nOK place=2"
    expect line_for("5201") == "OK 2\n1 luis\n2 eva"
  })
}

test "a request about a line that can't be met says why" {
  with_two_waiting(() => {
    for name in ["ana", "eva"] { expect send(name, "WAIT 1") == "ERR no_such_phone" }
    expect line_for("1") == "ERR no_such_phone"
    for request in ["WAIT", "WAIT shop", "WAIT 5201 5202", "LEAVE 5201", "LINE", "LINE shop"] {
      expect send("eva", request) == "ERR bad"
    }

    for name in ["rosa", "5202"] { expect send(name, "WAIT 5201") == "ERR forbidden" }
  })
}

test "a restart empties the lines" {
  with_two_waiting(() => {
    restart(each(Stop.all))
    expect line_for("5201") == "OK 0"
    expect send("eva", "LEAVE") == "ERR not_waiting"
  })
}

// ## Turns

// Ana's call ends, and her receipt is put aside.
fn end_first_call() {
  expect send("ana", "HANGUP").starts_with("ENDED hung_up\nOK")
  expect receive("5201") == "ENDED hung_up"
  _ = receive("ana")
}

test "the first in line gets the phone, however fast another redials" {
  with_two_waiting(() => {
    expect send("ana", "HANGUP\nDIAL 5201").lines().has("ERR busy")
    expect send("luis", "DIAL 5201") == "ERR busy"
    expect receive("eva") == "TURN 5201 3"
    expect send("eva", "DIAL 5201") == "OK rate=0.6000 steps=1/1"
    expect receive("5201") == "ENDED hung_up\nRING eva"
    expect receive("luis") == "PLACE 5201 1"
    expect line_for("5201") == "OK 1\n1 luis"
    expect send("5201", "ANSWER") == "CONNECTED\nWAITING 1\nOK"
    expect receive("eva") == "CONNECTED\nWAITING 1"
  })
}

test "a member who lets their turn run out is out of the line, and nothing is dialed for them" {
  with_two_waiting(() => {
    began = Clock.monotonic()
    end_first_call()
    expect receive("eva") == "TURN 5201 3"
    wait_until(began + 2.8s)
    expect heard_by(["eva", "luis"]) == ""
    expect receive("eva", 500ms) == "MISSED 5201"
    expect receive("luis") == "PLACE 5201 1\nTURN 5201 3"
    expect receive("5201") == ""
    expect send("eva", "LEAVE") == "ERR not_waiting"
    expect send("luis", "LEAVE") == "OK"
    expect calls_listed() == ["by=ana billed=1 charge=0.01 ended=hung_up"]
    dial("ana", "5201")
  })
}

test "a turn goes to the next in line if its member leaves, signs out or calls another phone" {
  with_two_waiting(() => {
    end_first_call()
    expect send("eva", "HANGUP") == "TURN 5201 3\nERR no_call"
    way = each("LEAVE", "DIAL 5202", "close")
    if way == "close" { close("eva") } else { _ = send("eva", way) }
    expect receive("luis")
      == if way == "LEAVE" { "PLACE 5201 1\nTURN 5201 3" } else { "TURN 5201 3" }
    expect line_for("5201") == if way == "LEAVE" { "OK 1\n1 luis" } else { "OK 2\n1 eva\n2 luis" }
  })
}

test "a turn makes the phone busy just as a call does" {
  with_two_waiting(() => {
    end_first_call()
    dial("ana", "5202")
    expect send("ana", "DIAL 5201") == "ERR in_call"
    expect send("rosa", "ALLOW cruz 0.05") == "OK"
    expect send("luis", "DIAL 5201") == "ERR busy"
  })
}

test "a turn is twenty seconds unless the config says otherwise" {
  with_server(() => {
    open_with("5", "3")
    expect send("eva", "WAIT 5201") == "TURN 5201 20\nOK place=1"
    expect receive("eva", 19.5s) == ""
    expect receive("eva", 1s) == "MISSED 5201"
  })
}

test "time in which the relay was frozen doesn't use up a turn" {
  with_short_times("50", () => {
    expect send("eva", "WAIT 5201") == "TURN 5201 3\nOK place=1"
    scenarios.main_host().pause(40s)
    wait(40s)
    dial("eva", "5201")
  })
}

test "when several dial at once, only the one whose turn it is gets through" {
  with_two_waiting(() => {
    end_first_call()
    expect receive("eva") == "TURN 5201 3"
    replies = simulate(only: [], () => {
      tasks.map(["ana", "luis", "eva"], member => send(member, "DIAL 5201"))
    })

    expect replies.map(reply => reply.lines().filter(line => line != "PLACE 5201 1").join("\n"))
      == ["ERR busy", "ERR busy", "OK rate=0.6000 steps=1/1"]
    expect receive("5201") == "RING eva"
  })
}

// ## Being passed over

test "a member who's short is passed over, keeps their place, and can't take a turn that has begun" {
  with_two_waiting(() => {
    expect send("rosa", "ALLOW vega 0.04") == "OK"
    expect receive("eva") == ""
    end_first_call()
    expect receive("eva") == "SKIPPED 5201 allowance_low"
    expect receive("luis") == "TURN 5201 3"
    expect send("rosa", "ALLOW vega 5") == "OK"
    expect send("eva", "DIAL 5201") == "ERR busy"
    dial("luis", "5201")
    expect send("luis", "HANGUP") == "ENDED hung_up\nOK"
    expect receive("eva") == "TURN 5201 3"
    expect line_for("5201") == "OK 1\n1 eva"
  })
}

test "a turn begins when the phone signs in, and ends without a MISSED when it's lost" {
  with_short_times("50", () => {
    close("5201")
    expect send("eva", "WAIT 5201") == "SKIPPED 5201 offline\nOK place=1"
    expect receive("eva", 2s) == ""
    sign_in(["5201"])
    expect receive("eva") == "TURN 5201 3"
    wait(800ms)
    close("5201")
    expect receive("eva") == "SKIPPED 5201 offline"
    expect receive("eva", 3s) == ""
    sign_in(["5201"])
    expect receive("eva") == "TURN 5201 3"
  })
}

test "credit goes to a warned call before it makes anyone in line ready" {
  with_short_times("0.10", () => {
    connect("ana", "5202")
    answered = Clock.monotonic() - 200ms
    wait_until(answered + 4.3s)
    expect receive("ana") == "WARNING 5 pot"
    wait_until(answered + 5s)
    expect send("eva", "WAIT 5201") == "SKIPPED 5201 pot_promised\nOK place=1"
    wait_until(answered + 6s)
    expect send("rosa", "DEPOSIT 0.05 a") == "LOW pot cruz ana\nOK"
    expect receive("ana", 1s) == "REPRIEVE"
    wait_until(answered + 7.4s)
    expect receive("eva") == ""
    expect send("rosa", "DEPOSIT 5.00 b") == "OK"
    expect receive("eva") == "TURN 5201 3"
  })
}

test "if nobody in line is ready, anybody may dial" {
  with_short_times("50", () => {
    connect("eva", "5202")
    expect send("eva", "WAIT 5201") == "SKIPPED 5201 in_call\nOK place=1"
    dial("luis", "5201")
    expect send("eva", "HANGUP").starts_with("ENDED hung_up\nOK")
    expect send("luis", "HANGUP") == "ENDED hung_up\nOK"
    expect receive("eva") == "TURN 5201 3"
  })
}

test "nobody can slip in after the change that makes a member ready" {
  with_short_times("50", () => {
    expect send("rosa", "ALLOW vega 0.04") == "OK"
    expect send("eva", "WAIT 5201") == "SKIPPED 5201 allowance_low\nOK place=1"
    var rosa = Handset("rosa")
    rosa.send("ALLOW vega 5\n")
    while not rosa.has_heard("OK") {
      wait(1ms)
      rosa.read(99)
    }

    expect send("ana", "DIAL 5201") == "ERR busy"
    expect receive("eva") == "TURN 5201 3"
  })
}

test "each word is given once, until the member joins afresh" {
  with_short_times("50", () => {
    expect send("rosa", "ALLOW vega 0") == "OK"
    expect send("eva", "WAIT 5201") == "SKIPPED 5201 allowance_low\nOK place=1"
    for _ in 0..2 {
      close("5201")
      wait(100ms)
      sign_in(["5201"])
    }

    expect send("eva", "WAIT 5201") == "SKIPPED 5201 offline\nOK place=1"
    expect send("eva", "LEAVE\nWAIT 5201") == "OK\nSKIPPED 5201 allowance_low\nOK place=1"
  })
}

test "a member becomes ready when the rate falls, and nobody slips in before the next tick" {
  with_short_times("50", () => {
    set_clock("2027-01-10T19:00:00-06:00")
    expect send("rosa", "ALLOW vega 0.10") == "OK"
    expect send("eva", "WAIT 5301") == "SKIPPED 5301 allowance_low\nOK place=1"
    set_clock("2027-01-10T20:00:00-06:00")
    if each(true, false) { expect send("ana", "DIAL 5301") == "ERR busy" }
    expect receive("eva", 1s) == "TURN 5301 3"
  })
}

test "nobody has a turn while the books are down" {
  with_short_times("50", () => {
    set_disk_fault(:full)
    expect send("rosa", "DEPOSIT 1 dance") == "ERR unsaved"
    expect send("eva", "WAIT 5201") == "SKIPPED 5201 down\nOK place=1"
    expect receive("eva", 10s) == ""
    set_disk_fault(:ok)
    expect receive("eva", 30s) == "TURN 5201 3"
    dial("eva", "5201")
  })
}

// ## Seeing the line

test "both ends hear when the line empties, and the ends of a ringing call hear nothing" {
  with_short_times("50", () => {
    dial("ana", "5201")
    expect send("eva", "WAIT 5201\nLEAVE\nWAIT 5201") == "OK place=1\nOK\nOK place=1"
    expect heard_by(both_ends) == ""
    expect send("5201", "ANSWER") == "CONNECTED\nWAITING 1\nOK"
    expect receive("ana") == "CONNECTED\nWAITING 1"
    expect send("eva", "LEAVE") == "OK"
    for name in both_ends { expect receive(name, 1s) == "WAITING 0" }
    wait(2s)
    for name in everyone { expect receive(name) == "" }
  })
}

test "a caller may wait for the phone that she's talking to, and her turn comes in order" {
  with_two_waiting(() => {
    expect send("ana", "WAIT 5201").ends_with("OK place=3")
    expect send("eva", "LEAVE") == "OK"
    expect send("ana", "HANGUP\nDIAL 5201").lines().has("ERR busy")
    expect send("luis", "LEAVE") == "PLACE 5201 1\nTURN 5201 3\nOK"
    expect receive("ana").ends_with("PLACE 5201 1\nTURN 5201 3")
  })
}

test "joining and leaving in a loop can't flood a call, even one whose phone isn't reading" {
  with_short_times("50", () => {
    var phone = Handset("5201")
    expect send("ana", "DIAL 5201").starts_with("OK")
    phone.send("ANSWER\n")
    began = Clock.monotonic()
    for _ in 0..20 { _ = send("eva", "WAIT 5201\nLEAVE\n".repeat(50) + "PING") }
    expect send("eva", "WAIT 5201") == "OK place=1"
    wait(900ms)

    phone.read(99_999)
    expect phone.heard.ends_with("\nWAITING 1\n")
    expect phone.heard.utf8_lossy().count("WAITING") <= (Clock.monotonic() - began).ms() / 200
  })
}

// ## A lost signal, in line

test "a member who's signed out keeps their place for the time away, counted afresh each time" {
  with_two_waiting(() => {
    close("eva")
    wait(2s)
    expect sign_in_again("eva", "eva") == "OK eva member vega\nPLACE 5201 1"
    close("eva")
    closed = Clock.monotonic()
    wait_until(closed + 3.8s)
    expect heard_by(["luis", "ana", "5201"]) == ""
    wait_until(closed + 4.3s)
    expect receive("luis") == "PLACE 5201 1"
    expect heard_by(both_ends) == "WAITING 1"
    expect line_for("5201") == "OK 1\n1 luis"
    expect sign_in_again("eva", "eva") == "OK eva member vega"
  })
}

test "a member whose connection is replaced was never away" {
  with_two_waiting(() => {
    expect sign_in_again("again", "luis") == "OK luis member cruz\nPLACE 5201 2"
    close("luis")
    wait(10s)
    expect line_for("5201") == "OK 2\n1 eva\n2 luis"
  })
}

test "the time away is two minutes unless the config says otherwise, and runs with no call up" {
  with_server(() => {
    sign_in(["eva"])
    expect send("eva", "WAIT 5201").ends_with("OK place=1")
    close("eva")
    wait(119s)
    sign_in(["rosa"])
    expect line_for("5201") == "OK 1\n1 eva"
    wait(1s)
    expect line_for("5201") == "OK 0"
  })
}

test "replacing a connection neither ends a turn nor lengthens it" {
  with_two_waiting(() => {
    began = Clock.monotonic()
    end_first_call()
    wait_until(began + 1.5s)
    expect sign_in_again("again", "eva") == "OK eva member vega\nPLACE 5201 1\nTURN 5201 1"
    expect sign_in_again("shop", "5201") == "OK 5201 phone"
    expect send("luis", "DIAL 5201") == "ERR busy"
    wait_until(began + 2.8s)
    expect receive("again") == ""
    expect receive("again", 500ms) == "MISSED 5201"
  })
}

test "a member who lost their signal during a turn gets a whole new one" {
  with_short_times("50", () => {
    expect send("eva", "WAIT 5201") == "TURN 5201 3\nOK place=1"
    wait(2s)
    close("eva")
    wait(2s)
    expect sign_in_again("eva", "eva") == "OK eva member vega\nPLACE 5201 1\nTURN 5201 3"
    wait(2.5s)
    dial("eva", "5201")
  })
}

test "a word that a member missed, or that their new connection brings about, goes to that one" {
  with_short_times("50", () => {
    expect send("rosa", "ALLOW vega 0.05") == "OK"
    dial("eva", "5202")
    expect send("5202", "ANSWER") == "CONNECTED\nWARNING 5 allowance\nOK"
    expect send("eva", "WAIT 5201").ends_with("SKIPPED 5201 in_call\nOK place=1")
    if each(true, false) { close("eva") }
    wait(100ms)

    // Her call has ended, and left too little for another.
    expect sign_in_again("again", "eva").lines()[..3]
      == ["OK eva member vega", "PLACE 5201 1", "SKIPPED 5201 allowance_low"]
  })
}

// ## Losing a turn

// It's Luis's turn for that phone. Eva is ahead of him, and has become ready since it began.
fn give_second_in_line_a_turn(phone: Str) {
  expect send("rosa", "ALLOW vega 0") == "OK"
  expect send("eva", "WAIT {phone}") == "SKIPPED {phone} allowance_low\nOK place=1"
  expect send("luis", "WAIT {phone}") == "TURN {phone} 3\nOK place=2"
  expect send("rosa", "ALLOW vega 5") == "OK"
}

test "a member is told once why their turn ended, though someone ahead of them takes the next" {
  with_short_times("50", () => {
    give_second_in_line_a_turn("5201")
    expect send("rosa", "ALLOW cruz 0") == "OK"
    expect receive("eva") == "TURN 5201 3"
    expect receive("luis") == "SKIPPED 5201 allowance_low"
    expect receive("eva", 3s) == "MISSED 5201"
    expect receive("luis") == "PLACE 5201 1"
    expect receive("luis", 5s) == ""

    // Another turn lets the word be given again.
    for request in ["ALLOW cruz 5", "RENEW 0"] { expect send("rosa", request) == "OK" }
    expect receive("luis") == "TURN 5201 3\nSKIPPED 5201 allowance_low"
  })
}

test "a member who calls another phone is told that their turn has ended" {
  with_short_times("50", () => {
    give_second_in_line_a_turn("5201")
    expect send("luis", "DIAL 5202") == "SKIPPED 5201 in_call\nOK rate=0.6000 steps=1/1"
    expect receive("eva") == "TURN 5201 3"
  })
}

// Luis's allowance pays for a call to 5301 until its rate rises.
fn give_turn_before_rate_rises() {
  set_clock("2027-01-10T07:00:00-06:00")
  expect send("rosa", "ALLOW cruz 0.10") == "OK"
  give_second_in_line_a_turn("5301")
}

test "a member is told within a second when a rising rate ends their turn" {
  with_short_times("50", () => {
    give_turn_before_rate_rises()
    set_clock("2027-01-10T08:00:00-06:00")
    expect receive("luis", 1s) == "SKIPPED 5301 allowance_low"
    expect receive("eva") == "TURN 5301 3"
  })
}

// Returns the notices of that kind that either of Luis's connections gets.
fn heard_across_replacement(kind: Str) -> List<Text> {
  heard = [sign_in_again("again", "luis"), receive("again", 1s), receive("luis")]
  heard.join("\n").lines().filter(line => line.starts_with(kind)).map(line => Text(line))
}

test "a member whose connection is replaced just as their turn ends is still told" {
  with_short_times("50", () => {
    give_turn_before_rate_rises()
    wait(each(0ms, 100ms))  // Ticks are two tenths apart.
    set_clock("2027-01-10T08:00:00-06:00")
    expect heard_across_replacement("SKIPPED") == ["SKIPPED 5301 allowance_low"]
  })
}

test "a member whose connection is replaced just as their turn runs out is still told" {
  with_short_times("50", () => {
    connect("ana", "5202")
    wait(each(0ms, 100ms))  // Her call has set the ticks going.
    began = Clock.monotonic()
    expect send("luis", "WAIT 5201") == "TURN 5201 3\nOK place=1"
    wait_until(began + each(2.95s, 3.05s, 3.15s))
    expect heard_across_replacement("MISSED") == ["MISSED 5201"]
  })
}
