// These tests run the real main on a simulated network, disk and clock.
import json
import tasks
import server/scenarios {
  checkpoint, close, power_loss, send_sigterm, set_disk_fault, start, wait, write_file,
}
import ./scenes/handsets { Handset }
import ./scenes/helpers {
  balances, both_ends, connect, converse, dial, everyone, heard_by, money, open_with, pot, receive,
  reconnect_treasurer, restart, send, set_clock, sign_in, sign_in_again, treasurers, wait_until,
  with_empty_books, with_short_times, with_two_waiting, Caller, Stop,
}
import ./scenes/statement_rows { calls_listed, entry_numbers, read_statement, statement_with }

with scenarios

// What differs between the scenes' configs. A time that's none is left to the relay's default.
pub data Setup {
  warning_seconds: Int = 10,
  turn_seconds: Int? = none,
  away_seconds: Int? = none,
  treasurers: List<Text> = ["rosa"],
  families: List<Text> = ["cruz", "vega"],
}

table members_of(family: Str) -> List<Text> {
  "cruz" => ["ana", "luis"]
  "vega" => ["eva"]
  "ruiz" => ["oli"]
  else   => []
}

// 5201 and 5202 cost a cent a second, and 5301 has a day rate and a night rate.
const phones: List<Text> = ["5201", "5202", "5301"]
const tariffs_json = `
  [
    {"prefix": "52", "first_step": 1, "step": 1, "rates": [{"from": "00:00", "per_minute": 0.60}]},
    {"prefix": "53", "first_step": 30, "step": 6, "rates": [
      {"from": "08:00", "per_minute": 0.40}, {"from": "20:00", "per_minute": 0.20}
    ]}
  ]
  `

fn Setup.config_text(self) -> Text {
  var line_times = ""
  if @turn_seconds is some(seconds) { line_times.add("\"turn_seconds\": {seconds}, ") }
  if @away_seconds is some(seconds) { line_times.add("\"away_seconds\": {seconds}, ") }
  """
    \{
      "time_zone": "America/Mexico_City",
      "warning_seconds": {@warning_seconds}, "slice_seconds": 2, {line_times}"ring_seconds": 20,
      "treasurers": {json.encode(@treasurers)},
      "families": {json.encode(Map.of(@families, family => (family, members_of(family))))},
      "phones": {json.encode(phones)},
      "tariffs": {tariffs_json}
    }
    """
}

pub fn Setup.names(self) -> List<Text> {
  @treasurers + @families.flat_map(family => members_of(family)) + phones
}

pub fn token_of(name: Str) -> Text { "secret-token-of-{name}" }

pub fn with_server(scenario: fn()) { with_setup(Setup {}, scenario) }

// The books are empty, and nobody is signed in.
pub fn with_setup(setup: Setup, scenario: fn()) {
  tokens = "TOKENS={setup.names().map(name => "{name}:{token_of(name)}").join(",")}"
  scenarios.run(
    main,
    settings: [
      "--listen",
      "127.0.0.1:8090",
      "--config",
      "association.json",
      "--data",
      "data",
      tokens,
    ],
    files: [("association.json", setup.config_text())],
    scenario,
  )
}

test "the relay doesn't start on a config that it can't follow" {
  with_server(() => {
    (good, bad, complaint) = each(
      (`["eva"]`, `["eva", "ana"]`, "listed twice"),
      (`["eva"]`, `[]`, "isn't in the config"),
      (`"luis"`, `"Luis Cruz"`, "starting with a letter"),
      (`"prefix": "53"`, `"prefix": "54"`, "no tariff covers"),
      (`"prefix": "53"`, `"prefix": "52"`, "two tariffs have the prefix"),
      ("20:00", "08:00", "in order of time"),
      ("0.60", "-0.60", "per_minute"),
      (`"ring_seconds": 20`, `"away_seconds": 0`, "away_seconds"),
      (`"ring_seconds": 20`, `"away_seconds": 3601`, "away_seconds"),
      (`"ring_seconds": 20`, `"turn_seconds": 0`, "turn_seconds"),
      (`"ring_seconds": 20`, `"turn_seconds": 3601`, "turn_seconds"),
      ("Mexico_City", "Atlantis", "time zone"),
    )
    send_sigterm()
    write_file("association.json", Setup {}.config_text().replace(good, bad))
    since = checkpoint()
    start([])
    expect since.exit_codes() == [2]
    expect since.was_logged(complaint)
  })
}

// ## The treasurer

test "the treasurer fills the pot and sets allowances, and a member sees only their own" {
  with_server(() => {
    sign_in(["rosa", "eva"])
    for request in ["DEPOSIT 50 raffle", "WITHDRAW 0.25 fee", "ALLOW cruz 9", "ALLOW cruz 20"] {
      expect send("rosa", request) == "OK"
    }

    expect send("rosa", "WITHDRAW 49.76 all") == "ERR pot_low"
    expect send("rosa", "ALLOW rios 5") == "ERR no_such_family"
    expect send("rosa", "STATUS").lines() == [
      "OK 3",
      "POT balance=49.75 held=0.00",
      "FAMILY cruz balance=20.00 held=0.00",
      "FAMILY vega balance=0.00 held=0.00",
    ]
    expect send("eva", "STATUS").lines()
      == ["OK 2", "POT balance=49.75 held=0.00", "FAMILY vega balance=0.00 held=0.00"]
  })
}

test "an amount that isn't written plainly moves no money" {
  with_server(() => {
    sign_in(["rosa"])
    before = send("rosa", "STATUS")
    for amount in ["1.000", "25.500", "1e3", "1e-2", "+5", ".5", "5."] {
      expect send("rosa", "DEPOSIT {amount} a") == "ERR bad"
    }

    for request in ["WITHDRAW 1e1 w", "ALLOW cruz 2.000", "ALLOW cruz -0"] {
      expect send("rosa", request) == "ERR bad"
    }

    expect send("rosa", "STATUS") == before
    for request in ["DEPOSIT 1000 a", "DEPOSIT 0.5 b", "DEPOSIT 007.25 c", "ALLOW cruz 0"] {
      expect send("rosa", request) == "OK"
    }

    expect pot() == "POT balance=1007.75 held=0.00"
  })
}

test "a payment that's sent twice counts once" {
  with_server(() => {
    sign_in(["rosa"])
    expect send("rosa", "DEPOSIT 50 raffle\nDEPOSIT 50.00 raffle") == "OK\nOK"
    expect send("rosa", each("DEPOSIT 51 raffle", "WITHDRAW 50 raffle")) == "ERR reference_used"
    expect pot() == "POT balance=50.00 held=0.00"
  })
}

// ## The statement

test "the statement itemizes an answered call at the rate that it was quoted" {
  with_server(() => {
    set_clock("2027-01-10T19:59:50-06:00")
    open_with("5", "3")
    dial("eva", "5201")
    connect("ana", "5301")
    wait(40s)  // The cheaper band begins meanwhile.
    _ = send("ana", "HANGUP")

    listed = send("rosa", "STATEMENT 2027-01-10 2027-01-10").lines()
    expect listed.map(line => line.cut(' ').0)
      == ["OK", "OPENING", "DEPOSIT", "ALLOWANCE", "ALLOWANCE", "CALL", "TOTAL", "CLOSING"]
    expect listed[2]
      == "DEPOSIT 1 2027-01-10T19:59:50-06:00 by=rosa amount=5.00 reference=raffle pot=5.00"
    expect listed[5].contains(" rate=0.4000 steps=30/6 talked=40.")
    expect listed[5].ends_with(" billed=42 charge=0.28 returned=0.08 ended=hung_up pot=4.72")
    expect send("rosa", "STATEMENT 2027-01-10 2027-02-30") == "ERR bad"
  })
}

test "the calendar's last day can end a statement, or begin one" {
  with_server(() => {
    sign_in(["rosa"])
    set_clock("2027-01-10T12:00:00-06:00")
    expect send("rosa", "DEPOSIT 5 a") == "OK"
    expect send("rosa", "STATEMENT 2000-01-01 9999-12-31").lines() == [
      "OK 3",
      "OPENING pot=0.00",
      "DEPOSIT 1 2027-01-10T12:00:00-06:00 by=rosa amount=5.00 reference=a pot=5.00",
      "CLOSING pot=5.00",
    ]
    expect send("rosa", "STATEMENT 9999-12-31 9999-12-31").lines()
      == ["OK 2", "OPENING pot=5.00", "CLOSING pot=5.00"]
  })
}

test "the statement lists a call that has only just ended" {
  with_server(() => {
    open_with("5", "3")
    connect("ana", "5201")
    set_disk_fault(:slow(1s))
    expect send("ana", "HANGUP") == "ENDED hung_up\nOK"
    expect calls_listed() == ["by=ana billed=1 charge=0.01 ended=hung_up"]
  })
}

test "the statement lists two calls that have just ended, though they're saved one by one" {
  with_server(() => {
    open_with("50", "50")
    connect("ana", "5201")
    connect("eva", "5202")
    set_disk_fault(:slow(each(50ms, 300ms, 1s, 2s)))
    for name in ["ana", "eva"] { expect send(name, "HANGUP").starts_with("ENDED hung_up\nOK") }
    expect calls_listed()
      == ["ana", "eva"].map(name => "by={name} billed=1 charge=0.01 ended=hung_up")
  })
}

test "the statement lists both calls, though the first one's save takes nearly five seconds" {
  with_server(() => {
    open_with("50", "50")
    connect("ana", "5201")
    connect("eva", "5202")
    set_disk_fault(:slow(4.8s))
    expect send("ana", "HANGUP") == "ENDED hung_up\nOK"
    set_disk_fault(:slow(100ms))
    expect send("eva", "HANGUP") == "ENDED hung_up\nOK"
    expect calls_listed()
      == ["ana", "eva"].map(name => "by={name} billed=1 charge=0.01 ended=hung_up")
  })
}

test "whatever the disk does, a statement is complete or else refused, and an old one is given" {
  with_server(() => {
    set_clock("2027-01-09T12:00:00-06:00")
    open_with("5", "3")
    set_clock("2027-01-10T12:00:00-06:00")
    connect("ana", "5201")
    fault = each(scenarios.DiskFault.ok, :slow(1s), :slow(60s), :full, :error)
    set_disk_fault(fault)

    // This doesn't wait for the reply, and the treasurer then asks on a new connection.
    (name, request, kind) = each(
      ("ana", "HANGUP", "CALL"),
      ("rosa", "DEPOSIT 1 dance", "DEPOSIT"),
      ("rosa", "WITHDRAW 1 fee", "WITHDRAWAL"),
      ("rosa", "ALLOW vega 1", "ALLOWANCE"),
    )
    _ = converse(name, "{request}\n", 100ms)
    reconnect_treasurer()

    expect send("rosa", "STATEMENT 2027-01-09 2027-01-09").ends_with("\nCLOSING pot=5.00")
    listed = send("rosa", "STATEMENT 2027-01-10 2027-01-10").lines()
    if fault == :ok or fault == :slow(1s) {
      expect listed[2].starts_with("{kind} 4 ")
      expect pot().starts_with(listed[listed.size - 1].replace("CLOSING pot", "POT balance"))
    } else {
      expect listed == ["ERR unsaved"]
    }
  })
}

// ## Restarts and a bad disk

test "a power failure keeps what was confirmed, and charges an open call no more than it talked" {
  with_server(() => {
    open_with("5", "3")
    dial("eva", "5202")
    connect("ana", "5201")
    wait(9s)
    power_loss()
    wait(1h)
    start([])

    reconnect_treasurer()
    expect send("rosa", "DEPOSIT 5 raffle") == "OK"
    expect send("rosa", "STATUS").lines()[1..] == [
      "POT balance=4.92 held=0.00",
      "FAMILY cruz balance=2.92 held=0.00",
      "FAMILY vega balance=3.00 held=0.00",
    ]
  })
}

test "after a restart, a retried payment isn't made again, and an allowance is as it was last set" {
  with_server(() => {
    open_with("5", "3")
    for request in ["WITHDRAW 1 fee", "ALLOW cruz 2"] { expect send("rosa", request) == "OK" }
    power_loss()
    start([])

    reconnect_treasurer()
    for request in ["DEPOSIT 5 raffle", "WITHDRAW 1 fee"] { expect send("rosa", request) == "OK" }
    expect send("rosa", "DEPOSIT 1 fee") == "ERR reference_used"
    expect send("rosa", "STATUS").lines()[1..] == [
      "POT balance=4.00 held=0.00",
      "FAMILY cruz balance=2.00 held=0.00",
      "FAMILY vega balance=3.00 held=0.00",
    ]
  })
}

test "a crash bills every answered call once, warned or not, though the relay crashes again" {
  with_server(() => {
    set_clock("2027-01-10T21:00:00-06:00")  // The first 30 seconds to 5301 then cost ten cents.
    open_with("5", "3")
    expect send("rosa", "ALLOW vega 0.10") == "OK"
    connect("ana", "5301")
    dial("luis", "5201")
    dial("eva", "5202")
    expect send("5202", "ANSWER") == "CONNECTED\nWARNING 10 allowance\nOK"
    wait(4.5s)  // The last checkpoint is a little under three seconds into Eva's call.
    for _ in 0..2 { restart(:power_loss) }

    expect calls_listed() == [
      "by=ana billed=30 charge=0.10 ended=interrupted",
      "by=eva billed=3 charge=0.03 ended=interrupted",
    ]
  })
}

test "a shutdown saves the last bills, even on a slow disk" {
  with_server(() => {
    open_with("5", "3")
    connect("ana", "5201")
    set_disk_fault(:slow(1s))
    wait(2.3s)  // The checkpoint from two seconds in is now being written.
    send_sigterm()
    set_disk_fault(:ok)
    start([])
    reconnect_treasurer()
    expect calls_listed() == ["by=ana billed=3 charge=0.03 ended=interrupted"]
  })
}

test "the books come back up with the disk, though there's nothing left to save" {
  with_server(() => {
    open_with("5", "3")
    dial("ana", "5201")
    set_disk_fault(:full)
    wait(25s)  // The checkpoints fail, and then the call ends unanswered.
    expect send("eva", "DIAL 5202") == "ERR down"
    set_disk_fault(:ok)
    wait(30s)
    dial("eva", "5202")
  })
}

test "a shutdown ends each call, and charges it exactly" {
  with_server(() => {
    open_with("5", "3")
    connect("ana", "5201")
    wait(3.3s)
    send_sigterm()
    expect receive("ana").ends_with("BYE shutdown")
    start([])
    reconnect_treasurer()
    expect pot() == "POT balance=4.96 held=0.00"
  })
}

test "a shutdown ends a call at once, though someone else's connection is stuck" {
  with_server(() => {
    open_with("5", "3")
    stuck = Handset("eva")
    stuck.jam()
    connect("ana", "5201")
    wait(1.3s)
    send_sigterm()
    start([])
    reconnect_treasurer()
    expect calls_listed() == ["by=ana billed=2 charge=0.02 ended=interrupted"]
  })
}

test "whoever is stuck, no call is metered for more than a tick after a shutdown begins" {
  with_server(() => {
    open_with("5", "3")
    handsets = ["ana", "5201", "eva", "5202", "luis"].map(name => Handset(name))
    for (i, request) in [(0, "DIAL 5201"), (2, "DIAL 5202"), (1, "ANSWER"), (3, "ANSWER")] {
      handsets[i].send("{request}\n")
      wait(10ms)
    }

    for i in each(List<Int>(), [4], [0], [3], [0, 1], [0, 1, 2, 3, 4]) { handsets[i].jam() }
    wait(each(1.1s, 1.7s))
    send_sigterm()
    start([])
    reconnect_treasurer()
    expect calls_listed().sorted()
      == ["ana", "eva"].map(name => "by={name} billed=2 charge=0.02 ended=interrupted")
  })
}

test "while the disk is full, a call is still warned and cut off, and nothing new begins" {
  with_server(() => {
    open_with("0.25", "3")
    connect("ana", "5201")
    set_disk_fault(:full)
    expect send("rosa", "ALLOW vega 1") == "ERR unsaved"
    expect send("rosa", "DEPOSIT 5 dance") == "ERR down"
    expect send("eva", "DIAL 5202") == "ERR down"
    expect receive("ana", 30s) == "WARNING 10 pot"
    expect receive("ana", 30s) == "ENDED out_of_credit"

    set_disk_fault(:ok)
    expect receive("ana", 30s) == "CHARGED 5201 talked=25.000 billed=25 charge=0.25 returned=0.00"
    expect send("rosa", "DEPOSIT 5 dance").ends_with("OK")
  })
}

test "once the books are down, a new change is refused and leaves no trace" {
  with_server(() => {
    open_with("5", "3")
    set_disk_fault(each(scenarios.DiskFault.full, :slow(60s)))
    expect send("rosa", "DEPOSIT 1 dance") == "ERR unsaved"
    before = send("rosa", "STATUS")
    for request in ["DEPOSIT 1 gift", "WITHDRAW 1 fee", "ALLOW cruz 9", "RENEW 9"] {
      expect send("rosa", request) == "ERR down"
    }

    expect send("ana", "DIAL 5201") == "ERR down"
    expect receive("5201") == ""
    expect send("rosa", "STATUS") == before

    // A retry doesn't confirm a payment that still isn't on disk.
    expect send("rosa", "DEPOSIT 1 dance") == "ERR unsaved"
  })
}

// This runs many times, with a crash, a power loss or a disk fault at each write in turn.
test "whatever fails, a deposit counts once, a call is charged once, and nothing stays held" {
  with_server(() => {
    set_clock("2027-01-10T21:00:00-06:00")  // The first 30 seconds then cost ten cents.
    open_with("5", "3")
    connect("ana", "5301")
    wait(3s)
    deposit = simulate(() => {
      _ = send("ana", "HANGUP")
      send("rosa", "DEPOSIT 1 dance")
    })

    wait(10s)
    power_loss()
    start([])
    reconnect_treasurer()
    if deposit != "OK" { expect send("rosa", "DEPOSIT 1 dance") == "OK" }
    expect pot() == "POT balance=5.90 held=0.00"
  })
}

// The treasurer retries whatever wasn't confirmed, and a confirmed change has to be there already.
test "whatever fails, a withdrawal is taken once, and a new allowance replaces the old" {
  with_server(() => {
    open_with("5", "3")
    requests = ["WITHDRAW 1 fee", "ALLOW cruz 2"]
    replies = simulate(() => requests.map(request => send("rosa", request)))

    wait(10s)
    power_loss()
    start([])
    reconnect_treasurer()
    for i, request in requests {
      if replies[i] != "OK" { expect send("rosa", request) == "OK" }
    }

    expect send("rosa", "STATUS").lines()[1..3]
      == ["POT balance=4.00 held=0.00", "FAMILY cruz balance=2.00 held=0.00"]
  })
}

// ## The relay against a paper ledger

type Cents = Int where 1 <= it <= 40
type CallSeconds = Int where 1 <= it <= 9  // Even the shortest warning lasts longer.
type Slip = raffle | dance | fee  // With so few references, they're often used again.
type Hour = Int where 22 <= it <= 26  // From the start of 2027-01-09, and all at the night rate.
type Treasurer = rosa | tomas

type Action =
  | deposit(Treasurer, Slip, Cents)
  | withdraw(Treasurer, Slip, Cents)
  | repeat(Treasurer, Slip)  // The very payment that has this reference, whoever made it.
  | allow(Caller, Cents)
  | renew(Cents)
  | call(Caller, CallSeconds)
  | restart(Stop)
  | cut_off(Caller, Stop)  // The relay stops during a call.
  | set_clock(Hour)

type Actions = List<Action> where it.size <= 12

data Ledger {
  pot: Int,
  allowances: Map<Text, Int>,
  slips: Map<Slip, (Treasurer, Int)> = Map(),  // Who made each payment, and what it did to the pot.
  lines: List<Text>,  // Each entry's kind, its hour, who made it, and the pot after it.
  clock: Hour = 24,
  latest_entry: Hour = 22,
}

fn hour_text(hour: Hour) -> Text {
  "2027-01-{(9 + hour / 24).zero_pad(2)}T{(hour % 24).zero_pad(2)}"
}

fn Ledger.enter(edit self, kind: Str, by: Str, change: Int) {
  @pot += change
  @latest_entry = max(@latest_entry, @clock)
  @lines.push("{kind} {hour_text(@latest_entry)} by={by} pot={money(@pot)}")
}

fn Ledger.pay(edit self, treasurer: Treasurer, slip: Slip, change: Int) {
  if treasurer is :tomas { reconnect_treasurer("tomas") }  // He may have been dropped.
  reply = send(
    treasurer.name,
    "{if change > 0 { "DEPOSIT" } else { "WITHDRAW" }} {money(change.abs())} {slip.name}",
  )
  if @slips.get(slip) is some(earlier) {
    expect reply == if earlier == (treasurer, change) { "OK" } else { "ERR reference_used" }
  } else if @pot + change < 0 {
    expect reply == "ERR pot_low"
  } else {
    expect reply == "OK"
    @slips[slip] = (treasurer, change)
    @enter(if change > 0 { "DEPOSIT" } else { "WITHDRAWAL" }, treasurer.name, change)
  }
}

// The call costs a cent a second, and needs ten cents to begin.
fn Ledger.call(edit self, caller: Caller, seconds: Int) {
  if min(@pot, @allowances[caller.family]) < 10 {
    expect send(caller.name, "DIAL 5201")
      == if @pot < 10 { "ERR pot_low" } else { "ERR allowance_low" }
    return
  }

  dial(caller.name, "5201")
  _ = send("5201", "ANSWER")
  wait(1s * seconds - 600ms)
  _ = send("5201", "HANGUP")
  expect receive(caller.name).contains(" billed={seconds} charge={money(seconds)} ")
  _ = receive("rosa")  // She's told if the call was warned.
  @allowances[caller.family] -= seconds
  @enter("CALL", caller.name, -seconds)
}

// The call's first step costs ten cents, and outlasts it.
fn Ledger.cut_off(edit self, caller: Caller, stop: Stop) {
  if min(@pot, @allowances[caller.family]) < 10 { return }
  dial(caller.name, "5301")
  _ = send("5301", "ANSWER")
  wait(3s)
  restart(stop)
  @allowances[caller.family] -= 10
  @enter("CALL", caller.name, -10)
}

fn Ledger.act(edit self, action: Action) {
  match action {
    :deposit(by, slip, amount) => @pay(by, slip, amount)
    :withdraw(by, slip, amount) => @pay(by, slip, -amount)
    :repeat(by, slip) => if @slips.get(slip) is some((_, change)) { @pay(by, slip, change) }
    :allow(caller, amount) => {
      expect send("rosa", "ALLOW {caller.family} {money(amount)}") == "OK"
      @allowances[caller.family] = amount
      @enter("ALLOWANCE", "rosa", 0)
    }
    :renew(amount) => {
      expect send("rosa", "RENEW {money(amount)}") == "OK"
      for caller in Caller.all {
        @allowances[caller.family] = amount
        @enter("ALLOWANCE", "rosa", 0)
      }
    }
    :call(caller, seconds) => @call(caller, seconds)
    :restart(stop) => restart(stop)
    :cut_off(caller, stop) => @cut_off(caller, stop)
    :set_clock(hour) => {
      set_clock("{hour_text(hour)}:00:00-06:00")
      @clock = hour
    }
  }

  expect send("rosa", "STATUS").lines()[1..] == [
    "POT balance={money(@pot)} held=0.00",
    "FAMILY cruz balance={money(@allowances["cruz"])} held=0.00",
    "FAMILY vega balance={money(@allowances["vega"])} held=0.00",
  ]
}

test "the balances and the statement agree with a paper ledger, across restarts and clock steps" (
  actions: Actions,
) {
  set_time_limit(120s)
  with_setup(Setup { treasurers }, () => {
    sign_in(everyone + ["tomas"])
    var ledger = Ledger {
      pot: 0,
      allowances: Map.of_pairs([("cruz", 0), ("vega", 0)]),
      lines: ["OPENING pot=0.00"],
    }

    opening: List<Action> = [:set_clock(24), :deposit(:rosa, :raffle, 30), :allow(:ana, 25)]
    for action in opening + actions + [Action.restart(:power_loss)] { ledger.act(action) }
    for slip in Slip.all {
      for treasurer in Treasurer.all { ledger.act(:repeat(treasurer, slip)) }
    }

    listed = statement_with(["kind", "time", "by", "pot"])
      .filter(line => line != "TOTAL")
      .map(line => line.words().map(word => word.cut(':').0).join(" "))
    expect listed == ledger.lines + ["CLOSING pot={money(ledger.pot)}"]
  })
}

// ## Waiting for a phone

fn line_for(phone: Str) -> Text { send("rosa", "LINE {phone}") }

test "a member stands in one line, for nothing, and the treasurer and that phone can see it" {
  with_two_waiting(() => {
    expect send("eva", "WAIT 5201") == "OK place=1"
    expect send("eva", "WAIT 5202") == "ERR waiting"
    expect send("eva", "STATUS").lines()[2] == "FAMILY vega balance=10.00 held=0.00"
    for name in ["rosa", "5201"] { expect send(name, "LINE 5201") == "OK 2\n1 eva\n2 luis" }
    for name in ["eva", "5202"] { expect send(name, "LINE 5201") == "ERR forbidden" }
    expect line_for("5202") == "OK 0"
  })
}

test "LEAVE gives up a place, and HANGUP doesn't" {
  with_two_waiting(() => {
    expect send("eva", "HANGUP") == "ERR no_call"
    expect line_for("5201") == "OK 2\n1 eva\n2 luis"
    expect send("eva", "LEAVE\nLEAVE\nWAIT 5201") == "OK\nERR not_waiting\nOK place=2"
    expect line_for("5201") == "OK 2\n1 luis\n2 eva"
  })
}

test "a request about a line that can't be met says why" {
  with_two_waiting(() => {
    for name in ["ana", "eva"] { expect send(name, "WAIT 1") == "ERR no_such_phone" }
    expect line_for("1") == "ERR no_such_phone"
    for request in ["WAIT", "WAIT shop", "WAIT 5201 5202", "LEAVE 5201", "LINE", "LINE shop"] {
      expect send("eva", request) == "ERR bad"
    }

    for name in ["rosa", "5202"] { expect send(name, "WAIT 5201") == "ERR forbidden" }
  })
}

test "a restart empties the lines" {
  with_two_waiting(() => {
    restart(each(Stop.all))
    expect line_for("5201") == "OK 0"
    expect send("eva", "LEAVE") == "ERR not_waiting"
  })
}

// ## Turns

// Ana's call ends, and her receipt is put aside.
fn end_first_call() {
  expect send("ana", "HANGUP").starts_with("ENDED hung_up\nOK")
  expect receive("5201") == "ENDED hung_up"
  _ = receive("ana")
}

test "the first in line gets the phone, however fast another redials" {
  with_two_waiting(() => {
    expect send("ana", "HANGUP\nDIAL 5201").lines().has("ERR busy")
    expect send("luis", "DIAL 5201") == "ERR busy"
    expect receive("eva") == "TURN 5201 3"
    expect send("eva", "DIAL 5201") == "OK rate=0.6000 steps=1/1"
    expect receive("5201") == "ENDED hung_up\nRING eva"
    expect receive("luis") == "PLACE 5201 1"
    expect line_for("5201") == "OK 1\n1 luis"
    expect send("5201", "ANSWER") == "CONNECTED\nWAITING 1\nOK"
    expect receive("eva") == "CONNECTED\nWAITING 1"
  })
}

test "a member who lets their turn run out is out of the line, and nothing is dialed for them" {
  with_two_waiting(() => {
    began = Clock.monotonic()
    end_first_call()
    expect receive("eva") == "TURN 5201 3"
    wait_until(began + 2.8s)
    expect heard_by(["eva", "luis"]) == ""
    expect receive("eva", 500ms) == "MISSED 5201"
    expect receive("luis") == "PLACE 5201 1\nTURN 5201 3"
    expect receive("5201") == ""
    expect send("eva", "LEAVE") == "ERR not_waiting"
    expect send("luis", "LEAVE") == "OK"
    expect calls_listed() == ["by=ana billed=1 charge=0.01 ended=hung_up"]
    dial("ana", "5201")
  })
}

test "a turn goes to the next in line if its member leaves, signs out or calls another phone" {
  with_two_waiting(() => {
    end_first_call()
    expect send("eva", "HANGUP") == "TURN 5201 3\nERR no_call"
    way = each("LEAVE", "DIAL 5202", "close")
    if way == "close" { close("eva") } else { _ = send("eva", way) }
    expect receive("luis")
      == if way == "LEAVE" { "PLACE 5201 1\nTURN 5201 3" } else { "TURN 5201 3" }
    expect line_for("5201") == if way == "LEAVE" { "OK 1\n1 luis" } else { "OK 2\n1 eva\n2 luis" }
  })
}

test "a turn makes the phone busy just as a call does" {
  with_two_waiting(() => {
    end_first_call()
    dial("ana", "5202")
    expect send("ana", "DIAL 5201") == "ERR in_call"
    expect send("rosa", "ALLOW cruz 0.05") == "OK"
    expect send("luis", "DIAL 5201") == "ERR busy"
  })
}

test "a turn is twenty seconds unless the config says otherwise" {
  with_server(() => {
    open_with("5", "3")
    expect send("eva", "WAIT 5201") == "TURN 5201 20\nOK place=1"
    expect receive("eva", 19.5s) == ""
    expect receive("eva", 1s) == "MISSED 5201"
  })
}

test "time in which the relay was frozen doesn't use up a turn" {
  with_short_times("50", () => {
    expect send("eva", "WAIT 5201") == "TURN 5201 3\nOK place=1"
    scenarios.main_host().pause(40s)
    wait(40s)
    dial("eva", "5201")
  })
}

test "when several dial at once, only the one whose turn it is gets through" {
  with_two_waiting(() => {
    end_first_call()
    expect receive("eva") == "TURN 5201 3"
    replies = simulate(only: [], () => {
      tasks.map(["ana", "luis", "eva"], member => send(member, "DIAL 5201"))
    })

    expect replies.map(reply => reply.lines().filter(line => line != "PLACE 5201 1").join("\n"))
      == ["ERR busy", "ERR busy", "OK rate=0.6000 steps=1/1"]
    expect receive("5201") == "RING eva"
  })
}

// ## Being passed over

test "a member who's short is passed over, keeps their place, and can't take a turn that has begun" {
  with_two_waiting(() => {
    expect send("rosa", "ALLOW vega 0.04") == "OK"
    expect receive("eva") == ""
    end_first_call()
    expect receive("eva") == "SKIPPED 5201 allowance_low"
    expect receive("luis") == "TURN 5201 3"
    expect send("rosa", "ALLOW vega 5") == "OK"
    expect send("eva", "DIAL 5201") == "ERR busy"
    dial("luis", "5201")
    expect send("luis", "HANGUP") == "ENDED hung_up\nOK"
    expect receive("eva") == "TURN 5201 3"
    expect line_for("5201") == "OK 1\n1 eva"
  })
}

test "a turn begins when the phone signs in, and ends without a MISSED when it's lost" {
  with_short_times("50", () => {
    close("5201")
    expect send("eva", "WAIT 5201") == "SKIPPED 5201 offline\nOK place=1"
    expect receive("eva", 2s) == ""
    sign_in(["5201"])
    expect receive("eva") == "TURN 5201 3"
    wait(800ms)
    close("5201")
    expect receive("eva") == "SKIPPED 5201 offline"
    expect receive("eva", 3s) == ""
    sign_in(["5201"])
    expect receive("eva") == "TURN 5201 3"
  })
}

test "credit goes to a warned call before it makes anyone in line ready" {
  with_short_times("0.10", () => {
    connect("ana", "5202")
    answered = Clock.monotonic() - 200ms
    wait_until(answered + 4.3s)
    expect receive("ana") == "WARNING 5 pot"
    wait_until(answered + 5s)
    expect send("eva", "WAIT 5201") == "SKIPPED 5201 pot_promised\nOK place=1"
    wait_until(answered + 6s)
    expect send("rosa", "DEPOSIT 0.05 a") == "LOW pot cruz ana\nOK"
    expect receive("ana", 1s) == "REPRIEVE"
    wait_until(answered + 7.4s)
    expect receive("eva") == ""
    expect send("rosa", "DEPOSIT 5.00 b") == "OK"
    expect receive("eva") == "TURN 5201 3"
  })
}

test "if nobody in line is ready, anybody may dial" {
  with_short_times("50", () => {
    connect("eva", "5202")
    expect send("eva", "WAIT 5201") == "SKIPPED 5201 in_call\nOK place=1"
    dial("luis", "5201")
    expect send("eva", "HANGUP").starts_with("ENDED hung_up\nOK")
    expect send("luis", "HANGUP") == "ENDED hung_up\nOK"
    expect receive("eva") == "TURN 5201 3"
  })
}

test "nobody can slip in after the change that makes a member ready" {
  with_short_times("50", () => {
    expect send("rosa", "ALLOW vega 0.04") == "OK"
    expect send("eva", "WAIT 5201") == "SKIPPED 5201 allowance_low\nOK place=1"
    var rosa = Handset("rosa")
    rosa.send("ALLOW vega 5\n")
    while not rosa.has_heard("OK") {
      wait(1ms)
      rosa.read(99)
    }

    expect send("ana", "DIAL 5201") == "ERR busy"
    expect receive("eva") == "TURN 5201 3"
  })
}

test "each word is given once, until the member joins afresh" {
  with_short_times("50", () => {
    expect send("rosa", "ALLOW vega 0") == "OK"
    expect send("eva", "WAIT 5201") == "SKIPPED 5201 allowance_low\nOK place=1"
    for _ in 0..2 {
      close("5201")
      wait(100ms)
      sign_in(["5201"])
    }

    expect send("eva", "WAIT 5201") == "SKIPPED 5201 offline\nOK place=1"
    expect send("eva", "LEAVE\nWAIT 5201") == "OK\nSKIPPED 5201 allowance_low\nOK place=1"
  })
}

test "a member becomes ready when the rate falls, and nobody slips in before the next tick" {
  with_short_times("50", () => {
    set_clock("2027-01-10T19:00:00-06:00")
    expect send("rosa", "ALLOW vega 0.10") == "OK"
    expect send("eva", "WAIT 5301") == "SKIPPED 5301 allowance_low\nOK place=1"
    set_clock("2027-01-10T20:00:00-06:00")
    if each(true, false) { expect send("ana", "DIAL 5301") == "ERR busy" }
    expect receive("eva", 1s) == "TURN 5301 3"
  })
}

test "nobody has a turn while the books are down" {
  with_short_times("50", () => {
    set_disk_fault(:full)
    expect send("rosa", "DEPOSIT 1 dance") == "ERR unsaved"
    expect send("eva", "WAIT 5201") == "SKIPPED 5201 down\nOK place=1"
    expect receive("eva", 10s) == ""
    set_disk_fault(:ok)
    expect receive("eva", 30s) == "TURN 5201 3"
    dial("eva", "5201")
  })
}

// ## Seeing the line

test "both ends hear when the line empties, and the ends of a ringing call hear nothing" {
  with_short_times("50", () => {
    dial("ana", "5201")
    expect send("eva", "WAIT 5201\nLEAVE\nWAIT 5201") == "OK place=1\nOK\nOK place=1"
    expect heard_by(both_ends) == ""
    expect send("5201", "ANSWER") == "CONNECTED\nWAITING 1\nOK"
    expect receive("ana") == "CONNECTED\nWAITING 1"
    expect send("eva", "LEAVE") == "OK"
    for name in both_ends { expect receive(name, 1s) == "WAITING 0" }
    wait(2s)
    for name in everyone { expect receive(name) == "" }
  })
}

test "a caller may wait for the phone that she's talking to, and her turn comes in order" {
  with_two_waiting(() => {
    expect send("ana", "WAIT 5201").ends_with("OK place=3")
    expect send("eva", "LEAVE") == "OK"
    expect send("ana", "HANGUP\nDIAL 5201").lines().has("ERR busy")
    expect send("luis", "LEAVE") == "PLACE 5201 1\nTURN 5201 3\nOK"
    expect receive("ana").ends_with("PLACE 5201 1\nTURN 5201 3")
  })
}

test "joining and leaving in a loop can't flood a call, even one whose phone isn't reading" {
  with_short_times("50", () => {
    var phone = Handset("5201")
    expect send("ana", "DIAL 5201").starts_with("OK")
    phone.send("ANSWER\n")
    began = Clock.monotonic()
    for _ in 0..20 { _ = send("eva", "WAIT 5201\nLEAVE\n".repeat(50) + "PING") }
    expect send("eva", "WAIT 5201") == "OK place=1"
    wait(900ms)

    phone.read(99_999)
    expect phone.heard.ends_with("\nWAITING 1\n")
    expect phone.heard.utf8_lossy().count("WAITING") <= (Clock.monotonic() - began).ms() / 200
  })
}

// ## A lost signal, in line

test "a member who's signed out keeps their place for the time away, counted afresh each time" {
  with_two_waiting(() => {
    close("eva")
    wait(2s)
    expect sign_in_again("eva", "eva") == "OK eva member vega\nPLACE 5201 1"
    close("eva")
    closed = Clock.monotonic()
    wait_until(closed + 3.8s)
    expect heard_by(["luis", "ana", "5201"]) == ""
    wait_until(closed + 4.3s)
    expect receive("luis") == "PLACE 5201 1"
    expect heard_by(both_ends) == "WAITING 1"
    expect line_for("5201") == "OK 1\n1 luis"
    expect sign_in_again("eva", "eva") == "OK eva member vega"
  })
}

test "a member whose connection is replaced was never away" {
  with_two_waiting(() => {
    expect sign_in_again("again", "luis") == "OK luis member cruz\nPLACE 5201 2"
    close("luis")
    wait(10s)
    expect line_for("5201") == "OK 2\n1 eva\n2 luis"
  })
}

test "the time away is two minutes unless the config says otherwise, and runs with no call up" {
  with_server(() => {
    sign_in(["eva"])
    expect send("eva", "WAIT 5201").ends_with("OK place=1")
    close("eva")
    wait(119s)
    sign_in(["rosa"])
    expect line_for("5201") == "OK 1\n1 eva"
    wait(1s)
    expect line_for("5201") == "OK 0"
  })
}

test "replacing a connection neither ends a turn nor lengthens it" {
  with_two_waiting(() => {
    began = Clock.monotonic()
    end_first_call()
    wait_until(began + 1.5s)
    expect sign_in_again("again", "eva") == "OK eva member vega\nPLACE 5201 1\nTURN 5201 1"
    expect sign_in_again("shop", "5201") == "OK 5201 phone"
    expect send("luis", "DIAL 5201") == "ERR busy"
    wait_until(began + 2.8s)
    expect receive("again") == ""
    expect receive("again", 500ms) == "MISSED 5201"
  })
}

test "a member who lost their signal during a turn gets a whole new one" {
  with_short_times("50", () => {
    expect send("eva", "WAIT 5201") == "TURN 5201 3\nOK place=1"
    wait(2s)
    close("eva")
    wait(2s)
    expect sign_in_again("eva", "eva") == "OK eva member vega\nPLACE 5201 1\nTURN 5201 3"
    wait(2.5s)
    dial("eva", "5201")
  })
}

test "a word that a member missed, or that their new connection brings about, goes to that one" {
  with_short_times("50", () => {
    expect send("rosa", "ALLOW vega 0.05") == "OK"
    dial("eva", "5202")
    expect send("5202", "ANSWER") == "CONNECTED\nWARNING 5 allowance\nOK"
    expect send("eva", "WAIT 5201").ends_with("SKIPPED 5201 in_call\nOK place=1")
    if each(true, false) { close("eva") }
    wait(100ms)

    // Her call has ended, and left too little for another.
    expect sign_in_again("again", "eva").lines()[..3]
      == ["OK eva member vega", "PLACE 5201 1", "SKIPPED 5201 allowance_low"]
  })
}

// ## Losing a turn

// It's Luis's turn for that phone. Eva is ahead of him, and has become ready since it began.
fn give_second_in_line_a_turn(phone: Str) {
  expect send("rosa", "ALLOW vega 0") == "OK"
  expect send("eva", "WAIT {phone}") == "SKIPPED {phone} allowance_low\nOK place=1"
  expect send("luis", "WAIT {phone}") == "TURN {phone} 3\nOK place=2"
  expect send("rosa", "ALLOW vega 5") == "OK"
}

test "a member is told once why their turn ended, though someone ahead of them takes the next" {
  with_short_times("50", () => {
    give_second_in_line_a_turn("5201")
    expect send("rosa", "ALLOW cruz 0") == "OK"
    expect receive("eva") == "TURN 5201 3"
    expect receive("luis") == "SKIPPED 5201 allowance_low"
    expect receive("eva", 3s) == "MISSED 5201"
    expect receive("luis") == "PLACE 5201 1"
    expect receive("luis", 5s) == ""

    // Another turn lets the word be given again.
    for request in ["ALLOW cruz 5", "RENEW 0"] { expect send("rosa", request) == "OK" }
    expect receive("luis") == "TURN 5201 3\nSKIPPED 5201 allowance_low"
  })
}

test "a member who calls another phone is told that their turn has ended" {
  with_short_times("50", () => {
    give_second_in_line_a_turn("5201")
    expect send("luis", "DIAL 5202") == "SKIPPED 5201 in_call\nOK rate=0.6000 steps=1/1"
    expect receive("eva") == "TURN 5201 3"
  })
}

// Luis's allowance pays for a call to 5301 until its rate rises.
fn give_turn_before_rate_rises() {
  set_clock("2027-01-10T07:00:00-06:00")
  expect send("rosa", "ALLOW cruz 0.10") == "OK"
  give_second_in_line_a_turn("5301")
}

test "a member is told within a second when a rising rate ends their turn" {
  with_short_times("50", () => {
    give_turn_before_rate_rises()
    set_clock("2027-01-10T08:00:00-06:00")
    expect receive("luis", 1s) == "SKIPPED 5301 allowance_low"
    expect receive("eva") == "TURN 5301 3"
  })
}

// Returns the notices of that kind that either of Luis's connections gets.
fn heard_across_replacement(kind: Str) -> List<Text> {
  heard = [sign_in_again("again", "luis"), receive("again", 1s), receive("luis")]
  heard.join("\n").lines().filter(line => line.starts_with(kind)).map(line => Text(line))
}

test "a member whose connection is replaced just as their turn ends is still told" {
  with_short_times("50", () => {
    give_turn_before_rate_rises()
    wait(each(0ms, 100ms))  // Ticks are two tenths apart.
    set_clock("2027-01-10T08:00:00-06:00")
    expect heard_across_replacement("SKIPPED") == ["SKIPPED 5301 allowance_low"]
  })
}

test "a member whose connection is replaced just as their turn runs out is still told" {
  with_short_times("50", () => {
    connect("ana", "5202")
    wait(each(0ms, 100ms))  // Her call has set the ticks going.
    began = Clock.monotonic()
    expect send("luis", "WAIT 5201") == "TURN 5201 3\nOK place=1"
    wait_until(began + each(2.95s, 3.05s, 3.15s))
    expect heard_across_replacement("MISSED") == ["MISSED 5201"]
  })
}

// ## Renewing every allowance

const families: List<Text> = ["vega", "cruz", "ruiz"]

// The pot has 50.00, and no family has had an allowance. A new call to 5201 needs five cents.
fn with_three_families(scenario: fn()) {
  setup = Setup { warning_seconds: 5, turn_seconds: 3, treasurers, families }
  with_setup(setup, () => {
    set_clock("2027-01-10T12:00:00-06:00")
    sign_in(setup.names())
    expect send("rosa", "DEPOSIT 50 raffle") == "OK"
    scenario()
  })
}

// The statement's entries after the first deposit, without their times.
fn later_entries() -> List<Text> {
  entries = read_statement().filter(row => row.number() is not none)
  entries[1..].map(row => row.pick(key => key != "time"))
}

fn renewal_rows(first_number: Int, amount: Str) -> List<Text> {
  List.filled_by(families.size, i => {
    "ALLOWANCE {first_number + i} by=rosa family={families[i]} amount={amount} pot=50.00"
  })
}

test "a renewal gives every family the amount and a row, whatever it had before" {
  with_three_families(() => {
    for request in ["ALLOW cruz 40", "ALLOW vega 25", "RENEW 25"] {
      expect send("rosa", request) == "OK"
    }

    expect send("rosa", "STATUS").lines()[1..] == [
      "POT balance=50.00 held=0.00",
      "FAMILY vega balance=25.00 held=0.00",
      "FAMILY cruz balance=25.00 held=0.00",
      "FAMILY ruiz balance=25.00 held=0.00",
    ]
    expect later_entries()[2..] == renewal_rows(4, "25.00")
  })
}

test "a confirmed renewal survives a crash, and ALLOW can adjust one family afterwards" {
  with_three_families(() => {
    expect send("rosa", "RENEW 7.5") == "OK"
    restart(each(Stop.all))
    expect balances() == "50.00 7.50 7.50 7.50"
    expect send("rosa", "ALLOW ruiz 12") == "OK"
    expect balances() == "50.00 7.50 7.50 12.00"
    expect send("rosa", "RENEW 0") == "OK"
    expect balances() == "50.00 0.00 0.00 0.00"
    expect send("ana", "DIAL 5201") == "ERR allowance_low"
  })
}

test "a renewal needs a treasurer and one plain amount" {
  with_three_families(() => {
    for request in ["RENEW", "RENEW 5 cruz", "RENEW 1.000", "RENEW -1", "RENEW 1000000000.01"] {
      expect send("rosa", request) == "ERR bad"
    }

    for name in ["ana", "5201"] { expect send(name, "RENEW 5") == "ERR forbidden" }
    expect later_entries() == []
    expect send("rosa", "RENEW 1000000000") == "OK"
    expect later_entries() == renewal_rows(2, "1000000000.00")
  })
}

test "a renewal lifts a warning, and the call is charged whole to the new allowance" {
  with_three_families(() => {
    expect send("rosa", "ALLOW cruz 0.10") == "OK"
    connect("ana", "5201")
    answered = Clock.monotonic() - 200ms
    wait_until(answered + 4.3s)
    expect heard_by(both_ends) == "WARNING 5 allowance"
    wait_until(answered + 6s)
    expect send("rosa", "RENEW 5") == "LOW allowance cruz ana\nOK"
    wait_until(answered + 6.5s)
    expect heard_by(both_ends) == "REPRIEVE"
    wait_until(answered + 7.5s)
    expect send("ana", "HANGUP").contains(" billed=8 charge=0.08 ")
    expect balances() == "49.92 5.00 4.92 5.00"
  })
}

test "a renewal gives a turn to a member who was passed over" {
  with_three_families(() => {
    expect send("oli", "WAIT 5201") == "SKIPPED 5201 allowance_low\nOK place=1"
    expect send("rosa", "RENEW 5") == "OK"
    expect receive("oli") == "TURN 5201 3"
  })
}

test "a renewal below what one family's calls hold reaches no family, and the call goes on" {
  with_three_families(() => {
    expect send("rosa", "RENEW 5") == "OK"
    member = each("eva", "ana", "oli")
    is_answered = each(true, false)
    if is_answered { connect(member, "5201") } else { dial(member, "5201") }
    held = if is_answered { 8 } else { 5 }
    for cents in [0, held - 1] {
      expect send("rosa", "RENEW {money(cents)}") == "ERR allowance_promised"
    }

    expect balances() == "50.00 5.00 5.00 5.00"
    expect later_entries() == renewal_rows(2, "5.00")
    expect send("rosa", "RENEW {money(held)}") == "OK"
    expect heard_by([member, "5201"]) == ""
    if not is_answered { return }

    expect receive(member, 10s) == "WARNING 5 allowance"
    expect receive(member, 10s).ends_with(" talked=8.000 billed=8 charge=0.08 returned=0.00")
  })
}

test "whatever fails, a renewal reaches every family or none" {
  with_three_families(() => {
    expect send("rosa", "RENEW 3") == "OK"
    reply = simulate(() => send("rosa", "RENEW 8"))

    power_loss()
    start([])
    reconnect_treasurer()
    if reply == "OK" or balances() != "50.00 3.00 3.00 3.00" {
      expect balances() == "50.00 8.00 8.00 8.00"
      expect later_entries() == renewal_rows(2, "3.00") + renewal_rows(5, "8.00")
    } else {
      expect later_entries() == renewal_rows(2, "3.00")
    }
  })
}

test "a renewal that can't be saved is in effect, and is saved whole when the disk recovers" {
  with_three_families(() => {
    set_disk_fault(:full)
    expect send("rosa", "RENEW 8") == "ERR unsaved"
    expect balances() == "50.00 8.00 8.00 8.00"
    set_disk_fault(:ok)
    wait(30s)
    restart(:power_loss)
    expect later_entries() == renewal_rows(2, "8.00")
  })
}

test "nothing comes between a renewal's rows, though another treasurer acts at the same time" {
  with_three_families(() => {
    requests = [("rosa", "RENEW 8"), ("tomas", "ALLOW cruz 2")]
    replies = simulate(only: [], () => tasks.map(requests, ((name, line)) => send(name, line)))
    expect replies == ["OK", "OK"]

    rows = later_entries()
    if rows[0].contains(" by=tomas ") {
      expect rows[1..] == renewal_rows(3, "8.00") and balances() == "50.00 8.00 8.00 8.00"
    } else {
      expect rows[..3] == renewal_rows(2, "8.00") and balances() == "50.00 8.00 2.00 8.00"
    }
  })
}

test "a renewal that races a call either refuses it or is refused" {
  with_three_families(() => {
    expect send("rosa", "RENEW 5") == "OK"
    requests = [("rosa", "RENEW 0"), ("ana", "DIAL 5201")]
    replies = simulate(only: [], () => tasks.map(requests, ((name, line)) => send(name, line)))
    if replies[0] == "OK" {
      expect replies[1] == "ERR allowance_low" and balances() == "50.00 0.00 0.00 0.00"
    } else {
      expect replies == ["ERR allowance_promised", "OK rate=0.6000 steps=1/1"]
      expect balances() == "50.00 5.00 5.00 5.00"
    }
  })
}

test "a renewal sets every allowance before any line moves" {
  with_three_families(() => {
    for name in ["oli", "eva"] { expect send(name, "WAIT 5201").starts_with("SKIPPED") }
    expect send("rosa", "RENEW 5") == "OK"
    expect receive("oli") == "TURN 5201 3"
    expect receive("eva") == ""
  })
}

// ## Two treasurers

test "a payment is only a retry if the same treasurer sends it, even after a restart" {
  with_empty_books(() => {
    expect send("rosa", "DEPOSIT 20 cash") == "OK"
    expect send("tomas", "DEPOSIT 20 cash") == "ERR reference_used"
    restart(each(Stop.all))
    reconnect_treasurer("tomas")
    expect send("tomas", "DEPOSIT 20 cash") == "ERR reference_used"
    expect send("rosa", "DEPOSIT 20 cash") == "OK"
    expect pot() == "POT balance=20.00 held=0.00"

    for request in ["DEPOSIT 20 cash-2", "WITHDRAW 5 fee"] { expect send("tomas", request) == "OK" }
    expect send("rosa", "WITHDRAW 5 fee") == "ERR reference_used"
    expect statement_with(["kind", "by", "pot"]) == [
      "OPENING pot=0.00",
      "DEPOSIT by=rosa pot=20.00",
      "DEPOSIT by=tomas pot=40.00",
      "WITHDRAWAL by=tomas pot=35.00",
      "CLOSING pot=35.00",
    ]
  })
}

test "when two treasurers send the same payment at once, just the one who gets OK is listed" {
  with_empty_books(() => {
    both = ["rosa", "tomas"]
    replies = simulate(only: [], () => tasks.map(both, name => send(name, "DEPOSIT 20 cash")))
    expect replies.sorted() == ["ERR reference_used", "OK"]
    confirmed = if replies[0] == "OK" { "rosa" } else { "tomas" }
    expect statement_with(["kind", "by"]) == ["OPENING", "DEPOSIT by={confirmed}", "CLOSING"]
  })
}

// ## A clock that's set back

test "after the clock is set back, new entries keep the latest time until it catches up" {
  with_empty_books(() => {
    set_clock("2027-01-10T12:00:00-06:00")
    for request in ["DEPOSIT 50 a", "RENEW 25"] { expect send("rosa", request) == "OK" }
    set_clock("2027-01-10T11:59:00-06:00")
    connect("ana", "5201")
    wait(2.3s)
    _ = send("ana", "HANGUP")
    expect send("rosa", "ALLOW vega 5") == "OK"
    set_clock("2027-01-10T12:00:30-06:00")
    expect send("rosa", "DEPOSIT 1 b") == "OK"

    expect statement_with(["kind", "time", "dialed", "pot"], "2027-01-10 2027-01-10") == [
      "OPENING pot=0.00",
      "DEPOSIT 2027-01-10T12:00:00-06:00 pot=50.00",
      "ALLOWANCE 2027-01-10T12:00:00-06:00 pot=50.00",
      "ALLOWANCE 2027-01-10T12:00:00-06:00 pot=50.00",
      "CALL 2027-01-10T12:00:00-06:00 dialed=2027-01-10T11:59:00-06:00 pot=49.97",
      "ALLOWANCE 2027-01-10T12:00:00-06:00 pot=49.97",
      "DEPOSIT 2027-01-10T12:00:30-06:00 pot=50.97",
      "TOTAL",
      "CLOSING pot=50.97",
    ]
    expect entry_numbers() == [1, 2, 3, 4, 5, 6]
  })
}

test "a restart before midnight adds nothing to that day, even for a call that a crash cuts off" {
  with_empty_books(() => {
    set_clock("2027-01-10T00:00:20-06:00")
    for request in ["DEPOSIT 50 a", "RENEW 25"] { expect send("rosa", request) == "OK" }
    set_clock("2027-01-09T23:59:40-06:00")
    restart(:sigterm)
    expect send("rosa", "WITHDRAW 30 w") == "OK"
    connect("ana", "5201")
    wait(3s)
    restart(:kill)

    expect statement_with(["kind", "pot"], "2027-01-09 2027-01-09")
      == ["OPENING pot=0.00", "CLOSING pot=0.00"]
    expect statement_with(["kind", "time", "ended", "pot"], "2027-01-10 2027-01-10")[4..6] == [
      "WITHDRAWAL 2027-01-10T00:00:20-06:00 pot=20.00",
      "CALL 2027-01-10T00:00:20-06:00 ended=interrupted pot=19.98",
    ]
    expect entry_numbers() == [1, 2, 3, 4, 5]
  })
}

test "a call's rate follows the clock, though its entry keeps a later time" {
  with_empty_books(() => {
    set_clock("2027-01-10T21:00:00-06:00")
    for request in ["DEPOSIT 50 a", "RENEW 25"] { expect send("rosa", request) == "OK" }
    set_clock("2027-01-10T19:00:00-06:00")
    connect("ana", "5301")
    _ = send("ana", "HANGUP")
    expect statement_with(["kind", "time", "rate"])[4]
      == "CALL 2027-01-10T21:00:00-06:00 rate=0.4000"
  })
}
