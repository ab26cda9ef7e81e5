// Renewing every family's allowance at once.
import tasks
import server/scenarios { power_loss, set_disk_fault, start, wait }
import ./helpers {
  balances, both_ends, connect, dial, heard_by, money, receive, reconnect_treasurer, restart,
  restart_with, send, set_clock, three_families, two_families, wait_until, with_empty_books, Stop,
}
import ./statement_rows { read_statement, statement_with }

with scenarios

// The pot has 50.00, and no family has had an allowance. A new call to 5201 needs five cents.
fn with_three_families(scenario: fn()) {
  with_empty_books(three_families, () => {
    set_clock("2027-01-10T12:00:00-06:00")
    expect send("rosa", "DEPOSIT 50 raffle") == "OK"
    scenario()
  })
}

// The statement's entries after the first deposit, without their times.
fn later_entries() -> List<Text> {
  entries = read_statement().filter(row => row.number() is not none)
  entries[1..].map(row => row.pick(key => key != "time"))
}

fn renewal_rows(first_number: Int, amount: Str) -> List<Text> {
  families = three_families.families
  List.filled_by(families.size, i => {
    "ALLOWANCE {first_number + i} by=rosa family={families[i]} amount={amount} pot=50.00"
  })
}

test "a renewal gives every family the amount and a row, whatever it had before" {
  with_three_families(() => {
    for request in ["ALLOW cruz 40", "ALLOW vega 25", "RENEW 25"] {
      expect send("rosa", request) == "OK"
    }

    expect send("rosa", "STATUS").lines()[1..] == [
      "POT balance=50.00 held=0.00",
      "FAMILY vega balance=25.00 held=0.00",
      "FAMILY cruz balance=25.00 held=0.00",
      "FAMILY ruiz balance=25.00 held=0.00",
    ]
    expect later_entries()[2..] == renewal_rows(4, "25.00")
  })
}

test "a confirmed renewal survives a crash, and ALLOW can adjust one family afterwards" {
  with_three_families(() => {
    expect send("rosa", "RENEW 7.5") == "OK"
    restart(each(Stop.all))
    expect balances() == "50.00 7.50 7.50 7.50"
    expect send("rosa", "ALLOW ruiz 12") == "OK"
    expect balances() == "50.00 7.50 7.50 12.00"
    expect send("rosa", "RENEW 0") == "OK"
    expect balances() == "50.00 0.00 0.00 0.00"
    expect send("ana", "DIAL 5201") == "ERR allowance_low"
  })
}

test "a family that's out of the config misses a renewal, and returns with its old allowance" {
  with_empty_books(three_families, () => {
    expect send("rosa", "RENEW 40") == "OK"
    restart_with(two_families)
    expect send("rosa", "RENEW 0") == "OK"
    restart_with(three_families)
    expect balances() == "0.00 0.00 0.00 40.00"
    rows = ["vega", "cruz", "ruiz", "vega", "cruz"].map(family => "ALLOWANCE family={family}")
    expect statement_with(["kind", "family"]) == ["OPENING"] + rows + ["CLOSING"]
  })
}

test "a renewal needs a treasurer and one plain amount" {
  with_three_families(() => {
    for request in ["RENEW", "RENEW 5 cruz", "RENEW 1.000", "RENEW -1", "RENEW 1000000000.01"] {
      expect send("rosa", request) == "ERR bad"
    }

    for name in ["ana", "5201"] { expect send(name, "RENEW 5") == "ERR forbidden" }
    expect later_entries() == []
    expect send("rosa", "RENEW 1000000000") == "OK"
    expect later_entries() == renewal_rows(2, "1000000000.00")
  })
}

test "a renewal lifts a warning, and the call is charged whole to the new allowance" {
  with_three_families(() => {
    expect send("rosa", "ALLOW cruz 0.10") == "OK"
    connect("ana", "5201")
    answered = Clock.monotonic() - 200ms
    wait_until(answered + 4.3s)
    expect heard_by(both_ends) == "WARNING 5 allowance"
    wait_until(answered + 6s)
    expect send("rosa", "RENEW 5") == "LOW allowance cruz ana\nOK"
    wait_until(answered + 6.5s)
    expect heard_by(both_ends) == "REPRIEVE"
    wait_until(answered + 7.5s)
    expect send("ana", "HANGUP").contains(" billed=8 charge=0.08 ")
    expect balances() == "49.92 5.00 4.92 5.00"
  })
}

test "a renewal gives a turn to a member who was passed over" {
  with_three_families(() => {
    expect send("oli", "WAIT 5201") == "SKIPPED 5201 allowance_low\nOK place=1"
    expect send("rosa", "RENEW 5") == "OK"
    expect receive("oli") == "TURN 5201 3"
  })
}

test "a renewal below what one family's calls hold reaches no family, and the call goes on" {
  with_three_families(() => {
    expect send("rosa", "RENEW 5") == "OK"
    member = each("eva", "ana", "oli")
    is_answered = each(true, false)
    if is_answered { connect(member, "5201") } else { dial(member, "5201") }
    held = if is_answered { 8 } else { 5 }
    for cents in [0, held - 1] {
      expect send("rosa", "RENEW {money(cents)}") == "ERR allowance_promised"
    }

    expect balances() == "50.00 5.00 5.00 5.00"
    expect later_entries() == renewal_rows(2, "5.00")
    expect send("rosa", "RENEW {money(held)}") == "OK"
    expect heard_by([member, "5201"]) == ""
    if not is_answered { return }

    expect receive(member, 10s) == "WARNING 5 allowance"
    expect receive(member, 10s).ends_with(" talked=8.000 billed=8 charge=0.08 returned=0.00")
  })
}

test "whatever fails, a renewal reaches every family or none" {
  with_three_families(() => {
    expect send("rosa", "RENEW 3") == "OK"
    reply = simulate(() => send("rosa", "RENEW 8"))

    power_loss()
    start([])
    reconnect_treasurer()
    if reply == "OK" or balances() != "50.00 3.00 3.00 3.00" {
      expect balances() == "50.00 8.00 8.00 8.00"
      expect later_entries() == renewal_rows(2, "3.00") + renewal_rows(5, "8.00")
    } else {
      expect later_entries() == renewal_rows(2, "3.00")
    }
  })
}

test "a renewal that can't be saved is in effect, and is saved whole when the disk recovers" {
  with_three_families(() => {
    set_disk_fault(:full)
    expect send("rosa", "RENEW 8") == "ERR unsaved"
    expect balances() == "50.00 8.00 8.00 8.00"
    set_disk_fault(:ok)
    wait(30s)
    restart(:power_loss)
    expect later_entries() == renewal_rows(2, "8.00")
  })
}

test "nothing comes between a renewal's rows, though another treasurer acts at the same time" {
  with_three_families(() => {
    requests = [("rosa", "RENEW 8"), ("tomas", "ALLOW cruz 2")]
    replies = simulate(only: [], () => tasks.map(requests, ((name, line)) => send(name, line)))
    expect replies == ["OK", "OK"]

    rows = later_entries()
    if rows[0].contains(" by=tomas ") {
      expect rows[1..] == renewal_rows(3, "8.00") and balances() == "50.00 8.00 8.00 8.00"
    } else {
      expect rows[..3] == renewal_rows(2, "8.00") and balances() == "50.00 8.00 2.00 8.00"
    }
  })
}

test "a renewal that races a call either refuses it or is refused" {
  with_three_families(() => {
    expect send("rosa", "RENEW 5") == "OK"
    requests = [("rosa", "RENEW 0"), ("ana", "DIAL 5201")]
    replies = simulate(only: [], () => tasks.map(requests, ((name, line)) => send(name, line)))
    if replies[0] == "OK" {
      expect replies[1] == "ERR allowance_low" and balances() == "50.00 0.00 0.00 0.00"
    } else {
      expect replies == ["ERR allowance_promised", "OK rate=0.6000 steps=1/1"]
      expect balances() == "50.00 5.00 5.00 5.00"
    }
  })
}

test "a renewal sets every allowance before any line moves" {
  with_three_families(() => {
    for name in ["oli", "eva"] { expect send(name, "WAIT 5201").starts_with("SKIPPED") }
    expect send("rosa", "RENEW 5") == "OK"
    expect receive("oli") == "TURN 5201 3"
    expect receive("eva") == ""
  })
}
