// The treasurer's statement.
import server/scenarios { set_disk_fault, wait }
import /src/main { with_server }
import ./helpers {
  connect, converse, dial, open_with, pot, reconnect_treasurer, restart, send, set_clock, sign_in,
  two_families, with_empty_books,
}
import ./statement_rows { calls_listed, entry_numbers, statement_with }

with scenarios

test "the statement itemizes an answered call at the rate that it was quoted" {
  with_server(() => {
    set_clock("2027-01-10T19:59:50-06:00")
    open_with("5", "3")
    dial("eva", "5201")
    connect("ana", "5301")
    wait(40s)  // The cheaper band begins meanwhile.
    _ = send("ana", "HANGUP")

    listed = send("rosa", "STATEMENT 2027-01-10 2027-01-10").lines()
    expect listed.map(line => line.cut(' ').0)
      == ["OK", "OPENING", "DEPOSIT", "ALLOWANCE", "ALLOWANCE", "CALL", "TOTAL", "CLOSING"]
    expect listed[2]
      == "DEPOSIT 1 2027-01-10T19:59:50-06:00 by=rosa amount=5.00 reference=raffle pot=5.00"
    expect listed[5].contains(" rate=0.4000 steps=30/6 talked=40.")
    expect listed[5].ends_with(" billed=42 charge=0.28 returned=0.08 ended=hung_up pot=4.72")
    expect send("rosa", "STATEMENT 2027-01-10 2027-02-30") == "ERR bad"
  })
}

test "the calendar's last day can end a statement, or begin one" {
  with_server(() => {
    sign_in(["rosa"])
    set_clock("2027-01-10T12:00:00-06:00")
    expect send("rosa", "DEPOSIT 5 a") == "OK"
    expect send("rosa", "STATEMENT 2000-01-01 9999-12-31").lines() == [
      "OK 3",
      "OPENING pot=0.00",
      "DEPOSIT 1 2027-01-10T12:00:00-06:00 by=rosa amount=5.00 reference=a pot=5.00",
      "CLOSING pot=5.00",
    ]
    expect send("rosa", "STATEMENT 9999-12-31 9999-12-31").lines()
      == ["OK 2", "OPENING pot=5.00", "CLOSING pot=5.00"]
  })
}

test "the statement lists a call that has only just ended" {
  with_server(() => {
    open_with("5", "3")
    connect("ana", "5201")
    set_disk_fault(:slow(1s))
    expect send("ana", "HANGUP") == "ENDED hung_up\nOK"
    expect calls_listed() == ["by=ana billed=1 charge=0.01 ended=hung_up"]
  })
}

test "the statement lists two calls that have just ended, though they're saved one by one" {
  with_server(() => {
    open_with("50", "50")
    connect("ana", "5201")
    connect("eva", "5202")
    set_disk_fault(:slow(each(50ms, 300ms, 1s, 2s)))
    for name in ["ana", "eva"] { expect send(name, "HANGUP").starts_with("ENDED hung_up\nOK") }
    expect calls_listed()
      == ["ana", "eva"].map(name => "by={name} billed=1 charge=0.01 ended=hung_up")
  })
}

test "the statement lists both calls, though the first one's save takes nearly five seconds" {
  with_server(() => {
    open_with("50", "50")
    connect("ana", "5201")
    connect("eva", "5202")
    set_disk_fault(:slow(4.8s))
    expect send("ana", "HANGUP") == "ENDED hung_up\nOK"
    set_disk_fault(:slow(100ms))
    expect send("eva", "HANGUP") == "ENDED hung_up\nOK"
    expect calls_listed()
      == ["ana", "eva"].map(name => "by={name} billed=1 charge=0.01 ended=hung_up")
  })
}

test "whatever the disk does, a statement is complete or else refused, and an old one is given" {
  with_server(() => {
    set_clock("2027-01-09T12:00:00-06:00")
    open_with("5", "3")
    set_clock("2027-01-10T12:00:00-06:00")
    connect("ana", "5201")
    fault = each(scenarios.DiskFault.ok, :slow(1s), :slow(60s), :full, :error)
    set_disk_fault(fault)

    // This doesn't wait for the reply, and the treasurer then asks on a new connection.
    (name, request, kind) = each(
      ("ana", "HANGUP", "CALL"),
      ("rosa", "DEPOSIT 1 dance", "DEPOSIT"),
      ("rosa", "WITHDRAW 1 fee", "WITHDRAWAL"),
      ("rosa", "ALLOW vega 1", "ALLOWANCE"),
    )
    _ = converse(name, "{request}\n", 100ms)
    reconnect_treasurer()

    expect send("rosa", "STATEMENT 2027-01-09 2027-01-09").ends_with("\nCLOSING pot=5.00")
    listed = send("rosa", "STATEMENT 2027-01-10 2027-01-10").lines()
    if fault == :ok or fault == :slow(1s) {
      expect listed[2].starts_with("{kind} 4 ")
      expect pot().starts_with(listed[listed.size - 1].replace("CLOSING pot", "POT balance"))
    } else {
      expect listed == ["ERR unsaved"]
    }
  })
}

// ## A clock that's set back

test "after the clock is set back, new entries keep the latest time until it catches up" {
  with_empty_books(two_families, () => {
    set_clock("2027-01-10T12:00:00-06:00")
    for request in ["DEPOSIT 50 a", "RENEW 25"] { expect send("rosa", request) == "OK" }
    set_clock("2027-01-10T11:59:00-06:00")
    connect("ana", "5201")
    wait(2.3s)
    _ = send("ana", "HANGUP")
    expect send("rosa", "ALLOW vega 5") == "OK"
    set_clock("2027-01-10T12:00:30-06:00")
    expect send("rosa", "DEPOSIT 1 b") == "OK"

    expect statement_with(["kind", "time", "dialed", "pot"], "2027-01-10 2027-01-10") == [
      "OPENING pot=0.00",
      "DEPOSIT 2027-01-10T12:00:00-06:00 pot=50.00",
      "ALLOWANCE 2027-01-10T12:00:00-06:00 pot=50.00",
      "ALLOWANCE 2027-01-10T12:00:00-06:00 pot=50.00",
      "CALL 2027-01-10T12:00:00-06:00 dialed=2027-01-10T11:59:00-06:00 pot=49.97",
      "ALLOWANCE 2027-01-10T12:00:00-06:00 pot=49.97",
      "DEPOSIT 2027-01-10T12:00:30-06:00 pot=50.97",
      "TOTAL",
      "CLOSING pot=50.97",
    ]
    expect entry_numbers() == [1, 2, 3, 4, 5, 6]
  })
}

test "a restart before midnight adds nothing to that day, even for a call that a crash cuts off" {
  with_empty_books(two_families, () => {
    set_clock("2027-01-10T00:00:20-06:00")
    for request in ["DEPOSIT 50 a", "RENEW 25"] { expect send("rosa", request) == "OK" }
    set_clock("2027-01-09T23:59:40-06:00")
    restart(:sigterm)
    expect send("rosa", "WITHDRAW 30 w") == "OK"
    connect("ana", "5201")
    wait(3s)
    restart(:kill)

    expect statement_with(["kind", "pot"], "2027-01-09 2027-01-09")
      == ["OPENING pot=0.00", "CLOSING pot=0.00"]
    expect statement_with(["kind", "time", "ended", "pot"], "2027-01-10 2027-01-10")[4..6] == [
      "WITHDRAWAL 2027-01-10T00:00:20-06:00 pot=20.00",
      "CALL 2027-01-10T00:00:20-06:00 ended=interrupted pot=19.98",
    ]
    expect entry_numbers() == [1, 2, 3, 4, 5]
  })
}

test "a call's rate follows the clock, though its entry keeps a later time" {
  with_empty_books(two_families, () => {
    set_clock("2027-01-10T21:00:00-06:00")
    for request in ["DEPOSIT 50 a", "RENEW 25"] { expect send("rosa", request) == "OK" }
    set_clock("2027-01-10T19:00:00-06:00")
    connect("ana", "5301")
    _ = send("ana", "HANGUP")
    expect statement_with(["kind", "time", "rate"])[4]
      == "CALL 2027-01-10T21:00:00-06:00 rate=0.4000"
  })
}
