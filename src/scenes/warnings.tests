// The warnings that the ends of a call and the treasurers get as the money runs out.
import tasks
import server/scenarios { checkpoint, close, set_disk_fault }
import /src/main { with_server, with_setup, Setup }
import ./helpers {
  both_ends, connect, converse, dial, heard_by, open_with, pot, receive, send, sign_in,
  sign_in_again, three_families, treasurers, wait_until, with_empty_books,
}

with scenarios

test "everyone is warned, and has the whole warning time, before the pot runs dry" {
  with_server(() => {
    open_with("0.40", "3")
    connect("ana", "5201")
    connect("eva", "5202")
    notice_times = tasks.map(["ana", "5201", "eva", "5202"], name => {
      expect receive(name, 30s) == "WARNING 10 pot"
      warned_at = checkpoint().at
      expect receive(name, 30s).lines()[0] == "ENDED out_of_credit"
      checkpoint().at - warned_at
    })

    expect notice_times.all(ms => 10_000 <= ms <= 11_200)
    expect receive("rosa").lines().sorted() == ["LOW pot cruz ana", "LOW pot vega eva"]
    expect pot() == "POT balance=0.00 held=0.00"
    expect send("luis", "DIAL 5201") == "ERR pot_low"
  })
}

test "a family that runs dry is warned alone, and a larger allowance lifts the warning" {
  with_server(() => {
    open_with("5", "0.15")
    expect send("rosa", "ALLOW vega 3") == "OK"
    connect("ana", "5201")
    connect("eva", "5202")
    expect receive("ana", 30s) == "WARNING 10 allowance"
    expect send("rosa", "ALLOW cruz 1") == "LOW allowance cruz ana\nOK"
    expect receive("ana", 1s) == "REPRIEVE"
    expect receive("5201") == "WARNING 10 allowance\nREPRIEVE"
    expect receive("eva", 20s) == ""
  })
}

test "credit that comes back goes to a warned call, and not to a quick redial" {
  with_server(() => {
    open_with("0.25", "3")
    dial("eva", "5202")
    connect("ana", "5201")
    expect receive("ana", 30s) == "WARNING 10 pot"
    expect send("eva", "HANGUP\nDIAL 5202") == "ENDED hung_up\nOK\nERR pot_promised"
    expect receive("ana") == "REPRIEVE"
  })
}

test "time in which the relay was frozen isn't charged, and can't skip a warning" {
  with_server(() => {
    open_with("0.20", "3")
    connect("ana", "5201")
    scenarios.main_host().pause(40s)
    expect receive("ana", 60s) == "WARNING 10 pot"
    expect receive("ana", 10s) == ""
  })
}

// ## Which funds a warning names

// The warning time is five seconds, and both treasurers are signed in. The scenario begins with Ana
// in a call, and is given the time of the answer.
fn with_ana_calling(pot_amount: Str, allowance: Str, scenario: fn(MonotonicTime)) {
  with_setup(Setup { warning_seconds: 5, treasurers }, () => {
    open_with(pot_amount, "5")
    sign_in(["tomas"])
    expect send("rosa", "ALLOW cruz {allowance}") == "OK"
    connect("ana", "5201")
    scenario(Clock.monotonic() - 200ms)  // Connecting took two tenths.
  })
}

// No other notice comes first.
fn expect_cutoff_after_ten_seconds(answered: MonotonicTime) {
  wait_until(answered + 9.8s)
  expect heard_by(both_ends) == ""
  wait_until(answered + 10.3s)
  expect receive("ana").lines()
    == ["ENDED out_of_credit", "CHARGED 5201 talked=10.000 billed=10 charge=0.10 returned=0.00"]
  expect receive("5201") == "ENDED out_of_credit"
  expect heard_by(treasurers) == ""
}

test "funds that run out together are both named, and topping up one changes nothing" {
  with_ana_calling("0.10", "0.10", answered => {
    wait_until(answered + 4.3s)
    expect heard_by(both_ends) == "WARNING 5 both"
    expect heard_by(treasurers) == "LOW both cruz ana"
    expect send("rosa", each("DEPOSIT 5 more", "ALLOW cruz 5")) == "OK"
    expect_cutoff_after_ten_seconds(answered)
  })
}

test "topping up both of the funds that were named lifts the warning" {
  with_ana_calling("0.10", "0.10", answered => {
    wait_until(answered + 4.3s)
    expect heard_by(both_ends) == "WARNING 5 both"
    expect heard_by(treasurers) == "LOW both cruz ana"
    expect send("rosa", "DEPOSIT 5 more") == "OK"
    wait_until(answered + 6s)
    expect send("rosa", "ALLOW cruz 5") == "OK"
    wait_until(answered + 15s)
    expect heard_by(both_ends) == "REPRIEVE"
    expect heard_by(treasurers) == ""
    expect send("ana", "SAY still here") == "OK"
  })
}

test "a fund that becomes short during a warning is named, and the cutoff stays" {
  (pot_amount, allowance, first, request) =
    each(("5", "0.10", "allowance", "WITHDRAW 4.90 out"), ("0.10", "5", "pot", "ALLOW cruz 0.10"))
  with_ana_calling(pot_amount, allowance, answered => {
    wait_until(answered + 4.3s)
    expect heard_by(both_ends) == "WARNING 5 {first}"
    expect heard_by(treasurers) == "LOW {first} cruz ana"
    wait_until(answered + 5.5s)
    expect send("rosa", request) == "LOW both cruz ana\nOK"
    expect receive("tomas") == "LOW both cruz ana"
    expect heard_by(both_ends) == "WARNING 4 both"
    expect_cutoff_after_ten_seconds(answered)
  })
}

test "a fund that can pay for one more step isn't named, and each treasurer is told once" {
  (pot_amount, allowance, fund) = each(("0.10", "0.11", "pot"), ("0.11", "0.10", "allowance"))
  with_ana_calling(pot_amount, allowance, answered => {
    wait_until(answered + 4.3s)
    expect heard_by(both_ends) == "WARNING 5 {fund}"
    expect heard_by(treasurers) == "LOW {fund} cruz ana"
    expect_cutoff_after_ten_seconds(answered)
  })
}

test "a treasurer who signs in during a warning only hears of the funds that are named later" {
  with_empty_books(three_families, () => {
    close("tomas")
    for request in ["DEPOSIT 0.10 a", "RENEW 5"] { expect send("rosa", request) == "OK" }
    connect("ana", "5201")
    answered = Clock.monotonic() - 200ms
    wait_until(answered + 3.8s)
    expect receive("rosa") == ""
    expect receive("rosa", 1s) == "LOW pot cruz ana"
    expect heard_by(both_ends) == "WARNING 5 pot"

    wait_until(answered + 5.3s)
    expect sign_in_again("tomas", "tomas") == "OK tomas treasurer"
    expect receive("tomas", 800ms) == ""
    wait_until(answered + 6.3s)
    expect send("rosa", "ALLOW cruz 0.10") == "LOW both cruz ana\nOK"
    expect receive("tomas") == "LOW both cruz ana"
    expect heard_by(both_ends) == "WARNING 3 both"
    expect_cutoff_after_ten_seconds(answered)
  })
}

test "a fund that a ringing call makes short is named once, however often that happens" {
  with_ana_calling("0.15", "0.10", answered => {
    wait_until(answered + 4.3s)
    expect heard_by(both_ends) == "WARNING 5 allowance"
    expect heard_by(treasurers) == "LOW allowance cruz ana"
    wait_until(answered + 5.05s)
    dial("eva", "5202")
    expect heard_by(both_ends) == "WARNING 4 both"
    expect heard_by(treasurers) == "LOW both cruz ana"

    wait_until(answered + 6.5s)
    expect send("eva", "HANGUP") == "ENDED hung_up\nOK"
    expect receive("5202") == "ENDED hung_up"
    wait_until(answered + 8s)
    dial("eva", "5202")
    expect_cutoff_after_ten_seconds(answered)
  })
}

test "a treasurer hears that her withdrawal left a call short, while it's still being saved" {
  with_ana_calling("5", "0.10", answered => {
    wait_until(answered + 5.5s)
    expect receive("rosa") == "LOW allowance cruz ana"
    set_disk_fault(:slow(4s))
    expect converse("rosa", "WITHDRAW 4.90 out\n", 1s) == "LOW both cruz ana"
    expect receive("rosa", 5s) == "OK"
  })
}

test "whatever a treasurer has asked, and whatever the disk does, she's told within a second" {
  with_ana_calling("5", "0.10", answered => {
    wait_until(answered + 3s)
    set_disk_fault(each(scenarios.DiskFault.slow(3s), :slow(60s), :full, :error))
    _ = converse("tomas", "DEPOSIT 1 dance\n", 100ms)  // Now a statement has to wait as well.
    request = each(
      "PING",
      "QUOTE 5201",
      "STATUS",
      "DEPOSIT 1 gift",
      "WITHDRAW 1 fee",
      "ALLOW vega 1",
      "RENEW 0.10",
      "STATEMENT 2000-01-01 2999-12-31",
    )
    _ = converse("rosa", "{request}\n", 100ms)
    wait_until(answered + 4.8s)
    expect heard_by(treasurers) == "LOW allowance cruz ana"
  })
}
