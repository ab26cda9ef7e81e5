// Whose turn it is for a phone, and how a turn or a place is lost.
import tasks
import server/scenarios { close, set_disk_fault, wait }
import /src/main { with_server }
import ./handsets { Handset }
import ./helpers {
  both_ends, connect, dial, heard_by, waiting_for, open_with, receive, send, set_clock, sign_in,
  sign_in_again, wait_until, with_short_times, with_two_waiting,
}
import ./statement_rows { calls_listed }

with scenarios

// Ana's call ends, and her receipt is put aside.
fn end_first_call() {
  expect send("ana", "HANGUP").starts_with("ENDED hung_up\nOK")
  expect receive("5201") == "ENDED hung_up"
  _ = receive("ana")
}

test "the first in line gets the phone, however fast another redials" {
  with_two_waiting(() => {
    expect send("ana", "HANGUP\nDIAL 5201").lines().has("ERR busy")
    expect send("luis", "DIAL 5201") == "ERR busy"
    expect receive("eva") == "TURN 5201 3"
    expect send("eva", "DIAL 5201") == "OK rate=0.6000 steps=1/1"
    expect receive("5201") == "ENDED hung_up\nRING eva"
    expect receive("luis") == "PLACE 5201 1"
    expect waiting_for("5201") == "OK 1\n1 luis"
    expect send("5201", "ANSWER") == "CONNECTED\nWAITING 1\nOK"
    expect receive("eva") == "CONNECTED\nWAITING 1"
  })
}

test "a member who lets their turn run out is out of the line, and nothing is dialed for them" {
  with_two_waiting(() => {
    began = Clock.monotonic()
    end_first_call()
    expect receive("eva") == "TURN 5201 3"
    wait_until(began + 2.8s)
    expect heard_by(["eva", "luis"]) == ""
    expect receive("eva", 500ms) == "MISSED 5201"
    expect receive("luis") == "PLACE 5201 1\nTURN 5201 3"
    expect receive("5201") == ""
    expect send("eva", "LEAVE") == "ERR not_waiting"
    expect send("luis", "LEAVE") == "OK"
    expect calls_listed() == ["by=ana billed=1 charge=0.01 ended=hung_up"]
    dial("ana", "5201")
  })
}

test "a turn goes to the next in line if its member leaves, signs out or calls another phone" {
  with_two_waiting(() => {
    end_first_call()
    expect send("eva", "HANGUP") == "TURN 5201 3\nERR no_call"
    way = each("LEAVE", "DIAL 5202", "close")
    if way == "close" { close("eva") } else { _ = send("eva", way) }
    expect receive("luis")
      == if way == "LEAVE" { "PLACE 5201 1\nTURN 5201 3" } else { "TURN 5201 3" }
    expect waiting_for("5201")
      == if way == "LEAVE" { "OK 1\n1 luis" } else { "OK 2\n1 eva\n2 luis" }
  })
}

test "a turn makes the phone busy just as a call does" {
  with_two_waiting(() => {
    end_first_call()
    dial("ana", "5202")
    expect send("ana", "DIAL 5201") == "ERR in_call"
    expect send("rosa", "ALLOW cruz 0.05") == "OK"
    expect send("luis", "DIAL 5201") == "ERR busy"
  })
}

test "a turn is twenty seconds unless the config says otherwise" {
  with_server(() => {
    open_with("5", "3")
    expect send("eva", "WAIT 5201") == "TURN 5201 20\nOK place=1"
    expect receive("eva", 19.5s) == ""
    expect receive("eva", 1s) == "MISSED 5201"
  })
}

test "time in which the relay was frozen doesn't use up a turn" {
  with_short_times("50", () => {
    expect send("eva", "WAIT 5201") == "TURN 5201 3\nOK place=1"
    scenarios.main_host().pause(40s)
    wait(40s)
    dial("eva", "5201")
  })
}

test "when several dial at once, only the one whose turn it is gets through" {
  with_two_waiting(() => {
    end_first_call()
    expect receive("eva") == "TURN 5201 3"
    replies = simulate(only: [], () => {
      tasks.map(["ana", "luis", "eva"], member => send(member, "DIAL 5201"))
    })

    expect replies.map(reply => reply.lines().filter(line => line != "PLACE 5201 1").join("\n"))
      == ["ERR busy", "ERR busy", "OK rate=0.6000 steps=1/1"]
    expect receive("5201") == "RING eva"
  })
}

// ## Being passed over

test "a member who's short is passed over, keeps their place, and can't take a turn that has begun" {
  with_two_waiting(() => {
    expect send("rosa", "ALLOW vega 0.04") == "OK"
    expect receive("eva") == ""
    end_first_call()
    expect receive("eva") == "SKIPPED 5201 allowance_low"
    expect receive("luis") == "TURN 5201 3"
    expect send("rosa", "ALLOW vega 5") == "OK"
    expect send("eva", "DIAL 5201") == "ERR busy"
    dial("luis", "5201")
    expect send("luis", "HANGUP") == "ENDED hung_up\nOK"
    expect receive("eva") == "TURN 5201 3"
    expect waiting_for("5201") == "OK 1\n1 eva"
  })
}

test "a turn begins when the phone signs in, and ends without a MISSED when it's lost" {
  with_short_times("50", () => {
    close("5201")
    expect send("eva", "WAIT 5201") == "SKIPPED 5201 offline\nOK place=1"
    expect receive("eva", 2s) == ""
    sign_in(["5201"])
    expect receive("eva") == "TURN 5201 3"
    wait(800ms)
    close("5201")
    expect receive("eva") == "SKIPPED 5201 offline"
    expect receive("eva", 3s) == ""
    sign_in(["5201"])
    expect receive("eva") == "TURN 5201 3"
  })
}

test "credit goes to a warned call before it makes anyone in line ready" {
  with_short_times("0.10", () => {
    connect("ana", "5202")
    answered = Clock.monotonic() - 200ms
    wait_until(answered + 4.3s)
    expect receive("ana") == "WARNING 5 pot"
    wait_until(answered + 5s)
    expect send("eva", "WAIT 5201") == "SKIPPED 5201 pot_promised\nOK place=1"
    wait_until(answered + 6s)
    expect send("rosa", "DEPOSIT 0.05 a") == "LOW pot cruz ana\nOK"
    expect receive("ana", 1s) == "REPRIEVE"
    wait_until(answered + 7.4s)
    expect receive("eva") == ""
    expect send("rosa", "DEPOSIT 5.00 b") == "OK"
    expect receive("eva") == "TURN 5201 3"
  })
}

test "if nobody in line is ready, anybody may dial" {
  with_short_times("50", () => {
    connect("eva", "5202")
    expect send("eva", "WAIT 5201") == "SKIPPED 5201 in_call\nOK place=1"
    dial("luis", "5201")
    expect send("eva", "HANGUP").starts_with("ENDED hung_up\nOK")
    expect send("luis", "HANGUP") == "ENDED hung_up\nOK"
    expect receive("eva") == "TURN 5201 3"
  })
}

test "nobody can slip in after the change that makes a member ready" {
  with_short_times("50", () => {
    expect send("rosa", "ALLOW vega 0.04") == "OK"
    expect send("eva", "WAIT 5201") == "SKIPPED 5201 allowance_low\nOK place=1"
    var rosa = Handset("rosa")
    rosa.send("ALLOW vega 5\n")
    while not rosa.has_heard("OK") {
      wait(1ms)
      rosa.read(99)
    }

    expect send("ana", "DIAL 5201") == "ERR busy"
    expect receive("eva") == "TURN 5201 3"
  })
}

test "each word is given once, until the member joins afresh" {
  with_short_times("50", () => {
    expect send("rosa", "ALLOW vega 0") == "OK"
    expect send("eva", "WAIT 5201") == "SKIPPED 5201 allowance_low\nOK place=1"
    for _ in 0..2 {
      close("5201")
      wait(100ms)
      sign_in(["5201"])
    }

    expect send("eva", "WAIT 5201") == "SKIPPED 5201 offline\nOK place=1"
    expect send("eva", "LEAVE\nWAIT 5201") == "OK\nSKIPPED 5201 allowance_low\nOK place=1"
  })
}

test "a member becomes ready when the rate falls, and nobody slips in before the next tick" {
  with_short_times("50", () => {
    set_clock("2027-01-10T19:00:00-06:00")
    expect send("rosa", "ALLOW vega 0.10") == "OK"
    expect send("eva", "WAIT 5301") == "SKIPPED 5301 allowance_low\nOK place=1"
    set_clock("2027-01-10T20:00:00-06:00")
    if each(true, false) { expect send("ana", "DIAL 5301") == "ERR busy" }
    expect receive("eva", 1s) == "TURN 5301 3"
  })
}

test "nobody has a turn while the books are down" {
  with_short_times("50", () => {
    set_disk_fault(:full)
    expect send("rosa", "DEPOSIT 1 dance") == "ERR unsaved"
    expect send("eva", "WAIT 5201") == "SKIPPED 5201 down\nOK place=1"
    expect receive("eva", 10s) == ""
    set_disk_fault(:ok)
    expect receive("eva", 30s) == "TURN 5201 3"
    dial("eva", "5201")
  })
}

// ## A lost signal, in line

test "a member who's signed out keeps their place for the time away, counted afresh each time" {
  with_two_waiting(() => {
    close("eva")
    wait(2s)
    expect sign_in_again("eva", "eva") == "OK eva member vega\nPLACE 5201 1"
    close("eva")
    closed = Clock.monotonic()
    wait_until(closed + 3.8s)
    expect heard_by(["luis", "ana", "5201"]) == ""
    wait_until(closed + 4.3s)
    expect receive("luis") == "PLACE 5201 1"
    expect heard_by(both_ends) == "WAITING 1"
    expect waiting_for("5201") == "OK 1\n1 luis"
    expect sign_in_again("eva", "eva") == "OK eva member vega"
  })
}

test "a member whose connection is replaced was never away" {
  with_two_waiting(() => {
    expect sign_in_again("again", "luis") == "OK luis member cruz\nPLACE 5201 2"
    close("luis")
    wait(10s)
    expect waiting_for("5201") == "OK 2\n1 eva\n2 luis"
  })
}

test "the time away is two minutes unless the config says otherwise, and runs with no call up" {
  with_server(() => {
    sign_in(["eva"])
    expect send("eva", "WAIT 5201").ends_with("OK place=1")
    close("eva")
    wait(119s)
    sign_in(["rosa"])
    expect waiting_for("5201") == "OK 1\n1 eva"
    wait(1s)
    expect waiting_for("5201") == "OK 0"
  })
}

test "replacing a connection neither ends a turn nor lengthens it" {
  with_two_waiting(() => {
    began = Clock.monotonic()
    end_first_call()
    wait_until(began + 1.5s)
    expect sign_in_again("again", "eva") == "OK eva member vega\nPLACE 5201 1\nTURN 5201 1"
    expect sign_in_again("shop", "5201") == "OK 5201 phone"
    expect send("luis", "DIAL 5201") == "ERR busy"
    wait_until(began + 2.8s)
    expect receive("again") == ""
    expect receive("again", 500ms) == "MISSED 5201"
  })
}

test "a member who lost their signal during a turn gets a whole new one" {
  with_short_times("50", () => {
    expect send("eva", "WAIT 5201") == "TURN 5201 3\nOK place=1"
    wait(2s)
    close("eva")
    wait(2s)
    expect sign_in_again("eva", "eva") == "OK eva member vega\nPLACE 5201 1\nTURN 5201 3"
    wait(2.5s)
    dial("eva", "5201")
  })
}

test "a word that a member missed, or that their new connection brings about, goes to that one" {
  with_short_times("50", () => {
    expect send("rosa", "ALLOW vega 0.05") == "OK"
    dial("eva", "5202")
    expect send("5202", "ANSWER") == "CONNECTED\nWARNING 5 allowance\nOK"
    expect send("eva", "WAIT 5201").ends_with("SKIPPED 5201 in_call\nOK place=1")
    if each(true, false) { close("eva") }
    wait(100ms)

    // Her call has ended, and left too little for another.
    expect sign_in_again("again", "eva").lines()[..3]
      == ["OK eva member vega", "PLACE 5201 1", "SKIPPED 5201 allowance_low"]
  })
}

// ## Losing a turn

// It's Luis's turn for that phone. Eva is ahead of him, and has become ready since it began.
fn give_second_in_line_a_turn(phone: Str) {
  expect send("rosa", "ALLOW vega 0") == "OK"
  expect send("eva", "WAIT {phone}") == "SKIPPED {phone} allowance_low\nOK place=1"
  expect send("luis", "WAIT {phone}") == "TURN {phone} 3\nOK place=2"
  expect send("rosa", "ALLOW vega 5") == "OK"
}

test "a member is told once why their turn ended, though someone ahead of them takes the next" {
  with_short_times("50", () => {
    give_second_in_line_a_turn("5201")
    expect send("rosa", "ALLOW cruz 0") == "OK"
    expect receive("eva") == "TURN 5201 3"
    expect receive("luis") == "SKIPPED 5201 allowance_low"
    expect receive("eva", 3s) == "MISSED 5201"
    expect receive("luis") == "PLACE 5201 1"
    expect receive("luis", 5s) == ""

    // Another turn lets the word be given again.
    for request in ["ALLOW cruz 5", "RENEW 0"] { expect send("rosa", request) == "OK" }
    expect receive("luis") == "TURN 5201 3\nSKIPPED 5201 allowance_low"
  })
}

test "a member who calls another phone is told that their turn has ended" {
  with_short_times("50", () => {
    give_second_in_line_a_turn("5201")
    expect send("luis", "DIAL 5202") == "SKIPPED 5201 in_call\nOK rate=0.6000 steps=1/1"
    expect receive("eva") == "TURN 5201 3"
  })
}

// Luis's allowance pays for a call to 5301 until its rate rises.
fn give_turn_before_rate_rises() {
  set_clock("2027-01-10T07:00:00-06:00")
  expect send("rosa", "ALLOW cruz 0.10") == "OK"
  give_second_in_line_a_turn("5301")
}

test "a member is told within a second when a rising rate ends their turn" {
  with_short_times("50", () => {
    give_turn_before_rate_rises()
    set_clock("2027-01-10T08:00:00-06:00")
    expect receive("luis", 1s) == "SKIPPED 5301 allowance_low"
    expect receive("eva") == "TURN 5301 3"
  })
}

// Returns the notices of that kind that either of Luis's connections gets.
fn heard_across_replacement(kind: Str) -> List<Text> {
  heard = [sign_in_again("again", "luis"), receive("again", 1s), receive("luis")]
  heard.join("\n").lines().filter(line => line.starts_with(kind)).map(line => Text(line))
}

test "a member whose connection is replaced just as their turn ends is still told" {
  with_short_times("50", () => {
    give_turn_before_rate_rises()
    wait(each(0ms, 100ms))  // Ticks are two tenths apart.
    set_clock("2027-01-10T08:00:00-06:00")
    expect heard_across_replacement("SKIPPED") == ["SKIPPED 5301 allowance_low"]
  })
}

test "a member whose connection is replaced just as their turn runs out is still told" {
  with_short_times("50", () => {
    connect("ana", "5202")
    wait(each(0ms, 100ms))  // Her call has set the ticks going.
    began = Clock.monotonic()
    expect send("luis", "WAIT 5201") == "TURN 5201 3\nOK place=1"
    wait_until(began + each(2.95s, 3.05s, 3.15s))
    expect heard_across_replacement("MISSED") == ["MISSED 5201"]
  })
}
