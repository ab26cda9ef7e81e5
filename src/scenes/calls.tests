// Pricing, placing, answering and ending a call.
import tasks
import server/scenarios { close, wait }
import /src/main { token_of, with_server }
import ./helpers {
  connect, dial, open_with, pot, receive, receive_all, send, set_clock, sign_in, three_families,
  wait_until, with_empty_books,
}
import ./statement_rows { statement_with }

with scenarios

// ## Prices

test "a quote goes by the destination and the local time of day" {
  with_server(() => {
    sign_in(["ana"])
    set_clock("2027-01-10T19:59:58-06:00")
    expect send("ana", "QUOTE 5301") == "OK rate=0.4000 steps=30/6"
    wait(2s)
    expect send("ana", "QUOTE 5301") == "OK rate=0.2000 steps=30/6"
    expect send("ana", "QUOTE 5201") == "OK rate=0.6000 steps=1/1"
    expect send("ana", "QUOTE 5299") == "ERR no_such_phone"
  })
}

// ## Calls

test "a call is charged from the answer to the hang-up" {
  with_server(() => {
    open_with("5", "3")
    dial("ana", "5201")
    wait(7s)
    expect pot() == "POT balance=5.00 held=0.10"
    expect send("5201", "ANSWER") == "CONNECTED\nOK"
    wait(4.5s)
    expect send("5201", "HANGUP") == "ENDED hung_up\nOK"

    // A scene's steps run a few milliseconds late, so the last two digits of the time can't be
    // known.
    heard = receive("ana")
    expect heard.starts_with("CONNECTED\nENDED hung_up\nCHARGED 5201 talked=4.6")
    expect heard.ends_with(" billed=5 charge=0.05 returned=0.11")
    expect send("ana", "STATUS").lines()[1..]
      == ["POT balance=4.95 held=0.00", "FAMILY cruz balance=2.95 held=0.00"]
  })
}

test "a call that isn't answered costs nothing, however it ends" {
  with_server(() => {
    open_with("5", "3")
    dial("ana", "5301")
    ending = each("no_answer", "hung_up", "dropped")
    match ending {
      "no_answer" => wait(20s)
      "hung_up" => _ = send("5301", "HANGUP")
      else => close("5301")
    }

    expect receive("ana") == "ENDED {ending}"
    expect pot() == "POT balance=5.00 held=0.00"
  })
}

test "a free call needs no money, and is listed like any other" {
  with_empty_books(three_families, () => {
    expect send("eva", "DIAL 8001") == "OK rate=0.0000 steps=1/1"
    answered = Clock.monotonic()
    expect send("8001", "ANSWER") == "RING eva\nCONNECTED\nOK"
    wait_until(answered + 2.4s)
    expect receive_all("eva", 100ms) == "CONNECTED\nFORECAST ample"
    expect send("eva", "HANGUP").ends_with(" billed=3 charge=0.00 returned=0.00")
    expect statement_with(["kind", "family", "calls", "charged", "pot"]) == [
      "OPENING pot=0.00",
      "CALL family=vega pot=0.00",
      "TOTAL vega calls=1 charged=0.00",
      "CLOSING pot=0.00",
    ]
  })
}

test "a call ends when either end loses its connection" {
  with_server(() => {
    open_with("5", "3")
    connect("ana", "5201")
    (lost, other) = each(("ana", "5201"), ("5201", "ana"))
    if each(true, false) { close(lost) } else { _ = send("again", "HELLO {token_of(lost)}") }
    expect receive(other).lines()[0] == "ENDED dropped"
    expect pot() == "POT balance=4.99 held=0.00"
  })
}

test "a dropped call is charged up to the moment that it dropped, between two ticks" {
  with_server(() => {
    open_with("5", "3")
    connect("ana", "5201")
    tenths = each(4, 5)
    wait(3s + 100ms * (tenths - 2))  // Connecting took two tenths.
    if each(true, false) { close("5201") } else { _ = send("again", "HELLO {token_of("5201")}") }
    expect receive("ana").contains("CHARGED 5201 talked=3.{tenths}")
  })
}

test "the price in the reply to DIAL is that of the moment, and is the one that's charged" {
  with_server(() => {
    open_with("5", "3")
    (at, rate, charge) = each(("19:59:59.9", "0.4000", "0.20"), ("20:00:00.0", "0.2000", "0.10"))
    set_clock("2027-01-10T{at}-06:00")
    expect send("ana", "DIAL 5301") == "OK rate={rate} steps=30/6"
    _ = send("5301", "ANSWER\nHANGUP")
    expect receive("ana").contains(" billed=30 charge={charge} ")
  })
}

test "a call that can't be placed says why" {
  with_server(() => {
    open_with("5", "0.15")
    close("5301")
    dial("ana", "5201")
    expect send("ana", "DIAL 5202") == "ERR in_call"
    expect send("eva", "DIAL 5201") == "ERR busy"
    expect send("eva", "DIAL 5301") == "ERR offline"
    expect send("eva", "DIAL 911") == "ERR no_such_phone"
    expect send("luis", "DIAL 5202") == "ERR allowance_promised"
    expect send("luis", "HANGUP") == "ERR no_call"
    expect send("ana", "ANSWER") == "ERR forbidden"
    for name in ["rosa", "5202"] { expect send(name, "DIAL 5201") == "ERR forbidden" }
  })
}

test "of several reasons to refuse a call, the first in order is given" {
  with_empty_books(three_families, () => {
    close("5202")
    for request in ["DEPOSIT 0.09 a", "ALLOW cruz 0.09"] { expect send("rosa", request) == "OK" }
    dial("ana", "5201")
    expect send("ana", "DIAL 1") == "ERR no_such_phone"
    expect send("ana", "DIAL 5202") == "ERR offline"
    expect send("ana", "DIAL 5201") == "ERR in_call"
    expect send("eva", "DIAL 5201") == "ERR busy"

    sign_in(["5202"])
    expect send("eva", "DIAL 5202") == "ERR allowance_low"
    expect send("luis", "DIAL 5202") == "ERR pot_promised"
    expect send("rosa", "DEPOSIT 1 b") == "OK"
    expect send("luis", "DIAL 5202") == "ERR allowance_promised"

    expect send("ana", "HANGUP") == "ENDED hung_up\nOK"
    expect send("rosa", "WITHDRAW 1.09 w") == "OK"
    expect send("eva", "DIAL 5201") == "ERR pot_low"
  })
}

test "when several dial at once, only those whose warning time is paid for get through" {
  with_server(() => {
    set_clock("2027-01-10T21:00:00-06:00")  // All three calls then need ten cents.
    open_with("0.29", "3")
    attempts = [("ana", "5201"), ("luis", "5202"), ("eva", "5301")]
    replies = simulate(only: [], () => {
      tasks.map(attempts, ((member, phone)) => send(member, "DIAL {phone}"))
    })

    expect replies.count(reply => reply.starts_with("OK")) == 2
    expect replies.has("ERR pot_promised")
  })
}
