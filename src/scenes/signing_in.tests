// Signing in, and the ways that a connection ends.
import tasks
import server/scenarios { set_disk_fault, wait, write_bytes }
import /src/main { token_of, with_server }
import ./helpers {
  connect, converse, open_with, pot, receive, send, three_families, with_empty_books,
}
import ./statement_rows { calls_listed }

with scenarios

test "a token says who the client is" {
  with_server(() => {
    expect send("a", "HELLO {token_of("rosa")}") == "OK rosa treasurer"
    expect send("b", "HELLO {token_of("ana")}") == "OK ana member cruz"
    expect send("c", "HELLO {token_of("5201")}") == "OK 5201 phone"
    expect send("c", "PING") == "OK"
    expect send("c", "PING twice") == "ERR bad"
    expect send("c", "SING") == "ERR unknown"
  })
}

test "a connection that doesn't begin with a good token is closed" {
  with_server(() => {
    (first_line, refusal) = each(("HELLO guess", "ERR denied\n"), ("PING", "ERR unknown\n"))
    reply = write_bytes("stranger", "{first_line}\nPING\n", 1s)
    expect reply.bytes() == refusal
    expect reply.is_closed()
  })
}

test "signing in again replaces the earlier connection" {
  with_server(() => {
    for connection in ["old", "new"] { _ = send(connection, "HELLO {token_of("ana")}") }
    expect receive("old") == "BYE replaced"
    expect send("new", "PING") == "OK"
  })
}

test "a treasurer's connection ends if it's replaced while it waits for the disk" {
  with_server(() => {
    open_with("5", "3")
    set_disk_fault(:slow(3s))
    _ = converse("rosa", "DEPOSIT 1 dance\nDEPOSIT 1 gift\n", 100ms)
    _ = send("again", "HELLO {token_of("rosa")}")
    wait(5s)
    reply = write_bytes("rosa", "", 1s)
    expect reply.bytes() == "BYE replaced\n"
    expect reply.is_closed()
    expect send("again", "STATUS").lines()[1] == "POT balance=6.00 held=0.00"
  })
}

test "a connection that's being replaced can't start a call for the one that replaces it" {
  with_server(() => {
    open_with("5", "3")
    _ = receive("new")  // This opens the connection.
    simulate(only: [], () => {
      _ = tasks.all(() => send("ana", "DIAL 5201"), () => send("new", "HELLO {token_of("ana")}"))
    })

    expect send("new", "HANGUP") == "ERR no_call"
  })
}

test "a silent client is dropped" {
  with_server(() => {
    _ = send("ana", "HELLO {token_of("ana")}")
    wait(89s)
    expect receive("ana") == ""
    expect receive("ana", 2s) == "BYE idle"
  })
}

// The scenario begins half a second after 5201 has answered Ana.
fn with_ana_about_to_speak(scenario: fn()) {
  with_empty_books(three_families, () => {
    for request in ["DEPOSIT 50 a", "RENEW 5"] { expect send("rosa", request) == "OK" }
    connect("ana", "5201")
    wait(300ms)  // Connecting took two tenths.
    scenario()
  })
}

test "a client that stops partway through a request is dropped after 30 seconds" {
  with_ana_about_to_speak(() => {
    expect converse("ana", "SAY hol", 29.8s) == ""
    expect receive("ana", 500ms) == "BYE idle"
    expect receive("5201") == "ENDED dropped"
    expect calls_listed() == ["by=ana billed=31 charge=0.31 ended=dropped"]
  })
}

test "a client whose request is too long is dropped at once, and none of it is passed on" {
  with_ana_about_to_speak(() => {
    expect converse("ana", "SAY {"x".repeat(2_045)}\n", 100ms) == "BYE too_long"
    expect receive("5201") == "ENDED dropped"
    expect pot() == "POT balance=49.99 held=0.00"
  })
}
