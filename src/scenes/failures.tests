// Crashes, shutdowns and a bad disk.
import server/scenarios { checkpoint, close, power_loss, send_sigterm, set_disk_fault, start, wait }
import /src/main { with_server }
import ./handsets { Handset }
import ./helpers {
  connect, dial, open_with, pot, receive, reconnect_treasurer, restart, send, set_clock,
  three_families, with_empty_books,
}
import ./statement_rows { calls_listed }

with scenarios

test "a power failure keeps what was confirmed, and charges an open call no more than it talked" {
  with_server(() => {
    open_with("5", "3")
    dial("eva", "5202")
    connect("ana", "5201")
    wait(9s)
    power_loss()
    wait(1h)
    start([])

    reconnect_treasurer()
    expect send("rosa", "DEPOSIT 5 raffle") == "OK"
    expect send("rosa", "STATUS").lines()[1..] == [
      "POT balance=4.92 held=0.00",
      "FAMILY cruz balance=2.92 held=0.00",
      "FAMILY vega balance=3.00 held=0.00",
    ]
  })
}

test "after a restart, a retried payment isn't made again, and an allowance is as it was last set" {
  with_server(() => {
    open_with("5", "3")
    for request in ["WITHDRAW 1 fee", "ALLOW cruz 2"] { expect send("rosa", request) == "OK" }
    power_loss()
    start([])

    reconnect_treasurer()
    for request in ["DEPOSIT 5 raffle", "WITHDRAW 1 fee"] { expect send("rosa", request) == "OK" }
    expect send("rosa", "DEPOSIT 1 fee") == "ERR reference_used"
    expect send("rosa", "STATUS").lines()[1..] == [
      "POT balance=4.00 held=0.00",
      "FAMILY cruz balance=2.00 held=0.00",
      "FAMILY vega balance=3.00 held=0.00",
    ]
  })
}

test "a crash bills every answered call once, warned or not, though the relay crashes again" {
  with_server(() => {
    set_clock("2027-01-10T21:00:00-06:00")  // The first 30 seconds to 5301 then cost ten cents.
    open_with("5", "3")
    expect send("rosa", "ALLOW vega 0.10") == "OK"
    connect("ana", "5301")
    dial("luis", "5201")
    dial("eva", "5202")
    expect send("5202", "ANSWER") == "CONNECTED\nWARNING 10 allowance\nOK"
    wait(4.5s)  // The last checkpoint is a little under three seconds into Eva's call.
    for _ in 0..2 { restart(:power_loss) }

    expect calls_listed() == [
      "by=ana billed=30 charge=0.10 ended=interrupted",
      "by=eva billed=3 charge=0.03 ended=interrupted",
    ]
  })
}

test "a shutdown saves the last bills, even on a slow disk" {
  with_server(() => {
    open_with("5", "3")
    connect("ana", "5201")
    set_disk_fault(:slow(1s))
    wait(2.3s)  // The checkpoint from two seconds in is now being written.
    send_sigterm()
    set_disk_fault(:ok)
    start([])
    reconnect_treasurer()
    expect calls_listed() == ["by=ana billed=3 charge=0.03 ended=interrupted"]
  })
}

test "the books come back up with the disk, though there's nothing left to save" {
  with_server(() => {
    open_with("5", "3")
    dial("ana", "5201")
    set_disk_fault(:full)
    wait(25s)  // The checkpoints fail, and then the call ends unanswered.
    expect send("eva", "DIAL 5202") == "ERR down"
    set_disk_fault(:ok)
    wait(30s)
    dial("eva", "5202")
  })
}

test "a shutdown ends each call, and charges it exactly" {
  with_server(() => {
    open_with("5", "3")
    connect("ana", "5201")
    wait(3.3s)
    send_sigterm()
    expect receive("ana").ends_with("BYE shutdown")
    start([])
    reconnect_treasurer()
    expect pot() == "POT balance=4.96 held=0.00"
  })
}

test "a shutdown ends a call at once, though someone else's connection is stuck" {
  with_server(() => {
    open_with("5", "3")
    stuck = Handset("eva")
    stuck.jam()
    connect("ana", "5201")
    wait(1.3s)
    send_sigterm()
    start([])
    reconnect_treasurer()
    expect calls_listed() == ["by=ana billed=2 charge=0.02 ended=interrupted"]
  })
}

test "whoever is stuck, no call is metered for more than a tick after a shutdown begins" {
  with_server(() => {
    open_with("5", "3")
    handsets = ["ana", "5201", "eva", "5202", "luis"].map(name => Handset(name))
    for (i, request) in [(0, "DIAL 5201"), (2, "DIAL 5202"), (1, "ANSWER"), (3, "ANSWER")] {
      handsets[i].send("{request}\n")
      wait(10ms)
    }

    for i in each(List<Int>(), [4], [0], [3], [0, 1], [0, 1, 2, 3, 4]) { handsets[i].jam() }
    wait(each(1.1s, 1.7s))
    send_sigterm()
    start([])
    reconnect_treasurer()
    expect calls_listed().sorted()
      == ["ana", "eva"].map(name => "by={name} billed=2 charge=0.02 ended=interrupted")
  })
}

test "while the disk is full, a call is still warned and cut off, and nothing new begins" {
  with_server(() => {
    open_with("0.25", "3")
    connect("ana", "5201")
    set_disk_fault(:full)
    expect send("rosa", "ALLOW vega 1") == "ERR unsaved"
    expect send("rosa", "DEPOSIT 5 dance") == "ERR down"
    expect send("eva", "DIAL 5202") == "ERR down"
    expect receive("ana", 30s) == "WARNING 10 pot"
    expect receive("ana", 30s) == "ENDED out_of_credit"

    set_disk_fault(:ok)
    expect receive("ana", 30s) == "CHARGED 5201 talked=25.000 billed=25 charge=0.25 returned=0.00"
    expect send("rosa", "DEPOSIT 5 dance").ends_with("OK")
  })
}

test "once the books are down, a new change is refused and leaves no trace" {
  with_server(() => {
    open_with("5", "3")
    set_disk_fault(each(scenarios.DiskFault.full, :slow(60s)))
    expect send("rosa", "DEPOSIT 1 dance") == "ERR unsaved"
    before = send("rosa", "STATUS")
    for request in ["DEPOSIT 1 gift", "WITHDRAW 1 fee", "ALLOW cruz 9", "RENEW 9"] {
      expect send("rosa", request) == "ERR down"
    }

    expect send("ana", "DIAL 5201") == "ERR down"
    expect receive("5201") == ""
    expect send("rosa", "STATUS") == before

    // A retry doesn't confirm a payment that still isn't on disk.
    expect send("rosa", "DEPOSIT 1 dance") == "ERR unsaved"
  })
}

test "a stop doesn't wait for a full disk, and the deposit that it loses can be sent again" {
  with_empty_books(three_families, () => {
    close("5202")
    expect send("rosa", "DEPOSIT 5 a") == "OK"
    set_disk_fault(:full)
    expect send("rosa", "DEPOSIT 9 c") == "ERR unsaved"
    expect send("ana", "DIAL 1") == "ERR no_such_phone"
    expect send("ana", "DIAL 5202") == "ERR down"
    since = checkpoint()
    send_sigterm()
    expect since.exit_codes() == [1]

    set_disk_fault(:ok)
    start([])
    reconnect_treasurer()
    expect pot() == "POT balance=5.00 held=0.00"
    expect send("rosa", "DEPOSIT 9 c") == "OK"
    expect pot() == "POT balance=14.00 held=0.00"
  })
}

// This runs many times, with a crash, a power loss or a disk fault at each write in turn.
test "whatever fails, a deposit counts once, a call is charged once, and nothing stays held" {
  with_server(() => {
    set_clock("2027-01-10T21:00:00-06:00")  // The first 30 seconds then cost ten cents.
    open_with("5", "3")
    connect("ana", "5301")
    wait(3s)
    deposit = simulate(() => {
      _ = send("ana", "HANGUP")
      send("rosa", "DEPOSIT 1 dance")
    })

    wait(10s)
    power_loss()
    start([])
    reconnect_treasurer()
    if deposit != "OK" { expect send("rosa", "DEPOSIT 1 dance") == "OK" }
    expect pot() == "POT balance=5.90 held=0.00"
  })
}

// The treasurer retries whatever wasn't confirmed, and a confirmed change has to be there already.
test "whatever fails, a withdrawal is taken once, and a new allowance replaces the old" {
  with_server(() => {
    open_with("5", "3")
    requests = ["WITHDRAW 1 fee", "ALLOW cruz 2"]
    replies = simulate(() => requests.map(request => send("rosa", request)))

    wait(10s)
    power_loss()
    start([])
    reconnect_treasurer()
    for i, request in requests {
      if replies[i] != "OK" { expect send("rosa", request) == "OK" }
    }

    expect send("rosa", "STATUS").lines()[1..3]
      == ["POT balance=4.00 held=0.00", "FAMILY cruz balance=2.00 held=0.00"]
  })
}
