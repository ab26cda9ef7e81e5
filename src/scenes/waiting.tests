// Joining, leaving and seeing a phone's waiting line.
import server/scenarios { wait }
import ./handsets { Handset }
import ./helpers {
  both_ends, dial, everyone, heard_by, waiting_for, receive, restart, send, with_short_times,
  with_two_waiting, Stop,
}

with scenarios

test "a member stands in one line, for nothing, and the treasurer and that phone can see it" {
  with_two_waiting(() => {
    expect send("eva", "WAIT 5201") == "OK place=1"
    expect send("eva", "WAIT 5202") == "ERR waiting"
    expect send("eva", "STATUS").lines()[2] == "FAMILY vega balance=10.00 held=0.00"
    for name in ["rosa", "5201"] { expect send(name, "LINE 5201") == "OK 2\n1 eva\n2 luis" }
    for name in ["eva", "5202"] { expect send(name, "LINE 5201") == "ERR forbidden" }
    expect waiting_for("5202") == "OK 0"
  })
}

test "LEAVE gives up a place, and HANGUP doesn't" {
  with_two_waiting(() => {
    expect send("eva", "HANGUP") == "ERR no_call"
    expect waiting_for("5201") == "OK 2\n1 eva\n2 luis"
    expect send("eva", "LEAVE\nLEAVE\nWAIT 5201") == "OK\nERR not_waiting\nOK place=2"
    expect waiting_for("5201") == "OK 2\n1 luis\n2 eva"
  })
}

test "a request about a line that can't be met says why" {
  with_two_waiting(() => {
    for name in ["ana", "eva"] { expect send(name, "WAIT 1") == "ERR no_such_phone" }
    expect waiting_for("1") == "ERR no_such_phone"
    for request in ["WAIT", "WAIT shop", "WAIT 5201 5202", "LEAVE 5201", "LINE", "LINE shop"] {
      expect send("eva", request) == "ERR bad"
    }

    for name in ["rosa", "5202"] { expect send(name, "WAIT 5201") == "ERR forbidden" }
  })
}

test "a restart empties the lines" {
  with_two_waiting(() => {
    restart(each(Stop.all))
    expect waiting_for("5201") == "OK 0"
    expect send("eva", "LEAVE") == "ERR not_waiting"
  })
}

// ## Seeing the line

test "both ends hear when the line empties, and the ends of a ringing call hear nothing" {
  with_short_times("50", () => {
    dial("ana", "5201")
    expect send("eva", "WAIT 5201\nLEAVE\nWAIT 5201") == "OK place=1\nOK\nOK place=1"
    expect heard_by(both_ends) == ""
    expect send("5201", "ANSWER") == "CONNECTED\nWAITING 1\nOK"
    expect receive("ana") == "CONNECTED\nWAITING 1"
    expect send("eva", "LEAVE") == "OK"
    for name in both_ends { expect receive(name, 1s) == "WAITING 0" }
    wait(2s)
    for name in everyone { expect receive(name) == "" }
  })
}

test "a caller may wait for the phone that she's talking to, and her turn comes in order" {
  with_two_waiting(() => {
    expect send("ana", "WAIT 5201").ends_with("OK place=3")
    expect send("eva", "LEAVE") == "OK"
    expect send("ana", "HANGUP\nDIAL 5201").lines().has("ERR busy")
    expect send("luis", "LEAVE") == "PLACE 5201 1\nTURN 5201 3\nOK"
    expect receive("ana").ends_with("PLACE 5201 1\nTURN 5201 3")
  })
}

test "joining and leaving in a loop can't flood a call, even one whose phone isn't reading" {
  with_short_times("50", () => {
    var phone = Handset("5201")
    expect send("ana", "DIAL 5201").starts_with("OK")
    phone.send("ANSWER\n")
    began = Clock.monotonic()
    for _ in 0..20 { _ = send("eva", "WAIT 5201\nLEAVE\n".repeat(50) + "PING") }
    expect send("eva", "WAIT 5201") == "OK place=1"
    wait(900ms)

    phone.read(99_999)
    expect phone.heard.ends_with("\nWAITING 1\n")
    expect phone.heard.utf8_lossy().count("WAITING") <= (Clock.monotonic() - began).ms() / 200
  })
}
