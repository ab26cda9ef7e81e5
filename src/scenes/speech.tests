// What the ends of a call say to each other.
import server/scenarios { wait }
import /src/main { with_server }
import ./handsets { Handset }
import ./helpers { connect, dial, everyone, open_with, receive, send }
import ./statement_rows { calls_listed }

with scenarios

test "only the other end hears, and only while the call is connected" {
  with_server(() => {
    open_with("5", "3")
    connect("eva", "5202")
    dial("ana", "5201")
    for name in ["ana", "5201"] { expect send(name, "SAY for free") == "ERR no_call" }

    expect send("5201", "ANSWER\nSAY ¿Bueno?") == "CONNECTED\nOK\nOK"
    expect send("ana", "SAY Hola,  mamá") == "CONNECTED\nHEAR ¿Bueno?\nOK"
    expect send("ana", "SAY \rENDED hung_up") == "ERR bad"
    expect receive("5201") == "HEAR Hola,  mamá"
    for name in everyone { expect receive(name) == "" }

    expect send("5201", "HANGUP\nSAY one more thing") == "ENDED hung_up\nOK\nERR no_call"
  })
}

test "speech is passed on only if its HEAR fits in a line" {
  with_server(() => {
    open_with("5", "3")
    connect("ana", "5201")
    expect send("ana", "SAY {"x".repeat(2_043)}") == "OK"
    expect receive("5201").size == 2_048

    reply = send("ana", "SAY {"x".repeat(2_044)}")
    expect receive("5201").size <= 2_048
    expect reply == "ERR bad"
  })
}

test "a phone that's flooded loses speech, but keeps its connection and gets its warning" {
  with_server(() => {
    open_with("0.20", "3")
    connect("ana", "5201")
    frame = "SAY {"x".repeat(2_000)}"
    answers = List.filled_by(60, _ => send("ana", frame))
    expect answers[0] == "OK" and answers[59] == "ERR congested"

    expect receive("ana", 30s) == "WARNING 10 pot"
    expect receive("5201").ends_with("x\nWARNING 10 pot")
  })
}

// ## A slow link

type End = member | phone

// One end says `speech` ten times a second, and the other reads `pace` bytes as often.
type SlowCall { talker: Handset, hearer: Handset, speech: Text, pace: Int }

// The pot pays for 15 seconds.
pub fn SlowCall.new(slow_end: End, speech: Str, pace: Int) -> SlowCall {
  open_with("0.15", "3")
  (member, phone) = (Handset("ana"), Handset("5201"))
  member.send("DIAL 5201\n")
  wait(100ms)
  phone.send("ANSWER\n")
  wait(100ms)
  match slow_end {
    :member => SlowCall { talker: phone, hearer: member, speech, pace }
    :phone => SlowCall { talker: member, hearer: phone, speech, pace }
  }
}

fn SlowCall.pass_a_tenth(edit self) {
  @talker.send(@speech)
  wait(100ms)
  @talker.read(9_999)
  @hearer.read(@pace)
}

fn frames(count: Int, size: Int) -> Text { "SAY {"x".repeat(size)}\n".repeat(count) }

test "a caller on a slow link hears the warning before the cutoff" {
  with_server(() => {
    var call = SlowCall(:member, frames(2, 2_000), pace: 600)
    while not call.talker.has_heard("ENDED out_of_credit") { call.pass_a_tenth() }
    expect call.hearer.has_heard("WARNING 10 pot")
  })
}

test "a caller who has stopped listening can hang up, and pays no further" {
  with_server(() => {
    var call = SlowCall(:member, frames(2, 2_000), pace: 0)
    for _ in 0..34 { call.pass_a_tenth() }
    call.hearer.send("HANGUP\n")
    wait(20s)
    _ = receive("rosa")
    expect calls_listed() == ["by=ana billed=4 charge=0.04 ended=hung_up"]
  })
}

// At 6 KB a second, a link can clear the network and the relay's backlog within the warning time.
test "whatever is said to a slow end, it's warned in time, and its hang-up stops the meter" {
  set_time_limit(120s)
  with_server(() => {
    speech = each(frames(1, 1), frames(1, 1_100), frames(20, 150), frames(6, 2_000))
    pace = each(0, 600, 2_000)
    hangs_up_in = each(none, some(2), some(13))
    var call = SlowCall(each(End.all), speech, pace)
    if hangs_up_in is some(second) {
      for _ in 0..second * 10 - 8 { call.pass_a_tenth() }
      call.hearer.send("HANGUP\n")
    }

    while not call.talker.has_heard("ENDED") { call.pass_a_tenth() }
    if hangs_up_in is none and pace >= 600 { expect call.hearer.has_heard("WARNING 10 pot") }
    if speech.size < pace { expect not call.talker.has_heard("ERR congested") }
    _ = receive("rosa")
    expect calls_listed()[0].contains(" billed={hangs_up_in else 15} ")
  })
}
