// One call on the built relay, while strace delays its calls on files. A scene can't show this,
// since its threads are simulated on one, and a call that blocks stops them all and the scene too.
import exec
import io
import net
import system
import tasks
import ./built_relay { sign_in, start_relay, stop_relay, Client, Unexpected }

const association_json = `
  {
    "time_zone": "UTC", "warning_seconds": 5, "slice_seconds": 2,
    "treasurers": ["rosa", "tomas"],
    "families": {"cruz": ["ana"]},
    "phones": ["5201"],
    "tariffs": [
      {"prefix": "5", "first_step": 1, "step": 1, "rates": [{"from": "00:00", "per_minute": 0.60}]}
    ]
  }
  `

const patience = 120s  // A treasurer may hear nothing for over a minute.

// Returns none if strace is missing, or may not trace here.
fn start_delaying(relay: exec.Child, delay: Str) -> exec.Child? {
  words = ["-f", "-o", "/dev/null", "-p", "{Exec.pid(relay)}", "-e", "inject={delay}"]
  :started(tracer) =
    exec.start(exec.any_program("strace", words), exec.Start { error: :pipe }) else return none
  if (try Exec.stream(tracer, :error)?.next()).contains(" attached") { tracer } else { none }
}

// All that a client heard, and how long after the answer.
data Notes { heard: List<(Text, Duration)> = [] }

// A client that takes notes until something begins with `last`.
type Witness { name: Text, client: Client, last: Text, notes: Notes = Notes {} }

fn Witness.listen(edit self, answered: MonotonicTime) {
  loop {
    text = @client.read()
    @notes.heard.push((text, Clock.monotonic() - answered))
    if text.starts_with(@last) { return }
  }
}

fn Notes.time_of(self, notice: Str) -> Duration {
  @heard.first_where(((text, _)) => text == notice)?.1
    else fail Unexpected { what: "{notice} never came" }
}

fn Notes.expect_within_a_second(self, notice: Str, due: Duration) {
  at = @time_of(notice)
  if not (due - 1ms <= at <= due + 1s) {
    fail Unexpected { what: "{notice} was due at {due}, and came at {at}" }
  }
}

// Speaks ten times a second, and each time says when. Returns how often that was.
fn speak(socket: net.Conn, start: MonotonicTime, seconds: Int) -> Int {
  var count = 0
  while Clock.monotonic() - start < 1s * seconds - 500ms {
    _ = Net.write(socket, "SAY {(Clock.monotonic() - start).ms()}\n")
    count += 1
    if tasks.sleep(100ms) is not :woke { break }
  }

  count
}

// Ana talks until a pot of under a dollar runs out, at a cent a second. Everything has to come on
// time but her receipt, which waits for the disk until at least `saved_after`.
pub fn talk_until_cutoff(seconds: Int, delay: Str, saved_after: Duration) {
  relay = start_relay(association_json, ["ana", "5201", "rosa", "tomas"])
  var ana = sign_in("ana", patience), phone = sign_in("5201", patience)
  var rosa = sign_in("rosa", patience)
  tomas = sign_in("tomas", patience)
  cost = "0.{seconds.zero_pad(2)}"
  for request in ["DEPOSIT {cost} a", "RENEW 50"] { rosa.ask(request) }
  tracer = start_delaying(relay, delay) else {
    skip_file = Env.get("SKIP_FILE") else panic("this needs strace")
    return io.save(system.any_path(skip_file), "this needs strace")
  }

  ana.ask("DIAL 5201")
  answered = Clock.monotonic()
  phone.ask("ANSWER")
  mouth = ana.socket.id()
  var witnesses = [
    Witness { name: "ana", client: ana, last: "CHARGED" },
    Witness { name: "5201", client: phone, last: "ENDED" },
    Witness { name: "rosa", client: rosa, last: "LOW" },
    Witness { name: "tomas", client: tomas, last: "LOW" },
  ]
  (_, spoken) = tasks.all(
    () => tasks.each(edit witnesses, (_, witness) => witness.listen(answered)),
    () => speak(mouth, answered, seconds),
  )

  notes = Map.of(witnesses, witness => (witness.name, witness.notes))
  lags = notes["5201"].heard.filter_map(((text, at)) => {
    at - Duration.from_ms(try text.strip_prefix("HEAR ")?.to_int())
  })

  if lags.max() is some(lag) and lag > 1s {
    fail Unexpected { what: "speech was held up for {lag}" }
  }

  if lags.size != spoken {
    fail Unexpected { what: "{spoken - lags.size} pieces of speech were lost" }
  }

  for end in ["ana", "5201"] {
    notes[end].expect_within_a_second("WARNING 5 pot", 1s * (seconds - 6))
    notes[end].expect_within_a_second("ENDED out_of_credit", 1s * seconds)
  }

  for treasurer in ["rosa", "tomas"] {
    notes[treasurer].expect_within_a_second("LOW pot cruz ana", 1s * (seconds - 6))
  }

  receipt = "CHARGED 5201 talked={seconds}.000 billed={seconds} charge={cost} returned=0.00"
  if notes["ana"].time_of(receipt) < saved_after {
    fail Unexpected { what: "the receipt didn't wait for the disk" }
  }

  _ = exec.stop(tracer, :term, 10s)
  stop_relay(relay)
}
