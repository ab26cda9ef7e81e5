// One call on the built relay, while strace delays its calls on files. A scene can't show this,
// since its threads are simulated on one, and a call that blocks stops them all and the scene too.
//
// This starts in an empty folder, with the program's path in PROGRAM and a free port in PORT.
import exec
import io
import net
import settings
import system
import tasks
import server/listener { Connection }

const association_json = `
  {
    "time_zone": "UTC", "warning_seconds": 5, "slice_seconds": 2,
    "treasurers": ["rosa", "tomas"],
    "families": {"cruz": ["ana"]},
    "phones": ["5201"],
    "tariffs": [
      {"prefix": "5", "first_step": 1, "step": 1, "rates": [{"from": "00:00", "per_minute": 0.60}]}
    ]
  }
  `

const everyone = ["ana", "5201", "rosa", "tomas"]

pub data Unexpected { what: Text }

fn token(name: Str) -> Text { "secret-token-of-{name}" }

fn start_relay(port: net.Port) -> exec.Child {
  io.save("association.json", association_json)
  program = Env.get("PROGRAM") else panic("PROGRAM isn't set")
  words = ["--listen", "127.0.0.1:{port}", "--config", "association.json", "--data", "data"]
  tokens = everyone.map(name => "{name}:{token(name)}").join(",")
  setup = exec.Start {
    output: :pipe,
    error: :inherit,
    env: [exec.Variable { name: "TOKENS", value: tokens }],
  }

  :started(relay) =
    exec.start(exec.any_program(program, words), setup) else panic("the relay didn't start")
  if Exec.stream(relay, :output)?.next() is none { panic("the relay didn't start") }
  relay
}

// Returns none if strace is missing, or may not trace here.
fn start_delaying(relay: exec.Child, delay: Str) -> exec.Child? {
  words = ["-f", "-o", "/dev/null", "-p", "{Exec.pid(relay)}", "-e", "inject={delay}"]
  :started(tracer) =
    exec.start(exec.any_program("strace", words), exec.Start { error: :pipe }) else return none
  if (try Exec.stream(tracer, :error)?.next()).contains(" attached") { tracer } else { none }
}

type Client { socket: net.Conn, line: Connection, heard: List<(Text, Duration)> = [] }

fn Client.ask(edit self, request: Str) {
  @line.send("{request}\n")
  loop {
    text = @line.read_line(2_048).utf8_lossy()
    if text.starts_with("OK") { return }
    if text.starts_with("ERR") { fail Unexpected { what: "{request} got {text}" } }
  }
}

fn sign_in(port: net.Port, name: Str) -> Client {
  socket = net.connect("127.0.0.1", port)
  line = listener.wrap_outgoing(socket.id(), 120s)
  var client = Client { socket, line }
  client.ask("HELLO {token(name)}")
  client
}

// Notes each line and how long after `start` it came, until one begins with `last`.
fn Client.listen(edit self, start: MonotonicTime, last: Str) {
  loop {
    text = @line.read_line(2_048).utf8_lossy()
    @heard.push((text, Clock.monotonic() - start))
    if text.starts_with(last) { return }
  }
}

fn Client.time_of(self, notice: Str) -> Duration {
  @heard.first_where(((text, _)) => text == notice)?.1
    else fail Unexpected { what: "{notice} never came" }
}

fn Client.expect_within_a_second(self, notice: Str, due: Duration) {
  at = @time_of(notice)
  if not (due - 1ms <= at <= due + 1s) {
    fail Unexpected { what: "{notice} was due at {due}, and came at {at}" }
  }
}

// Speaks ten times a second, and each time says when. Returns how often that was.
fn speak(socket: net.Conn, start: MonotonicTime, seconds: Int) -> Int {
  var count = 0
  while Clock.monotonic() - start < 1s * seconds - 500ms {
    _ = Net.write(socket, "SAY {(Clock.monotonic() - start).ms()}\n")
    count += 1
    if tasks.sleep(100ms) is not :woke { break }
  }

  count
}

// Ana talks until a pot of under a dollar runs out, at a cent a second. Everything has to come on
// time but her receipt, which waits for the disk until at least `saved_after`.
pub fn talk_until_cutoff(seconds: Int, delay: Str, saved_after: Duration) {
  port = settings.port("PORT") else panic("PORT isn't set")
  relay = start_relay(port)
  var clients = everyone.map(name => sign_in(port, name))
  cost = "0.{seconds.zero_pad(2)}"
  for request in ["DEPOSIT {cost} a", "RENEW 50"] { clients[2].ask(request) }
  tracer = start_delaying(relay, delay) else {
    skip_file = Env.get("SKIP_FILE") else panic("this needs strace")
    return io.save(system.any_path(skip_file), "this needs strace")
  }

  clients[0].ask("DIAL 5201")
  answered = Clock.monotonic()
  clients[1].ask("ANSWER")
  mouth = clients[0].socket.id()
  last_notices = ["CHARGED", "ENDED", "LOW", "LOW"]
  (_, spoken) = tasks.all(
    () => tasks.each(edit clients, (i, client) => client.listen(answered, last_notices[i])),
    () => speak(mouth, answered, seconds),
  )

  lags = clients[1].heard.filter_map(((text, at)) => {
    at - Duration.from_ms(try text.strip_prefix("HEAR ")?.to_int())
  })

  if lags.max() is some(lag) and lag > 1s {
    fail Unexpected { what: "speech was held up for {lag}" }
  }

  if lags.size != spoken {
    fail Unexpected { what: "{spoken - lags.size} pieces of speech were lost" }
  }

  for end in clients[..2] {
    end.expect_within_a_second("WARNING 5 pot", 1s * (seconds - 6))
    end.expect_within_a_second("ENDED out_of_credit", 1s * seconds)
  }

  for treasurer in clients[2..] {
    treasurer.expect_within_a_second("LOW pot cruz ana", 1s * (seconds - 6))
  }

  receipt = "CHARGED 5201 talked={seconds}.000 billed={seconds} charge={cost} returned=0.00"
  if clients[0].time_of(receipt) < saved_after {
    fail Unexpected { what: "the receipt didn't wait for the disk" }
  }

  _ = exec.stop(tracer, :term, 10s)
  if exec.stop(relay, :term, 10s) is not :exited(0) { panic("the relay didn't stop cleanly") }
}
