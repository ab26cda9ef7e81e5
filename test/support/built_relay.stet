// Starts the built relay, and connects clients to it.
//
// A script starts in an empty folder, with the program's path in PROGRAM and a free port in PORT.
import exec
import io
import net
import settings
import server/listener { Connection }

pub data Unexpected { what: Text }

fn port() -> net.Port { settings.port("PORT") else panic("PORT isn't set") }

fn token(name: Str) -> Text { "secret-token-of-{name}" }

// Each of the names gets a token. The books are those that an earlier run left, if any.
pub fn start_relay(config: Str, names: [Str]) -> exec.Child {
  io.save("association.json", config)
  program = Env.get("PROGRAM") else panic("PROGRAM isn't set")
  words = ["--listen", "127.0.0.1:{port()}", "--config", "association.json", "--data", "data"]
  tokens = names.map(name => "{name}:{token(name)}").join(",")
  setup = exec.Start {
    output: :pipe,
    error: :inherit,
    env: [exec.Variable { name: "TOKENS", value: tokens }],
  }

  :started(relay) =
    exec.start(exec.any_program(program, words), setup) else panic("the relay didn't start")
  if Exec.stream(relay, :output)?.next() is none { panic("the relay didn't start") }
  relay
}

pub fn stop_relay(take relay: exec.Child) {
  if exec.stop(relay, :term, 10s) is not :exited(0) { panic("the relay didn't stop cleanly") }
}

pub type Client { pub readonly socket: net.Conn, connection: Connection }

// The client gives up if it has to wait longer than `patience` for the relay.
pub fn sign_in(name: Str, patience: Duration = 60s) -> Client {
  socket = net.connect("127.0.0.1", port())
  connection = listener.wrap_outgoing(socket.id(), patience)
  var client = Client { socket, connection }
  client.ask("HELLO {token(name)}")
  client
}

pub fn Client.send(edit self, request: Str) { @connection.send("{request}\n") }

pub fn Client.read(edit self) -> Text { @connection.read_line(2_048).utf8_lossy() }

// Skips what comes until something begins with the prefix.
pub fn Client.read_until(edit self, prefix: Str) -> Text {
  loop {
    text = @read()
    if text.starts_with(prefix) { return text }
    if text.starts_with("ERR") or text.starts_with("ENDED") {
      fail Unexpected { what: "got {text}, and not {prefix}" }
    }
  }
}

pub fn Client.ask(edit self, request: Str) {
  @send(request)
  _ = @read_until("OK")
}
