// Handles one connection: it signs the client in, and then answers each of its requests.
import net
import shared_state
import server/auth_throttle
import server/config
import server/listener
import ./association { Association, Role }
import ./commands
import ./lines { Session }
import ./protocol
import ./refusal { Refusal }
import ./relay { Live }
import ./replies

pub const options: listener.Options = listener.Options {
  idle_timeout: 90s,  // This is how a phone that has lost its signal is noticed.
  request_read_timeout: 30s,
  shutdown_timeout: 4s,
  files_per_connection: 0,
}

// However the connection ends, even in a panic, this is dropped and its cleanup runs.
unique type SignedIn { session: Session } cleanup sign_out(session)

fn sign_out(session: Session) {
  shared_state.change(Live, (live, _) => live.sign_out(session))
}

pub fn handle_connection(
  edit connection: listener.Connection,
  association: Association,
  tokens: config.Tokens,
) {
  connection.mark_idle()
  hello = connection.read_line(protocol.max_line_size)
  name = identify(connection.socket, hello, tokens) catch reason {
    return connection.send("ERR {reason.name}\n")
  }

  role = association.role_of(name) else panic("main checks that every token's name is listed")
  client = SignedIn {
    session: shared_state.change(Live, (live, tx) => live.sign_in(edit tx, name)),
  }

  connection.send("OK {name} {replies.role(role)}\n")
  serve(edit connection, association, role, client.session)
}

fn identify(socket: net.Conn, hello: [u8], tokens: config.Tokens) -> Text {
  match auth_throttle.verify_token_text(socket, protocol.parse_hello(hello), tokens) {
    :valid(name) => name
    :invalid => fail Refusal.denied
    :try_later => fail Refusal.try_later
  }
}

fn serve(
  edit connection: listener.Connection,
  association: Association,
  role: Role,
  session: Session,
) {
  loop {
    connection.mark_idle()
    line = connection.read_line_or(
      protocol.max_line_size,
      lines.news_for(session.name),
      () => not is_current(session),
    )
    if not is_current(session) { return connection.send("BYE replaced\n") }

    request = line else continue
    reply = commands.run(association, role, protocol.parse(request)) catch reason {
      "ERR {reason.name}"
    }

    connection.send("{reply}\n")
  }
}

fn is_current(session: Session) -> Bool {
  shared_state.read(Live, live => live.lines.is_current(session))
}

// The listener calls this whenever a connection ends, unless handle_connection returned normally.
pub fn send_goodbye(socket: net.Conn, reason: listener.EndReason) {
  word = match reason {
    :full => "full"
    :draining => "shutdown"
    :idle => "idle"
    :too_long => "too_long"
    :stopped(_) | :closed | :aborted => return
  }

  _ = Net.write(socket, "BYE {word}\n")
}
