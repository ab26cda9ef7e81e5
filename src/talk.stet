// Handles one connection: it signs the client in, and then answers each of its requests.
import net
import shared_state
import tasks
import server/auth_throttle
import server/config
import server/listener
import ./association { Association, Role }
import ./clients { Session }
import ./commands { Reply }
import ./entries { Parting }
import ./protocol
import ./refusal { Refusal }
import ./relay { Live }
import ./replies
import ./statement

pub const options: listener.Options = listener.Options {
  idle_timeout: 90s,  // This is how a phone that has lost its signal is noticed.
  request_read_timeout: 30s,
  shutdown_timeout: 4s,
  files_per_connection: 0,
  memory_per_connection: 96 << 10,  // As measured with a thousand calls at once.
}

// However the connection ends, even in a panic, this is dropped and its cleanup runs.
unique type SignedIn { session: Session } cleanup sign_out(session)

fn sign_out(session: Session) {
  ending: Parting = if listener.is_stopping() { :interrupted } else { :dropped }
  relay.change((live, tx) => live.sign_out(edit tx, session, ending))
}

pub fn handle_connection(
  edit connection: listener.Connection,
  association: Association,
  tokens: config.Tokens,
) {
  // A client acts under the name that its token belongs to, in the role that the config gives it.
  claim before commands.run(_, name, role, _, _) {
    identify returned name and association.role_of(name) == role
  }

  claim before statement.write(_, _, _, _) {
    any identify returned name { association.role_of(name) is some(:treasurer) }
  }

  connection.mark_idle()
  hello = connection.read_line(protocol.max_line_size)
  name = identify(connection.socket, hello, tokens) catch reason {
    return connection.send("ERR {reason.name}\n")
  }

  role = association.role_of(name) else panic("main checks that every token's name is listed")
  signed_in = SignedIn {
    session: relay.change((live, tx) => live.sign_in(edit tx, name, connection.socket)),
  }

  connection.send("OK {name} {replies.role(role)}\n")
  serve(edit connection, association, role, signed_in.session)
}

fn identify(socket: net.Conn, hello: [u8], tokens: config.Tokens) -> Text {
  claim if succeeds { auth_throttle.verify_token_text returned :valid(result) }

  match auth_throttle.verify_token_text(socket, protocol.parse_hello(hello), tokens) {
    :valid(name) => name
    :invalid => fail Refusal.denied
    :try_later => fail Refusal.try_later
  }
}

fn serve(
  edit connection: listener.Connection,
  association: Association,
  role: Role,
  session: Session,
) {
  while send_notices(edit connection, session) {
    if role is :treasurer { connection.flush() }  // Their next request may wait for the disk.
    connection.mark_idle()
    line = connection.read_line_or(
      protocol.max_line_size,
      clients.news_for(session.name),
      () => shared_state.read(Live, live => live.clients.has_news(session)),
    ) else continue

    // A connection that was replaced during that wait mustn't act for the one that replaced it.
    if not shared_state.read(Live, live => live.clients.is_current(session)) { continue }

    var stays_open = true
    reply = commands.run(association, session.name, role, protocol.parse(line), () => {
      stays_open = stays_open and send_notices(edit connection, session)
    }) catch Refusal(reason) {
      Reply.text("ERR {reason.name}")
    }

    // The notices that came before a request, or that it caused, go out ahead of its reply.
    if not (stays_open and send_notices(edit connection, session)) { return }
    match reply {
      :text(text) => connection.send("{text}\n")
      :waitlist(members) => connection.send("{replies.waitlist(members)}\n")
      :statement(period) => {
        saved = shared_state.read(Live, live => live.books)
        statement.write(saved, period, association.zone, page => {
          connection.send(page)
          _ = tasks.yield_now()  // Calls are still metered during a long statement.
        })
      }
    }
  }
}

// Returns false if the connection has to end.
fn send_notices(edit connection: listener.Connection, session: Session) -> Bool {
  if not shared_state.read(Live, live => live.clients.has_news(session)) { return true }
  outbox = shared_state.change(Live, (live, _) => live.clients.take_outbox(session))
  connection.send(outbox.text)
  connection.flush()  // Speech that was held back would count in neither the outbox nor the socket.
  not outbox.is_last
}

// The listener calls this whenever a connection ends, unless handle_connection returned normally.
pub fn send_goodbye(socket: net.Conn, reason: listener.EndReason) {
  word = match reason {
    :full => "full"
    :draining => "shutdown"
    :idle => "idle"
    :too_long => "too_long"
    :stopped(_) | :closed | :aborted => return
  }

  _ = Net.write(socket, "BYE {word}\n")
}
