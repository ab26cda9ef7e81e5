// The state that all connections share. A change runs on a draft, so if it fails or panics, the
// state stays as it was and the other connections carry on.
import shared_state { SharedState, Tx, Visitor }
import ./lines { Lines, Session }

pub shared port Live = SharedState<Relay>

pub type Relay { pub readonly lines: Lines = Lines() }

fn Relay.visit_tables(edit self, edit visitor: Visitor) { @lines.visit_tables(edit visitor) }

pub fn new() -> SharedState<Relay> { shared_state.new(Relay {}, Relay.visit_tables) }

pub fn Relay.sign_in(edit self, edit tx: Tx, name: Str) -> Session { @lines.open(edit tx, name) }

pub fn Relay.sign_out(edit self, session: Session) { @lines.close(session) }
