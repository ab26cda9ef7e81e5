// Who is signed in, and what each has yet to be sent. Only a connection's own task writes to its
// socket, so a slow phone delays nobody else.
import shared_state { Table, Tx, Visitor }
import tasks

const line_changed = tasks.Notify.new()

// One connection's use of a name. The id tells it from a later connection under the same name.
pub data Session { name: Text, id: Int }

data Line { session_id: Int }

pub type Lines { by_name: Table<Text, Line> = Table(), session_count: Int = 0 }

pub fn Lines.new() -> Lines { Lines {} }

pub fn Lines.visit_tables(edit self, edit visitor: Visitor) { @by_name.visit(edit visitor) }

// This is woken when there's news for the name.
pub fn news_for(name: Str) -> tasks.Notify { line_changed.derive_from_text(name) }

// This replaces any earlier session, since a phone that lost its signal can't close its own.
pub fn Lines.open(edit self, edit tx: Tx, name: Str) -> Session {
  @session_count += 1
  @by_name.put(name, Line { session_id: @session_count })
  tx.wake_all(news_for(name))
  Session { name, id: @session_count }
}

pub fn Lines.close(edit self, session: Session) {
  if @is_current(session) { @by_name.remove(session.name) }
}

pub fn Lines.is_current(self, session: Session) -> Bool {
  @by_name.get(session.name)?.session_id == session.id
}
