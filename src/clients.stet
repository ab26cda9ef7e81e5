// Who is signed in, and what each has yet to be sent. Only a connection's own task writes to its
// socket, so a slow phone delays nobody else.
import net
import shared_state { Table, Tx, Visitor }
import tasks
import ./notices { Notice }
import ./replies

const max_outbox_size = 256 << 10  // A client that falls further behind is disconnected.

// Speech is dropped long before that, counting what's still in the socket. So it can't bury a
// warning, disconnect the other end, or leave its task stuck in a write with a HANGUP unread.
const max_speech_backlog = 16 << 10

const news = tasks.Notify.new()

// One connection's use of a name. The id tells it from a later connection under the same name.
pub data Session { name: Text, id: Int }

pub data Outbox {
  text: Text = "",
  turn_endings: Text = "",  // The part of the text that may tell a member that their turn is over.
  is_last: Bool = false,    // The connection ends after this text.
}

data Client {
  session_id: Int,
  socket: net.ConnId,
  outbox: Outbox = Outbox {},
  released_at: MonotonicTime? = none,  // When a phone's call was last ended for it.
}

pub type Clients { by_name: Table<Text, Client> = Table(), session_count: Int = 0 }

pub fn Clients.new() -> Clients { Clients {} }

pub fn Clients.visit_tables(edit self, edit visitor: Visitor) { @by_name.visit(edit visitor) }

// This is woken when there's news for the name.
pub fn news_for(name: Str) -> tasks.Notify { news.derive_from_text(name) }

// This replaces any earlier session, since a phone that lost its signal can't close its own.
pub fn Clients.open(edit self, edit tx: Tx, name: Str, socket: net.ConnId) -> Session {
  // What the earlier one hadn't been sent is dropped, but no turn may end unannounced.
  turn_endings = @by_name.get(name)?.outbox.turn_endings else ""
  outbox = Outbox { text: turn_endings, turn_endings }
  @session_count += 1
  @by_name.put(name, Client { session_id: @session_count, socket, outbox })
  tx.wake_all(news_for(name))
  Session { name, id: @session_count }
}

pub fn Clients.close(edit self, name: Str) { @by_name.remove(name) }

pub fn Clients.is_signed_in(self, name: Str) -> Bool { @by_name.has(name) }

pub fn Clients.is_current(self, session: Session) -> Bool {
  @by_name.get(session.name)?.session_id == session.id
}

// Someone who isn't signed in isn't told.
pub fn Clients.tell(edit self, edit tx: Tx, name: Str, notice: Notice) {
  claim if old @by_name.get(name) is some(client) and not client.outbox.is_last {
    Outbox.add(notice: notice) called
  }

  edit client = @by_name.get_to_edit(name) else return
  if client.outbox.is_last { return }
  client.outbox.add(notice)
  tx.wake_all(news_for(name))
}

fn Outbox.add(edit self, notice: Notice) {
  claim @text == old @text + if @is_last { "BYE slow\n" } else { "{replies.notice(notice)}\n" }

  words = replies.notice(notice)
  @is_last = @text.size + words.size > max_outbox_size
  if @is_last { return @text.add("BYE slow\n") }
  @text.add("{words}\n")
  if notice.may_end_turn() { @turn_endings.add("{words}\n") }
}

pub fn Clients.note_release(edit self, phone: Str, now: MonotonicTime) {
  edit client = @by_name.get_to_edit(phone) else return
  client.released_at = now
}

// Returns the time that was noted, and forgets it.
pub fn Clients.take_release(edit self, name: Str) -> MonotonicTime? {
  edit client = try @by_name.get_to_edit(name)
  client.released_at.take()
}

pub fn Clients.socket_of(self, name: Str) -> net.ConnId { @by_name.at(name).socket }

// `in_transit` is the bytes that have left the outbox, but haven't reached the client.
pub fn Clients.has_room_for_speech(self, name: Str, in_transit: Int) -> Bool {
  @by_name.at(name).outbox.text.size + in_transit < max_speech_backlog
}

pub fn Clients.has_news(self, session: Session) -> Bool {
  not @is_current(session) or not @by_name.at(session.name).outbox.text.is_empty()
}

pub fn Clients.take_outbox(edit self, session: Session) -> Outbox {
  if not @is_current(session) { return Outbox { text: "BYE replaced\n", is_last: true } }
  replace(edit @by_name.at_to_edit(session.name).outbox, Outbox {})
}
