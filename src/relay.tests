import clock { FakeClock }
import fake_net
import json
import time
import ./association { Config }

with fake_net

const association_json = `
  {
    "time_zone": "UTC",
    "warning_seconds": 5, "slice_seconds": 2, "ring_seconds": 4, "turn_seconds": 3, "away_seconds": 4,
    "treasurers": ["rosa"],
    "families": {"cruz": ["ana", "luis"], "vega": ["eva", "noe"]},
    "phones": ["1", "2"],
    "tariffs": [
      {"prefix": "1", "first_step": 1, "step": 1, "rates": [{"from": "00:00", "per_minute": 0.60}]},
      {"prefix": "2", "first_step": 1, "step": 1, "rates": [{"from": "00:00", "per_minute": 1.20}]}
    ]
  }
  `

fn new_relay() -> Relay {
  config = json.decode<Config>(association_json)
  shared_state.current(new(Frozen.of(Books()), Association(config)))
}

// A scene can't show this, since its clock stands still while the relay works.
test "each renewal's rows have one time, though the clock runs on past midnight"
    with Clock = FakeClock { step: 1 } {
  midnight = time.parse("2027-01-11T00:00:00Z") else panic("that's a time")
  families = List.filled_by(400, i => Name("family-{i}"))
  var relay = new_relay(), tx = Tx.for_test()
  Clock.ms = midnight.ms() - 10
  while Clock.now() < midnight + 10ms { relay.allow(edit tx, "rosa", families, 500) }

  times = relay.begin_save().entries.map(entry => entry.at)
  expect times[0] < midnight <= times[times.size - 1]
  for renewal in times.chunks(400) { expect renewal.count(at => at == renewal[0]) == 400 }
}

// ## The waiting lines against a doorkeeper
//
// She has a notepad, and follows README.md to the letter. To learn whether a member is ready, she
// tries their DIAL on a copy of the relay that has no waiting lines.

table Member | family: Name {
  ana        | "cruz"
  luis       | "cruz"
  eva        | "vega"
  noe        | "vega"
}

table Phone | number: Number {
  shop      | "1"
  church    | "2"
}

type Party = member(Member) | phone(Phone)

fn Party.text(self) -> Text {
  match self {
    :member(member) => member.name
    :phone(phone) => phone.number
  }
}

type Small = Int where 0 <= it <= 40

// A second passes after each of these.
type Step =
  | wait(Member, Phone)
  | leave(Member)
  | dial(Member, Phone)
  | call(Member, Phone)  // This one is answered at once.
  | hang_up(Member)
  | sign_in(Party)
  | sign_out(Party)
  | deposit(Small)
  | allow(Member, Small)
  | renew(Small)
  | begin_save  // If it doesn't finish in five seconds, the books are down.
  | finish_save
  | pass

data Note { member: Member, words: Set<Text> = Set(), away_since: Int? = none }
data Page { notes: List<Note> = [], turn: (Member, Int)? = none }

type Doorkeeper {
  relay: Relay,
  tx: Tx,
  socket: net.ConnId,
  sessions: Map<Text, Session> = Map(),
  now: Int = 0,
  pages: List<Page> = [Page {}, Page {}],  // One for each phone.
  due: List<(Text, Text)> = [],            // Each TURN, SKIPPED and MISSED, and whom it's for.
  figures: Map<Text, Text> = Map(),        // Each party's last PLACE or WAITING.
}

fn Doorkeeper.new(pot: Small, cap: Small) -> Doorkeeper {
  var keeper = Doorkeeper {
    relay: new_relay(),
    tx: Tx.for_test(),
    socket: net.listen("127.0.0.1", 7_000).id(),
  }

  for member in Member.all { keeper.act(:sign_in(:member(member))) }
  for phone in Phone.all { keeper.act(:sign_in(:phone(phone))) }
  for step in [Step.deposit(pot), :allow(:ana, cap), :allow(:eva, cap)] { keeper.act(step) }
  keeper
}

fn Relay.outcome_of_dialing(edit self, member: Member, phone: Phone) -> Text {
  var tx = Tx.for_test(), draft = copy self
  _ = draft.dial(edit tx, phone.number, member.name, member.family) catch reason {
    return reason.name
  }

  self = draft
  "ok"
}

fn Doorkeeper.word_for(self, member: Member, phone: Phone) -> Text {
  if not @sessions.has(member.name) { return "away" }
  var trial = Relay { ..@relay, waitlists: Frozen.of(Waitlists(@relay.association.patience)) }
  trial.outcome_of_dialing(member, phone)
}

fn Doorkeeper.find(self, member: Member) -> (Phone, Int)? {
  for phone in Phone.all {
    at = @pages[Int(phone)].notes.find_where(note => note.member == member) else continue
    return (phone, at)
  }

  none
}

fn Doorkeeper.cross_out(edit self, member: Member) {
  for edit page in @pages {
    page.notes.retain(note => note.member != member)
    if page.turn?.0 == member { page.turn = none }
  }
}

fn Doorkeeper.review(edit self, phone: Phone) {
  if @pages[Int(phone)].turn is some((member, began)) and @now - began >= 3_000 {
    @due.push((member.name, "MISSED {phone.number}"))
    @cross_out(member)
  }

  var page = @pages[Int(phone)]
  page.notes.retain(note => @now - (note.away_since else @now) < 4_000)
  for edit note in page.notes {
    if page.turn?.0 != note.member { continue }
    word = @word_for(note.member, phone)
    if word == "ok" { break }
    page.turn = none
    if word != "away" {
      note.words.add(word)
      @due.push((note.member.name, "SKIPPED {phone.number} {word}"))
    }
  }

  for edit note in page.notes {
    if page.turn is not none or @relay.exchange.call_of(phone.number) is not none { break }
    word = @word_for(note.member, phone)
    if word == "ok" {
      page.turn = (note.member, @now)
      note.words = Set()
      @due.push((note.member.name, "TURN {phone.number} 3"))
    } else if word != "away" and note.words.add(word) {
      @due.push((note.member.name, "SKIPPED {phone.number} {word}"))
    }
  }

  @pages[Int(phone)] = page
}

// Reads what everyone has been sent, and compares it and the lines with the notepad.
fn Doorkeeper.compare(edit self) {
  for phone in Phone.all {
    @review(phone)
    expect @relay.waitlists.members(phone.number)
      == @pages[Int(phone)].notes.map(note => Name(note.member.name))
  }

  for name, session in @sessions {
    var heard = List<Text>()
    for line in @relay.clients.take_outbox(session).text.lines() {
      match line.cut(' ').0 {
        "TURN" | "SKIPPED" | "MISSED" => heard.push(line)
        "CONNECTED" => @figures["WAITING {name}"] = "WAITING 0"
        "PLACE" | "WAITING" => {
          key = "{line.cut(' ').0} {name}"
          expect @figures.get(key) != line
          @figures[key] = line
        }
        else => {}
      }
    }

    expect (name, heard) == (name, @due.filter(it => it.0 == name).map(it => it.1))
  }

  @due = []
}

fn Doorkeeper.compare_figures(self) {
  for phone in Phone.all {
    notes = @pages[Int(phone)].notes
    for at, note in notes {
      if note.away_since is not none { continue }
      expect @figures["PLACE {note.member.name}"] == "PLACE {phone.number} {at + 1}"
    }

    if @relay.exchange.call_of(phone.number) is some(call) and call.is_answered {
      for end in [Text(call.ticket.member), phone.number] {
        expect @figures["WAITING {end}"] == "WAITING {notes.size}"
      }
    }
  }
}

fn Doorkeeper.wait(edit self, member: Member, phone: Phone) {
  if @find(member) is none {
    @pages[Int(phone)].notes.push(Note { member })
    @figures["PLACE {member.name}"] = "PLACE {phone.number} {@pages[Int(phone)].notes.size}"
  }

  (chosen, at) = @find(member) else panic("they're in a line by now")
  place = @relay.join(edit @tx, phone.number, member.name, member.family) catch reason {
    expect reason is :waiting and chosen != phone
    return
  }

  expect (chosen, at + 1) == (phone, place)
}

fn Doorkeeper.dial(edit self, member: Member, phone: Phone) -> Bool {
  word = @word_for(member, phone)
  is_kept = @pages[Int(phone)].turn is some((holder, _)) and holder != member
  outcome = @relay.outcome_of_dialing(member, phone)
  expect outcome == if is_kept and word is not ("down" | "in_call") { "busy" } else { word }
  if outcome == "ok" and @find(member)?.0 == phone { @cross_out(member) }
  outcome == "ok"
}

fn Doorkeeper.sign_in(edit self, party: Party) {
  @sessions[party.text()] = @relay.sign_in(edit @tx, party.text(), @socket)
  :member(member) = party else return
  _ = @figures.swap_remove("PLACE {member.name}")
  (phone, at) = @find(member) else return
  edit page = @pages[Int(phone)]
  page.notes[at].away_since = none
  if page.turn is some((holder, began)) and holder == member {
    @due.push((member.name, "TURN {phone.number} {(began + 3_000 - @now) / 1_000}"))
  }
}

fn Doorkeeper.sign_out(edit self, party: Party) {
  session = @sessions.swap_remove(party.text()) else return
  @relay.sign_out(edit @tx, session, :dropped)
  if party is :member(member) and @find(member) is some((phone, at)) {
    @pages[Int(phone)].notes[at].away_since = @now
  }
}

fn Doorkeeper.act(edit self, step: Step) {
  if step is :wait(member, _) | :leave(member) | :dial(member, _) | :call(member, _) {
    if not @sessions.has(member.name) { return }
  }

  match step {
    :wait(member, phone) => @wait(member, phone)
    :leave(member) => {
      if @find(member) is none {
        expect @relay.leave(member.name) fails :not_waiting
      } else {
        @relay.leave(member.name)
      }

      @cross_out(member)
    }
    :dial(member, phone) => _ = @dial(member, phone)
    :call(member, phone) => if @dial(member, phone) {
      @act(:pass)
      @relay.answer(edit @tx, phone.number)
    }
    :hang_up(member) => _ = @relay.hang_up(edit @tx, member.name, :hung_up)
    :sign_in(party) => @sign_in(party)
    :sign_out(party) => @sign_out(party)
    :deposit(amount) => {
      reference = Reference("slip-{@relay.journal.last_number}")
      @relay.pay(edit @tx, "rosa", Payment { direction: :deposit, reference, amount }) catch _ {}
    }
    :allow(member, amount) => @relay.allow(edit @tx, "rosa", [member.family], amount) catch _ {}
    :renew(amount) => @relay.allow(edit @tx, "rosa", @relay.association.families, amount) catch _ {}
    :begin_save => _ = @relay.begin_save()
    :finish_save => @relay.finish_save(edit @tx, @relay.journal.last_number, @relay.books)
    :pass => {}
  }

  @relay.advance_waitlists(edit @tx)  // as `change` does
  @compare()
}

fn Doorkeeper.pass_half_a_second(edit self) {
  _ = tasks.sleep(500ms)
  @now += 500
  @relay.tick(edit @tx, @relay.metered_until + 500ms)
  @compare()
}

fn Doorkeeper.follow(edit self, steps: [Step]) {
  for step in steps + List.filled(8, Step.pass) {
    @act(step)
    @pass_half_a_second()
    @compare_figures()
    @pass_half_a_second()
  }
}

test "the lines agree with a doorkeeper's notepad" (pot: Small, cap: Small, steps: List<Step>) {
  var keeper = Doorkeeper(pot, cap)
  opening: List<Step> = [:call(:ana, :shop), :wait(:eva, :shop), :wait(:luis, :shop)]
  keeper.follow(opening + steps)
}

// Generated steps seldom get this far by themselves.
test "they agree when a turn is held behind a member who has become ready" (steps: List<Step>) {
  var keeper = Doorkeeper(40, 20)
  opening: List<Step> = [:allow(:eva, 0), :wait(:eva, :shop), :wait(:luis, :shop), :allow(:eva, 20)]
  keeper.follow(opening + steps)
}
