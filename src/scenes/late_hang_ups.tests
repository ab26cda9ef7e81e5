// A phone's HANGUP that was meant for the call before.
import tasks
import server/scenarios { close, wait }
import ./helpers {
  receive, replies_to, send, sign_in, two_families, wait_until, with_empty_books, with_two_waiting,
  Caller,
}

with scenarios

// Ana has hung up, and Eva has dialed on her turn. The scenario begins `delay` after Ana's HANGUP.
fn with_eva_dialing_next(delay: Duration, scenario: fn()) {
  with_two_waiting(() => {
    hung_up = Clock.monotonic()
    expect send("ana", "HANGUP").starts_with("ENDED hung_up\nOK")
    expect send("eva", "DIAL 5201") == "TURN 5201 3\nOK rate=0.6000 steps=1/1"
    wait_until(hung_up + delay)
    scenario()
  })
}

test "a phone's late HANGUP doesn't end the next member's call" {
  with_eva_dialing_next(300ms, () => {
    expect send("5201", "HANGUP") == "ENDED hung_up\nRING eva\nERR no_call"
    expect receive("eva") == ""
    expect receive("luis") == "PLACE 5201 1"
    expect send("5201", "ANSWER") == "CONNECTED\nWAITING 1\nOK"
    expect receive("eva") == "CONNECTED\nWAITING 1"
  })
}

test "a second HANGUP ends the new call, as does one after two seconds or after an answer" {
  (delay, requests, replies) = each(
    (300ms, "HANGUP\nHANGUP", "ERR no_call, OK"),
    (2.5s, "HANGUP", "OK"),
    (300ms, "ANSWER\nHANGUP", "OK, OK"),
  )
  with_eva_dialing_next(delay, () => {
    expect replies_to("5201", requests) == replies
    expect receive("eva").lines().has("ENDED hung_up")
    expect receive("luis").ends_with("TURN 5201 3")
  })
}

type Tenths = Int where 1 <= it <= 12

type PhoneEvent =
  | phone_answers
  | phone_hangs_up
  | phone_reconnects
  | member_hangs_up
  | member_reconnects
  | time_runs_out  // The call ends with no_answer or out_of_credit.
  | pause(Tenths)

// After each event, someone may dial if the phone is free. So few are too quick for a call's time
// to run out by itself.
type PhoneEvents = List<(PhoneEvent, Caller?)> where it.size <= 10

// What someone who stands by 5201 with a stopwatch knows.
data Bystander {
  caller: Caller? = none,
  is_answered: Bool = false,
  ended_at: MonotonicTime? = none,  // When a call last ended, if the phone may still mean that one.
}

fn Bystander.dial(edit self, caller: Caller) {
  if @caller is not none { return }
  expect replies_to("rosa", "ALLOW {caller.family} 0.25") == "OK"
  expect replies_to(caller.name, "DIAL 5201").starts_with("OK")
  (@caller, @is_answered) = (caller, false)
}

fn Bystander.hang_up_phone(edit self) {
  // A scene's steps run a little late, so one that's right at the limit could go either way.
  if @ended_at is some(at) and (Clock.monotonic() - at - 2s).ms().abs() < 20 { wait(40ms) }
  is_late = @ended_at.take() is some(at) and Clock.monotonic() - at < 2s
  ends_call = @caller is not none and not is_late
  expect replies_to("5201", "HANGUP") == if ends_call { "OK" } else { "ERR no_call" }
  if ends_call { @caller = none }
}

fn Bystander.watch(edit self, event: PhoneEvent) {
  match event {
    :phone_answers => if replies_to("5201", "ANSWER") == "OK" {
      (@is_answered, @ended_at) = (true, none)
    }
    :phone_hangs_up => @hang_up_phone()
    :phone_reconnects => {
      close("5201")
      sign_in(["5201"])
      (@caller, @ended_at) = (none, none)
    }
    :member_hangs_up => if @caller.take() is some(caller) {
      @ended_at = Clock.monotonic()
      expect replies_to(caller.name, "HANGUP") == "OK"
    }
    :member_reconnects => if @caller.take() is some(caller) {
      @ended_at = Clock.monotonic()
      close(caller.name)
      sign_in([caller.name])
    }
    :time_runs_out => if @caller.take() is not none {
      ending = if @is_answered { "ENDED out_of_credit" } else { "ENDED no_answer" }
      while not receive("5201", 30s).ends_with(ending) {}
      @ended_at = Clock.monotonic() - 100ms
      _ = tasks.map(["5201", "ana", "eva"], name => send(name, "PING"))  // so as not to be dropped
    }
    :pause(tenths) => wait(100ms * tenths)
  }

  expect send("rosa", "STATUS").contains(" held=0.00\nFAMILY vega") == (@caller is none)
}

test "however its calls end, a phone's HANGUP ends just those that it can't be late for" (
  events: PhoneEvents,
) {
  set_time_limit(120s)
  with_empty_books(two_families, () => {
    expect send("rosa", "DEPOSIT 50 a") == "OK"
    var bystander = Bystander {}
    bystander.dial(:ana)
    for (event, next_caller) in events {
      bystander.watch(event)
      if next_caller is some(caller) { bystander.dial(caller) }
    }

    bystander.dial(:eva)
    for _ in 0..2 { bystander.watch(:phone_hangs_up) }
  })
}
