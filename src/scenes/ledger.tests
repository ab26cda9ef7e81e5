// The relay against a paper ledger.
import server/scenarios { wait }
import /src/main { with_setup, Setup }
import ./helpers {
  dial, everyone, money, receive, reconnect_treasurer, restart, send, set_clock, sign_in,
  treasurers, Caller, Stop,
}
import ./statement_rows { statement_with }

with scenarios

type Cents = Int where 1 <= it <= 40
type CallSeconds = Int where 1 <= it <= 9  // Even the shortest warning lasts longer.
type Slip = raffle | dance | fee  // With so few references, they're often used again.
type Hour = Int where 22 <= it <= 26  // From the start of 2027-01-09, and all at the night rate.
type Treasurer = rosa | tomas

type Action =
  | deposit(Treasurer, Slip, Cents)
  | withdraw(Treasurer, Slip, Cents)
  | repeat(Treasurer, Slip)  // The very payment that has this reference, whoever made it.
  | allow(Caller, Cents)
  | renew(Cents)
  | call(Caller, CallSeconds)
  | restart(Stop)
  | cut_off(Caller, Stop)  // The relay stops during a call.
  | set_clock(Hour)

type Actions = List<Action> where it.size <= 12

data Ledger {
  pot: Int,
  allowances: Map<Text, Int>,
  slips: Map<Slip, (Treasurer, Int)> = Map(),  // Who made each payment, and what it did to the pot.
  lines: List<Text>,  // Each entry's kind, its hour, who made it, and the pot after it.
  clock: Hour = 24,
  latest_entry: Hour = 22,
}

fn hour_text(hour: Hour) -> Text {
  "2027-01-{(9 + hour / 24).zero_pad(2)}T{(hour % 24).zero_pad(2)}"
}

fn Ledger.enter(edit self, kind: Str, by: Str, change: Int) {
  @pot += change
  @latest_entry = max(@latest_entry, @clock)
  @lines.push("{kind} {hour_text(@latest_entry)} by={by} pot={money(@pot)}")
}

fn Ledger.pay(edit self, treasurer: Treasurer, slip: Slip, change: Int) {
  if treasurer is :tomas { reconnect_treasurer("tomas") }  // He may have been dropped.
  reply = send(
    treasurer.name,
    "{if change > 0 { "DEPOSIT" } else { "WITHDRAW" }} {money(change.abs())} {slip.name}",
  )
  if @slips.get(slip) is some(earlier) {
    expect reply == if earlier == (treasurer, change) { "OK" } else { "ERR reference_used" }
  } else if @pot + change < 0 {
    expect reply == "ERR pot_low"
  } else {
    expect reply == "OK"
    @slips[slip] = (treasurer, change)
    @enter(if change > 0 { "DEPOSIT" } else { "WITHDRAWAL" }, treasurer.name, change)
  }
}

// The call costs a cent a second, and needs ten cents to begin.
fn Ledger.call(edit self, caller: Caller, seconds: Int) {
  if min(@pot, @allowances[caller.family]) < 10 {
    expect send(caller.name, "DIAL 5201")
      == if @pot < 10 { "ERR pot_low" } else { "ERR allowance_low" }
    return
  }

  dial(caller.name, "5201")
  _ = send("5201", "ANSWER")
  wait(1s * seconds - 600ms)
  _ = send("5201", "HANGUP")
  expect receive(caller.name).contains(" billed={seconds} charge={money(seconds)} ")
  _ = receive("rosa")  // She's told if the call was warned.
  @allowances[caller.family] -= seconds
  @enter("CALL", caller.name, -seconds)
}

// The call's first step costs ten cents, and outlasts it.
fn Ledger.cut_off(edit self, caller: Caller, stop: Stop) {
  if min(@pot, @allowances[caller.family]) < 10 { return }
  dial(caller.name, "5301")
  _ = send("5301", "ANSWER")
  wait(3s)
  restart(stop)
  @allowances[caller.family] -= 10
  @enter("CALL", caller.name, -10)
}

fn Ledger.act(edit self, action: Action) {
  match action {
    :deposit(by, slip, amount) => @pay(by, slip, amount)
    :withdraw(by, slip, amount) => @pay(by, slip, -amount)
    :repeat(by, slip) => if @slips.get(slip) is some((_, change)) { @pay(by, slip, change) }
    :allow(caller, amount) => {
      expect send("rosa", "ALLOW {caller.family} {money(amount)}") == "OK"
      @allowances[caller.family] = amount
      @enter("ALLOWANCE", "rosa", 0)
    }
    :renew(amount) => {
      expect send("rosa", "RENEW {money(amount)}") == "OK"
      for caller in Caller.all {
        @allowances[caller.family] = amount
        @enter("ALLOWANCE", "rosa", 0)
      }
    }
    :call(caller, seconds) => @call(caller, seconds)
    :restart(stop) => restart(stop)
    :cut_off(caller, stop) => @cut_off(caller, stop)
    :set_clock(hour) => {
      set_clock("{hour_text(hour)}:00:00-06:00")
      @clock = hour
    }
  }

  expect send("rosa", "STATUS").lines()[1..] == [
    "POT balance={money(@pot)} held=0.00",
    "FAMILY cruz balance={money(@allowances["cruz"])} held=0.00",
    "FAMILY vega balance={money(@allowances["vega"])} held=0.00",
  ]
}

test "the balances and the statement agree with a paper ledger, across restarts and clock steps" (
  actions: Actions,
) {
  set_time_limit(120s)
  with_setup(Setup { treasurers }, () => {
    sign_in(everyone + ["tomas"])
    var ledger = Ledger {
      pot: 0,
      allowances: Map.of_pairs([("cruz", 0), ("vega", 0)]),
      lines: ["OPENING pot=0.00"],
    }

    opening: List<Action> = [:set_clock(24), :deposit(:rosa, :raffle, 30), :allow(:ana, 25)]
    for action in opening + actions + [Action.restart(:power_loss)] { ledger.act(action) }
    for slip in Slip.all {
      for treasurer in Treasurer.all { ledger.act(:repeat(treasurer, slip)) }
    }

    listed = statement_with(["kind", "time", "by", "pot"])
      .filter(line => line != "TOTAL")
      .map(line => line.words().map(word => word.cut(':').0).join(" "))
    expect listed == ledger.lines + ["CLOSING pot={money(ledger.pot)}"]
  })
}
