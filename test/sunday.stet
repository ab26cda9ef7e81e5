// A busy Sunday on the built relay: hundreds of families are renewed at once, and their members
// wait for one phone and get it in order. Then as many calls at once drain one pot, the relay is
// killed, and the statement still agrees with the renewal and every caller's receipt.
import exec
import json
import tasks
import ./support/built_relay { sign_in, stop_relay, Client }

const call_count = 400
const pot_cents = 8 * call_count  // Each call costs a cent a second.
const warning_time = 3s

fn member(i: Int) -> Text { "member-{i}" }

fn phone(i: Int) -> Text { "{5_000 + i}" }

fn start_relay() -> exec.Child {
  families =
    Map.of_pairs(List.filled_by(call_count, i => ("family-{i}", List.filled(1, member(i)))))
  config = """
    \{
      "time_zone": "UTC", "warning_seconds": {warning_time.seconds()}, "slice_seconds": 1,
      "treasurers": ["rosa"],
      "families": {json.encode(families)},
      "phones": {json.encode(List.filled_by(call_count, i => phone(i)))},
      "tariffs": [
        \{"prefix": "5", "first_step": 1, "step": 1, "rates": [\{"from": "00:00", "per_minute": 0.60}]}
      ]
    }
    """
  var names: List<Text> = ["rosa"]
  for i in 0..call_count { names.append([member(i), phone(i)]) }
  built_relay.start_relay(config, names)
}

fn cents_in(text: Str, key: Str) -> Int {
  value = text.words().filter_map(word => word.strip_prefix("{key}=")).first()
    else panic("no {key} in {text}")
  value.replace(".", "").to_int() else panic("{value} isn't an amount")
}

type Call { caller: Client, village: Client, charge: Int = 0 }

fn dial(i: Int) -> Call {
  var call = Call { caller: sign_in(member(i)), village: sign_in(phone(i)) }
  call.caller.ask("DIAL {phone(i)}")
  call
}

// Talks until the money runs out, and keeps the charge on the receipt.
fn Call.talk(edit self, i: Int) {
  speech = "{i}".pad_end(2_043, '.')  // This is the longest that's allowed.
  @village.ask("ANSWER")
  @caller.send("SAY {speech}")
  if @village.read_until("HEAR") != "HEAR {speech}" { panic("the calls are crossed") }

  _ = @caller.read_until("WARNING")
  if @caller.read_until("ENDED") != "ENDED out_of_credit" { panic("the call ended early") }
  @charge = cents_in(@caller.read_until("CHARGED"), "charge")
}

// Waits for a turn, rings the phone, and hangs up.
fn take_turn(edit client: Client) {
  _ = client.read_until("TURN")
  client.ask("DIAL {phone(0)}")
  client.send("HANGUP")
  _ = client.read_until("ENDED")
}

// Everyone joins while the phone is offline, so that the line is at its longest when it moves.
fn wait_for_one_phone(edit treasurer: Client) {
  var members = List.filled_by(call_count, i => sign_in(member(i)))
  for edit client in members { client.ask("WAIT {phone(0)}") }
  treasurer.ask("LINE {phone(0)}")
  for i in 0..call_count { _ = treasurer.read_until("{i + 1} {member(i)}") }

  var village = sign_in(phone(0))
  tasks.each(edit members, (_, client) => take_turn(edit client))
  for i in 0..call_count {
    if village.read_until("RING") != "RING {member(i)}" { panic("someone jumped the line") }
    _ = village.read_until("ENDED")
  }
}

fn main() {
  first_run = start_relay()
  var treasurer = sign_in("rosa")
  treasurer.ask("DEPOSIT {pot_cents / 100} raffle")
  for i in 0..call_count { treasurer.ask("ALLOW family-{i} 0.01") }  // too little for a call
  treasurer.ask("RENEW 100")
  wait_for_one_phone(edit treasurer)

  var calls = List.filled_by(call_count, i => dial(i))
  tasks.each(edit calls, (i, call) => call.talk(i))
  charges = calls.map(call => call.charge)
  if charges.sum() != pot_cents { panic("the calls cost {charges.sum()} cents") }

  _ = exec.stop(first_run, :kill, 10s)
  second_run = start_relay()
  treasurer = sign_in("rosa")
  treasurer.ask("STATEMENT 2000-01-01 2999-12-31")
  for amount in ["0.01", "100.00"] {
    for i in 0..call_count {
      row = treasurer.read_until("ALLOWANCE")
      if not row.contains(" family=family-{i} amount={amount} ") { panic("{row} is out of place") }
    }
  }

  listed = List.filled_by(call_count, _ => cents_in(treasurer.read_until("CALL"), "charge"))
  if listed.sorted() != charges.sorted() { panic("the statement differs from the receipts") }
  if treasurer.read_until("CLOSING") != "CLOSING pot=0.00" { panic("the pot isn't empty") }

  stop_relay(second_run)
}
