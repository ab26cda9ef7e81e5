// The treasurers' deposits, withdrawals and allowances.
import tasks
import server/scenarios
import /src/main { with_server }
import ./helpers {
  pot, reconnect_treasurer, restart, send, sign_in, two_families, with_empty_books, Stop,
}
import ./statement_rows { statement_with }

with scenarios

test "the treasurer fills the pot and sets allowances, and a member sees only their own" {
  with_server(() => {
    sign_in(["rosa", "eva"])
    for request in ["DEPOSIT 50 raffle", "WITHDRAW 0.25 fee", "ALLOW cruz 9", "ALLOW cruz 20"] {
      expect send("rosa", request) == "OK"
    }

    expect send("rosa", "WITHDRAW 49.76 all") == "ERR pot_low"
    expect send("rosa", "ALLOW rios 5") == "ERR no_such_family"
    expect send("rosa", "STATUS").lines() == [
      "OK 3",
      "POT balance=49.75 held=0.00",
      "FAMILY cruz balance=20.00 held=0.00",
      "FAMILY vega balance=0.00 held=0.00",
    ]
    expect send("eva", "STATUS").lines()
      == ["OK 2", "POT balance=49.75 held=0.00", "FAMILY vega balance=0.00 held=0.00"]
  })
}

test "an amount that isn't written plainly moves no money" {
  with_server(() => {
    sign_in(["rosa"])
    before = send("rosa", "STATUS")
    for amount in ["1.000", "25.500", "1e3", "1e-2", "+5", ".5", "5."] {
      expect send("rosa", "DEPOSIT {amount} a") == "ERR bad"
    }

    for request in ["WITHDRAW 1e1 w", "ALLOW cruz 2.000", "ALLOW cruz -0"] {
      expect send("rosa", request) == "ERR bad"
    }

    expect send("rosa", "STATUS") == before
    for request in ["DEPOSIT 1000 a", "DEPOSIT 0.5 b", "DEPOSIT 007.25 c", "ALLOW cruz 0"] {
      expect send("rosa", request) == "OK"
    }

    expect pot() == "POT balance=1007.75 held=0.00"
  })
}

test "a payment that's sent twice counts once" {
  with_server(() => {
    sign_in(["rosa"])
    expect send("rosa", "DEPOSIT 50 raffle\nDEPOSIT 50.00 raffle") == "OK\nOK"
    expect send("rosa", each("DEPOSIT 51 raffle", "WITHDRAW 50 raffle")) == "ERR reference_used"
    expect pot() == "POT balance=50.00 held=0.00"
  })
}

// ## Two treasurers

test "a payment is only a retry if the same treasurer sends it, even after a restart" {
  with_empty_books(two_families, () => {
    expect send("rosa", "DEPOSIT 20 cash") == "OK"
    expect send("tomas", "DEPOSIT 20 cash") == "ERR reference_used"
    restart(each(Stop.all))
    reconnect_treasurer("tomas")
    expect send("tomas", "DEPOSIT 20 cash") == "ERR reference_used"
    expect send("rosa", "DEPOSIT 20 cash") == "OK"
    expect pot() == "POT balance=20.00 held=0.00"

    for request in ["DEPOSIT 20 cash-2", "WITHDRAW 5 fee"] { expect send("tomas", request) == "OK" }
    expect send("rosa", "WITHDRAW 5 fee") == "ERR reference_used"
    expect statement_with(["kind", "by", "pot"]) == [
      "OPENING pot=0.00",
      "DEPOSIT by=rosa pot=20.00",
      "DEPOSIT by=tomas pot=40.00",
      "WITHDRAWAL by=tomas pot=35.00",
      "CLOSING pot=35.00",
    ]
  })
}

test "when two treasurers send the same payment at once, just the one who gets OK is listed" {
  with_empty_books(two_families, () => {
    both = ["rosa", "tomas"]
    replies = simulate(only: [], () => tasks.map(both, name => send(name, "DEPOSIT 20 cash")))
    expect replies.sorted() == ["ERR reference_used", "OK"]
    confirmed = if replies[0] == "OK" { "rosa" } else { "tomas" }
    expect statement_with(["kind", "by"]) == ["OPENING", "DEPOSIT by={confirmed}", "CLOSING"]
  })
}
