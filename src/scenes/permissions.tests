// Who may send each request, and who sees which amounts.
import server/scenarios { wait }
import /src/main { with_server }
import ./helpers { connect, open_with, receive, receive_all, send, sign_in }

with scenarios

test "each request is refused to just those whom README.md doesn't list for it" {
  with_server(() => {
    clients = ["rosa", "ana", "5201"]
    sign_in(clients)
    for (request, senders) in [
      ("PING", "rosa ana 5201"),
      ("QUOTE 5201", "rosa ana"),
      ("QUOTE 911", "rosa ana"),
      ("DIAL 5202", "ana"),
      ("ANSWER", "5201"),
      ("SAY hola", "ana 5201"),
      ("HANGUP", "ana 5201"),
      ("WAIT 911", "ana"),
      ("LEAVE", "ana"),
      ("LINE 5201", "rosa 5201"),
      ("LINE 5202", "rosa"),
      ("LINE 911", "rosa"),
      ("STATUS", "rosa ana"),
      ("DEPOSIT 5 raffle", "rosa"),
      ("WITHDRAW 1 fee", "rosa"),
      ("ALLOW cruz 5", "rosa"),
      ("ALLOW rios 5", "rosa"),
      ("RENEW 5", "rosa"),
      ("STATEMENT 2027-01-01 2027-01-31", "rosa"),
    ] {
      let_in = clients.filter(name => send(name, request) != "ERR forbidden")
      expect (request, let_in.join(" ")) == (request, senders)
    }
  })
}

test "a member's whole call goes the same way, whatever another family's allowance is" {
  with_server(() => {
    open_with("5", "0.15")
    expect send("rosa", "ALLOW cruz {each("0", "0.12", "900")}") == "OK"
    connect("eva", "5202")
    expect receive_all("eva", 2s) == "FORECAST 14"
    expect send("eva", "STATUS").lines()
      == ["OK 2", "POT balance=5.00 held=0.13", "FAMILY vega balance=0.15 held=0.13 lasts=14"]
    wait(20s)
    expect receive_all("eva", 1s).lines() == [
      "WARNING 10 allowance",
      "ENDED out_of_credit",
      "CHARGED 5202 talked=15.000 billed=15 charge=0.15 returned=0.00",
    ]
    expect send("eva", "DIAL 5202") == "ERR allowance_low"
  })
}

test "a call's amounts go to its member, and not to the village phone or anyone else" {
  with_server(() => {
    open_with("0.15", "3")
    connect("ana", "5201")
    wait(20s)
    expect receive_all("5201", 1s).lines() == ["WARNING 10 pot", "ENDED out_of_credit"]
    expect receive_all("rosa", 1s) == "LOW pot cruz ana"
    for name in ["luis", "eva", "5202", "5301"] { expect receive_all(name, 1s) == "" }
    expect receive("ana").ends_with(" charge=0.15 returned=0.00")
  })
}
