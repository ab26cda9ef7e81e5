// How long the money is said to last, in FORECAST and in STATUS.
import server/scenarios
import /src/main { with_server }
import ./helpers { connect, dial, open_with, receive_all, send, two_families, with_empty_books }

with scenarios

test "a caller hears how long the money will last, and again when that changes" {
  with_server(() => {
    open_with("5", "4")
    connect("ana", "5201")
    expect receive_all("ana", 2s) == "FORECAST 399"
    expect receive_all("ana", 5s) == ""

    dial("eva", "5202")
    expect receive_all("ana", 2s) == "FORECAST 246"
    expect send("rosa", "STATUS").lines()[1..] == [
      "POT balance=5.00 held=0.29 lasts=246",
      "FAMILY cruz balance=4.00 held=0.19 lasts=393",
      "FAMILY vega balance=4.00 held=0.10 lasts=400",
    ]

    _ = send("eva", "HANGUP")
    expect receive_all("ana", 2s) == "FORECAST 392"
  })
}

// ## Allowances that add up to the pot

// From STATUS, the `lasts` of the pot, of vega and of cruz.
fn forecasts() -> List<Int?> {
  send("rosa", "STATUS").lines()[1..].map(line => line.cut_text(" lasts=").1?.to_int())
}

test "a pot that the callers' allowances add up to lasts as long as the last of them" {
  with_empty_books(two_families, () => {
    for request in ["DEPOSIT 30 a", "ALLOW cruz 10", "ALLOW vega 20"] {
      expect send("rosa", request) == "OK"
    }

    connect("ana", "5201")
    connect("eva", "5202")
    expect forecasts() == [1_999, 1_999, 999]
    expect send("ana", "STATUS").lines()[1].ends_with(" lasts=1999")
    expect send("rosa", "DEPOSIT 0.01 b") == "OK"
    expect forecasts()[..2] == [none, 1_999]
    expect send("rosa", "WITHDRAW 0.01 c") == "OK"
    expect forecasts()[..2] == [1_999, 1_999]
    _ = send("eva", "HANGUP")
    expect forecasts() == [none, none, 998]
  })
}
