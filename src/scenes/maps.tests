// Maps, and finishing a session.
import server/scenarios
import ./client { quote_request, send, with_sample, with_survey }

with scenarios

test "the final map has the step that was achieved, and not the one that was planned" {
  with_sample(_ => {
    _ = send("QUOTE x=100 y=100 columns=4 rows=3 step=50 dwell=50ms")
    _ = send("APPROVE 1")
    _ = send("ROW 1 0 1,1 0,0 3,3 -")
    expect send("FINISH") == "ERR state scan 1 is still running"
    _ = send("ABORT 1 exposed=2")

    map = send("FINISH")
    expect map.lines() == [
      "AREA x=0 y=0 width=400 height=100 step=100",
      "AREA x=0 y=100 width=100 height=100 step=100",
      "AREA x=100 y=100 width=150 height=50 step=50",
      "AREA x=250 y=100 width=50 height=50 step=100",
      "AREA x=300 y=100 width=100 height=100 step=100",
      "AREA x=100 y=150 width=200 height=50 step=100",
      "AREA x=0 y=200 width=300 height=100 step=100",
      "AREA x=300 y=200 width=100 height=100 unmeasured",
      "OK areas=8",
    ]
    expect send("FINISH") == map and send("MAP") == map
    expect send(quote_request) == "ERR state the session is finished"
  })
}

test "an element's map tells a zero from a pixel that wasn't measured" {
  with_survey("- 7,0 8,9", "elements=Fe,Cu", _ => {
    _ = send("QUOTE x=200 y=0 columns=2 rows=1 step=50 dwell=50ms")
    _ = send("APPROVE 1")
    _ = send("ROW 1 0 - 5,6")
    expect send("MAP Cu").lines() == [
      "AREA x=0 y=0 width=100 height=100 unmeasured",
      "AREA x=100 y=0 width=100 height=100 step=100 reading=0",
      "AREA x=200 y=0 width=50 height=50 step=100 reading=9",
      "AREA x=250 y=0 width=50 height=50 step=50 reading=6",
      "AREA x=200 y=50 width=100 height=50 step=100 reading=9",
      "OK areas=5",
    ]
    expect send("MAP Zn") == "ERR bad there's no such element"
  })
}

test "a later scan's reading replaces an earlier one, and its gap doesn't" {
  with_sample(_ => {
    for (id, pixels) in [(1, "1,1 2,2"), (2, "0,3 -")] {
      _ = send("QUOTE x=0 y=0 columns=2 rows=1 step=50 dwell=1ms")
      _ = send("APPROVE {id}")
      _ = send("ROW {id} 0 {pixels}")
    }

    expect send("MAP Fe").lines().filter(line => line.contains("step=50")) == [
      "AREA x=0 y=0 width=50 height=50 step=50 reading=0",
      "AREA x=50 y=0 width=50 height=50 step=50 reading=2",
    ]
  })
}

test "finishing withdraws the offers" {
  with_sample(_ => {
    _ = send(quote_request)
    _ = send("FINISH")
    expect send("APPROVE 1") == "ERR state the session is finished"
    expect send("STATUS").ends_with("reported=3\nOK left=1m0s state=finished")
  })
}
