// Naming regions, and skipping them.
import tasks
import server/scenarios
import ./client {
  lacking, offered, propose, quote_request, send, send_on, send_region, status_lines, want_copper,
  with_sample, with_survey,
}

with scenarios

// ## Regions

test "regions are listed after the zones, and can be replaced and forgotten" {
  with_sample(_ => {
    map = send("MAP Fe")
    expect send("REGION clip x=0 y=0 width=200 height=100 skip=yes") == "OK"
    expect send("REGION 16LettersOrDigit x=100 y=0 width=300 height=300") == "OK"
    expect send("REGION resin x=0 y=200 width=100 height=100 skip=yes") == "OK"
    expect send("REGION clip x=100 y=100 width=100 height=200") == "OK"
    _ = send("PROTECT x=0 y=0 width=1 height=1 limit=1s")
    expect send("STATUS").lines()[..4] == [
      "ZONE x=0 y=0 width=1 height=1 limit=1s",
      "REGION clip x=100 y=100 width=100 height=200",
      "REGION 16LettersOrDigit x=100 y=0 width=300 height=300",
      "REGION resin x=0 y=200 width=100 height=100 skip=yes",
    ]
    expect send("MAP Fe") == map

    expect send("FORGET clip") == "OK"
    expect send("FORGET clip") == "ERR bad there's no such region"
    expect status_lines("REGION").map(line => Text(line.words().list()[1]))
      == ["16LettersOrDigit", "resin"]
  })
}

test "a region that makes no sense is refused with the reason" {
  with_survey("900,10 10,10", "elements=Cu,S", _ => {
    off_grid = "a region's edges must be on the survey's grid"
    bad_name = "a region's name is 1 to 16 letters or digits"
    cases = [
      ("REGION a x=50 y=0 width=100 height=100", off_grid),
      ("REGION a x=0 y=0 width=100 height=50", off_grid),
      ("REGION a x=100 y=0 width=200 height=100", "that reaches outside the sample"),
      ("REGION a x=0 y=0 width=0 height=100", "width must be a whole number from 1 to 409600000"),
      ("REGION a x=0 y=0 width=100 height=100 skip=no", "skip can only be yes"),
      ("REGION a x=0 y=0 width=100", "height= is missing"),
      ("REGION 17LettersOrDigits x=0 y=0 width=100 height=100", bad_name),
      ("REGION x=0 y=0 width=100 height=100", bad_name),
      ("REGION", bad_name),
      ("FORGET a", "there's no such region"),
      ("FORGET a b", "expected FORGET name"),
    ]
    for (request, reason) in cases { expect send(request) == "ERR bad {reason}" }

    expect status_lines("REGION") == []
  })
}

test "regions can only change between scans" {
  with_sample(_ => {
    _ = send_region("a x=0 width=100")
    _ = send(quote_request)
    (change, reason) =
      each(("APPROVE 1", "scan 1 is still running"), ("FINISH", "the session is finished"))
    _ = send(change)
    expect send_region("b x=0 width=100") == "ERR state {reason}"
    expect send("FORGET a") == "ERR state {reason}"
  })
}

test "there's room for 32 regions, which can still be replaced and forgotten" {
  with_sample(_ => {
    for name in 0..32 { expect send_region("{name} x=0 width=100") == "OK" }

    expect send_region("more x=0 width=100") == "ERR quota too many regions"
    expect send_region("7 x=0 width=200") == "OK"
    expect send("FORGET 7") == "OK"
    expect send_region("more x=0 width=100") == "OK"
  })
}

// ## Skipped ground

test "skipping a region withdraws just the offers that overlap it" {
  with_survey("900,0{" 10,0".repeat(60)} 900,0", "elements=Cu,S", _ => {
    want_copper()
    expect offered(propose(10)).size == 2
    offers = status_lines("OFFER")
    _ = send_region("all x=0 width=6200")
    _ = send_region("between x=100 width=6000 skip=yes")
    expect status_lines("OFFER") == offers
    _ = send_region("first x=0 width=100 skip=yes")
    expect status_lines("OFFER") == offers.filter(offer => offer.contains(" x=6100 "))
  })
}

test "skipping withdraws a quoted scan too, but one that's quoted afterward can be approved" {
  with_sample(_ => {
    _ = send(quote_request)
    expect send("REGION clip x=200 y=100 width=200 height=100 skip=yes") == "OK"
    expect send("APPROVE 1") == "ERR offer scan 1 isn't on offer"
    expect send(quote_request).starts_with("OFFER 2 ")
    expect send("APPROVE 2") == "OK left=56.6s state=scanning scan=2 next=0"
  })
}

test "whatever fails, a confirmed skip is kept, and its offer is withdrawn with it" {
  with_sample(token => {
    request = "REGION clip x=100 y=100 width=100 height=100 skip=yes"
    _ = send(quote_request)
    before = send("STATUS")
    reply = simulate(() => send(request))

    _ = send_on("later", "RESUME {token}")
    status = send_on("later", "STATUS")
    if status == before {
      expect reply != "OK"
    } else {
      expect status.starts_with("{request}\n") and not status.contains("OFFER")
    }
  })
}

test "a proposal goes around a skipped region until it's forgotten, and a quote may cross it" {
  with_survey("900,0 10,0 900,0", "elements=Cu,S", _ => {
    want_copper()
    expect offered(propose(50)) == ["x=0 y=0 columns=6 rows=2 time=2.12s"]
    expect send_region("clip x=100 width=100 skip=yes") == "OK"
    expect send("APPROVE 1") == "ERR offer scan 1 isn't on offer"
    expect offered(propose(50))
      == ["x=0 y=0 columns=2 rows=2 time=2.04s", "x=200 y=0 columns=2 rows=2 time=2.04s"]
    expect offered(send("QUOTE x=100 y=0 columns=2 rows=2 step=50 dwell=10ms"))
      == ["x=100 y=0 columns=2 rows=2 time=2.04s"]

    expect send("FORGET clip") == "OK"
    expect offered(propose(50)) == ["x=0 y=0 columns=6 rows=2 time=2.12s"]
    _ = send_region("all x=0 width=300 skip=yes")
    expect propose(50) == lacking("patches")
  })
}

test "a skipped pixel is never one side of a boundary" {
  with_survey("10,0 900,0 900,0 10,500", "elements=Cu,S", _ => {
    _ = send_region("resin x=0 width=100 skip=yes")
    _ = send("WANT edge Cu threshold=100")
    expect offered(propose(50)) == ["x=200 y=0 columns=4 rows=2 time=2.08s"]
  })
}

test "however a proposal races with a skip, no offer is left on the skipped ground" {
  with_survey("900,0 10,0 900,0", "elements=Cu,S", token => {
    want_copper()
    _ = send_on("colleague", "RESUME {token}")
    (_, skipped) = simulate(
      only: [],
      () => tasks.all(
        () => propose(50),
        () => send_on("colleague", "REGION clip x=100 y=0 width=100 height=100 skip=yes"),
      ),
    )
    expect skipped == "OK"
    expect offered(send("STATUS")).all(offer => offer.contains(" columns=2 "))
  })
}
