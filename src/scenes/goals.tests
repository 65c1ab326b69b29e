// Setting goals, and narrowing them to a region or by conditions.
import tasks
import server/scenarios { power_loss, set_disk_fault, start, write_bytes }
import ../main { with_server }
import ./client {
  lacking, offered, open_session, propose, send, send_on, send_region, status_lines, with_sample,
  with_survey,
}

with scenarios

// ## Setting goals

test "a goal can be set, replaced and dropped" {
  with_sample(_ => {
    expect send("WANT rich Fe") == "OK threshold=15"
    expect send("WANT edge Cu threshold=70") == "OK threshold=70"
    expect send("WANT edge Fe") == "OK threshold=5"
    expect send("WANT rich Fe weight=3 threshold=850") == "OK threshold=850"
    expect send("WANT edge Fe weight=0") == "OK threshold=5"
    expect send("STATUS").starts_with(
      "GOAL edge Cu weight=1 threshold=70\nGOAL rich Fe weight=3 threshold=850\nSCAN 0"
    )
    expect send("WANT rich Zn") == "ERR bad there's no such element"
    expect send("WANT poor Fe") == "ERR bad expected WANT rich element, or WANT edge element"
  })
}

test "a goal has to wait for the whole survey" {
  with_server(() => {
    _ = open_session()
    expect send("WANT rich Fe") == "ERR state scan 0 is still running"
  })
}

// ## Goals in a region

test "a goal follows its region, which can't be forgotten until the goal is dropped" {
  with_survey("900,0 10,0 900,0", "elements=Cu,S", _ => {
    _ = send_region("a x=0 width=100")
    _ = send("WANT rich Cu threshold=100 in=a")
    expect offered(propose(50)) == ["x=0 y=0 columns=2 rows=2 time=2.04s"]
    _ = send_region("a x=100 width=200")
    expect offered(propose(50)) == ["x=200 y=0 columns=2 rows=2 time=2.04s"]
    _ = send_region("a x=100 width=200 skip=yes")
    expect propose(50) == lacking("patches")

    expect send("WANT rich Cu weight=0") == "OK"
    expect send("FORGET a") == "ERR state a goal uses that region"
    expect send("WANT rich Cu weight=0 in=a") == "OK"
    expect send("FORGET a") == "OK"
    expect send("WANT rich Cu {each("", "weight=0", "threshold=5")} in=a")
      == "ERR bad there's no such region"
  })
}

test "two regions with the same rectangle make two goals, whose weights add up" {
  with_survey("900 10 900", _ => {
    _ = send_region("middle x=100 width=100 skip=yes")
    for (name, x, weight) in [("a", 0, 3), ("b", 200, 2), ("c", 200, 2)] {
      _ = send_region("{name} x={x} width=100")
      _ = send("WANT rich Cu threshold=100 in={name} weight={weight}")
    }

    first = "x=0 y=0 columns=2 rows=2 time=2.04s"
    last = "x=200 y=0 columns=2 rows=2 time=2.04s"
    expect offered(propose(50)) == [last, first]
    _ = send("WANT rich Cu weight=0 in=c")
    expect offered(propose(50)) == [first, last]
  })
}

test "a scan may cross ground that's no goal's" {
  with_survey("900,0 900,0 900,0", "elements=Cu,S", _ => {
    for x in [0, 200] {
      _ = send_region("{x} x={x} width=100")
      _ = send("WANT rich Cu threshold=100 in={x}")
    }

    expect offered(propose(50)) == ["x=0 y=0 columns=6 rows=2 time=2.12s"]
  })
}

test "there's room for 16 goals, which can still be replaced and dropped" {
  with_sample(_ => {
    for name in 0..16 {
      _ = send_region("{name} x=0 width=100")
      expect send("WANT rich Fe threshold=5 in={name}") == "OK threshold=5"
    }

    goals = status_lines("GOAL")
    expect send("WANT rich Fe") == "ERR quota too many goals"
    expect send("WANT rich Fe weight=0") == "OK threshold=15"
    expect status_lines("GOAL") == goals
    expect send("WANT rich Fe threshold=6 in=7") == "OK threshold=6"
    expect send("WANT rich Fe weight=0 in=7") == "OK"
    expect send("WANT rich Fe") == "OK threshold=15"
  })
}

test "when a goal races with the FORGET of its region, just one of them wins" {
  with_survey("900,0", "elements=Cu,S", token => {
    _ = send_region("a x=0 width=100")
    _ = send_on("colleague", "RESUME {token}")
    replies = simulate(
      only: [],
      () => tasks.all(
        () => send("WANT rich Cu threshold=5 in=a"),
        () => send_on("colleague", "FORGET a"),
      ),
    )
    if status_lines("GOAL").is_empty() {
      expect replies == ("ERR bad there's no such region", "OK")
    } else {
      expect replies == ("OK threshold=5", "ERR state a goal uses that region")
    }
  })
}

test "a goal isn't saved if its region was forgotten while it was being worked out" {
  with_survey("900,0", "elements=Cu,S", token => {
    _ = send_region("a x=0 width=100")
    _ = send_on("colleague", "RESUME {token}")
    set_disk_fault(:slow(2s))
    _ = write_bytes("colleague", "FORGET a\n", 1s)
    expect send("WANT rich Cu threshold=5 in=a") == "ERR bad there's no such region"
  })
}

// ## Goals with conditions

test "two minerals are two goals, and each finer pixel goes by its own readings" {
  with_survey("900,900 10,10 900,10", "elements=Cu,S", _ => {
    _ = send("WANT rich Cu threshold=100 where=S<900")
    expect offered(propose(50)) == ["x=200 y=0 columns=2 rows=2 time=2.04s"]
    _ = send("WANT rich Cu threshold=100 where=S>=900")
    expect offered(propose(50)) == ["x=0 y=0 columns=6 rows=2 time=2.12s"]
    expect send("WANT rich Cu weight=0 where=S>=900") == "OK"
    expect status_lines("GOAL") == ["GOAL rich Cu weight=1 threshold=100 where=S<900"]

    expect propose(50).starts_with("OFFER 3 x=200 y=0 columns=2 rows=2 ")
    _ = send("APPROVE 3")
    _ = send("ROW 3 0 900,10 900,900")
    _ = send("ROW 3 1 10,10 10,10")
    expect offered(propose(10)) == ["x=200 y=0 columns=5 rows=5 time=3.75s"]
  })
}

test "a ratio decides what's promising" {
  (survey, is_high) = each(("110,100", true), ("110,0", true), ("110,101", false))
  with_survey(survey, "elements=Cu,S", _ => {
    wants_high = each(true, false)
    _ = send("WANT rich Cu threshold=100 where=Cu/S{if wants_high { ">=" } else { "<" }}1.1")
    if is_high == wants_high {
      expect offered(propose(50)) == ["x=0 y=0 columns=2 rows=2 time=2.04s"]
    } else {
      expect propose(50) == lacking("patches")
    }
  })
}

test "zero over zero is never promising" {
  with_survey("900,0,0", "elements=Fe,Cu,S", _ => {
    _ = send("WANT rich Fe threshold=100 where={each("Cu/S<1", "Cu/S>=0")}")
    expect propose(50) == lacking("patches")
  })
}

test "the far side of a boundary needn't meet the conditions" {
  with_survey("10,0 900,0 900,0 10,500", "elements=Cu,S", _ => {
    _ = send_region("resin x=0 width=100 skip=yes")
    _ = send("WANT edge Cu threshold=100 where=S<100")
    expect offered(propose(50)) == ["x=200 y=0 columns=4 rows=2 time=2.08s"]
  })
}

test "a boundary with a condition is followed on both sides, down to the finest step" {
  with_survey("900 10 300 10", _ => {
    _ = send("WANT edge Cu threshold=100 where=Cu>=500")
    expect offered(propose(50)) == ["x=0 y=0 columns=4 rows=2 time=2.08s"]
    _ = send("APPROVE 1")
    for row in 0..2 { expect send("ROW 1 {row} 900 900 10 10").starts_with("OK") }
    expect offered(propose(10)) == ["x=50 y=0 columns=10 rows=10 time=7s"]
  })
}

test "both sides of a boundary with a condition have to lie in the goal's ground" {
  with_survey("900 10 300 10", _ => {
    _ = send_region("first x=0 width=100")
    _ = send("WANT edge Cu threshold=100 where=Cu>=500 in=first")
    expect propose(50) == lacking("patches")
  })
}

test "a goal that names what isn't there, or breaks a condition's form, is refused" {
  with_survey("900,10 10,10", "elements=Cu,S", _ => {
    cases = [
      ("in=a", "there's no such region"),
      ("in=", "a region's name is 1 to 16 letters or digits"),
      ("where=Au<5", "there's no such element"),
      ("where=S>5", "a condition must be like S<2000 or Cu/Fe>=2.5"),
      ("where=S<1.5", "a condition's number must be a whole number from 0 to 1000000000"),
      ("where=Cu/S<1.0001", "a ratio's number must be from 0 to 1000000000, with up to 3 decimals"),
      ("where=S<1,S<2,S<3,S<4,S<5", "where has at most 4 conditions"),
    ]
    others = each("", "weight=0", "threshold=5")
    for (option, reason) in cases {
      expect send("WANT rich Cu {option} {others}") == "ERR bad {reason}"
    }
  })
}

test "a goal only replaces one with the same set of conditions" {
  with_survey("900,10 10,10", "elements=Cu,S", _ => {
    lists = ["S<9", "S>=9", "S<8", "Cu<9", "S/Cu<9", "S<9,Cu<9", "S<1,S<2,S<3,S<4"]
    for list in lists { _ = send("WANT rich Cu threshold=5 where={list}") }
    _ = send("WANT rich Cu weight=0")
    goals = status_lines("GOAL")
    expect goals == lists.map(list => "GOAL rich Cu weight=1 threshold=5 where={list}")
    _ = send("WANT rich Cu weight=0 where=S<9,S<9")
    expect status_lines("GOAL") == goals[1..]
  })
}

test "conditions match in any order, and goals and regions outlast a restart" {
  with_survey("900,10 10,10", "elements=Cu,S", token => {
    _ = send_region("a x=0 width=100")
    _ = send_region("b x=100 width=100 skip=yes")
    _ = send("WANT rich Cu threshold=50 in=a where=Cu/S>=2.50,S<100")
    _ = send("WANT rich Cu threshold=100 in=a where=S<100,Cu/S>=2.5")
    expect send("FORGET a") == "ERR state a goal uses that region"

    power_loss()
    start([])
    _ = send_on("later", "RESUME {token}")
    expect send_on("later", "STATUS").lines()[..3] == [
      "GOAL rich Cu weight=1 threshold=100 in=a where=S<100,Cu/S>=2.5",
      "REGION a x=0 y=0 width=100 height=100",
      "REGION b x=100 y=0 width=100 height=100 skip=yes",
    ]
  })
}
