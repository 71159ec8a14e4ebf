// Queries, and the sources that answer them.
import server/scenarios
import ../main { with_server }
import ./consoles { send }
import ./samples { channel, strait }

with scenarios

test "queries are answered in order of arrival, and the unreachable ones last" {
  with_server(() => {
    expect send("a", strait + "ask lake 5 0\nask far 3 0\nask Valparaíso 1 0\n") == "ready\n"
    expect send("a", "status\n") == "status 0 3\n"
    expect send("a", "source 0 0 0 0\n").lines() == [
      "revision 1 3",
      "arrival Valparaíso 1 5.048",
      "arrival far 1 15.144",
      "unreachable lake 1",
    ]
    expect send("a", "ask far 0 0\nstatus\n") == "arrival far 1 0.000\nstatus 1 0\n"
  })
}

test "land above sea level stops the wave, as land at sea level does" {
  with_server(() => {
    _ = send("a", "grid 3 2 1000\n4000 -1 4000\n4000 -12000 4000\nsource 0 0 0 1\n")
    expect send("a", "ask hill 1 1\nask lake 2 0\n")
      == "refused ask hill on-land\nunreachable lake 1\n"
    expect send("a", "source 1 0 1 1\n") == "refused source on-land\n"
  })
}

test "a time follows from the depths and the cell's width that were sent" {
  // Each is half of the width over sqrt(9.81 * depth), for both depths.
  cases = [(1, "1 1", "0.319"), (10_000, "20 3000", "386.106"), (100_000, "1 12000", "16109.500")]
  with_server(() => {
    for (width, depths, seconds) in cases {
      expect send("{width}", "grid 2 1 {width}\n{depths}\nsource 0 0 0 0\nask port 1 0\n")
        == "ready\nrevision 1 0\narrival port 1 {seconds}\n"
    }
  })
}

test "queries at one cell each get an answer, even if they share a name" {
  with_server(() => {
    _ = send("a", strait + "ask a 1 0\nask b 1 0\nask a 1 0\nask c 5 0\nask d 5 0\n")
    expect send("a", "source 0 0 0 0\n").lines() == [
      "revision 1 5",
      "arrival a 1 5.048",
      "arrival b 1 5.048",
      "arrival a 1 5.048",
      "unreachable c 1",
      "unreachable d 1",
    ]
  })
}

test "a revision in mid-calculation moves the open queries, and leaves the answered ones" {
  with_server(() => {
    _ = send("a", channel() + "ask near 1 0\nask far 4000 0\nask lake 4095 0\n")
    expect send("a", "source 0 0 0 0\nsource 4095 0 4002 0\n").lines() == [
      "revision 1 3",
      "arrival near 1 5.048",
      "revision 2 2",
      "arrival lake 2 0.000",
      "arrival far 2 10.096",
    ]
  })
}

test "a refusal changes nothing, and the drill goes on" {
  with_server(() => {
    _ = send("a", strait + "source 0 0 0 0\n")
    expect send("a", "source 4 0 4 0\n") == "refused source on-land\n"
    expect send("a", "source 0 0 6 0\n") == "refused source off-grid\n"
    expect send("a", "ask town 4 0\n") == "refused ask town on-land\n"
    expect send("a", "ask away 0 -1\n") == "refused ask away off-grid\n"
    expect send("a", "ask port 1 0\n") == "arrival port 1 5.048\n"
  })
}
