// Consoles that are silent, slow to send or slow to read.
import server/scenarios { minute, wait, write_bytes }
import ../main { with_server }
import ./consoles { connect, finish, last_words, receive, send, write }
import ./samples { channel, channel_times, long_answer, long_query, strait }

with scenarios

test "a drill may be quiet for up to an hour, and half of a line for a minute" {
  with_server(() => {
    _ = send("quiet", strait)
    _ = send("stalled", strait + "ask po")
    _ = send("stalled grid", "grid 1 2 1000\n5\n")
    wait(2 * minute)
    expect last_words("stalled", "") == "error timed out\n"
    expect last_words("stalled grid", "") == "error timed out\n"

    wait(57 * minute, jumps: 5)
    expect send("quiet", "status\n") == "status 0 0\n"
    wait(61 * minute, jumps: 5)
    expect last_words("quiet", "") == "error timed out\n"
  })
}

test "queries that wait for a first source are kept through a long pause" {
  with_server(() => {
    _ = send("a", strait + "ask first 1 0\n")
    wait(30 * minute, jumps: 5)
    expect send("a", "ask second 2 0\n") == ""
    wait(45 * minute, jumps: 5)
    expect send("a", "source 0 0 0 0\n")
      == "revision 1 2\narrival first 1 5.048\narrival second 1 10.096\n"
  })
}

test "a grid that trickles in has ten minutes" {
  with_server(() => {
    _ = send("a", "grid 1 100 1000\n")
    for _ in 0..11 {
      wait(50s, jumps: 2)
      expect send("a", "5\n") == ""
    }

    wait(45s, jumps: 2)
    expect last_words("a", "") == "error timed out\n"
  })
}

test "a console that's still sending gets its answers and the error, however full the network is" {
  count = each(0, 808, 809, 810, 2000)
  (line, reason) =
    each(("ask a 1 x\n", "expected a whole number"), (" ".repeat(257) + "\n", "line too long"))
  with_server(() => {
    _ = send("a", strait + "source 0 0 0 0\nask first 0 0\n")
    input = long_query().repeat(count) + line + long_query().repeat(5000)
    started = Clock.monotonic()
    expect last_words("a", input) == long_answer().repeat(count) + "error {reason}\n"
    expect Clock.monotonic() - started < 1s
  })
}

test "a console on a slow link may send for 90 s before it reads" {
  with_server(() => {
    socket = connect(strait + "source 0 0 0 0\n")
    for _ in 0..9 {
      write(socket, long_query().repeat(1000))
      wait(10s)
    }

    expect finish(socket) == "ready\nrevision 1 0\n" + long_answer().repeat(9000)
  })
}

test "a console that leaves its output unread for ten minutes is disconnected" {
  with_server(() => {
    for name in ["slow", "stalled"] {
      _ = send(name, strait + "ask {"n".repeat(64)} 1 0\n".repeat(5000))
      _ = write_bytes(name, "source 0 0 0 0\n", 0s)  // This returns before the answers come.
    }

    wait(590s, jumps: 20)
    expect send("slow", "").ends_with("n 1 5.048\n")
    wait(30s, jumps: 2)
    expect send("slow", "status\n") == "status 1 0\n"
    expect write_bytes("stalled", "", 1s).is_closed()
  })
}

// Three of these are under ten minutes together, since the simulated network times a write from its
// start, whatever is read meanwhile. slow/links.py has longer ones.
type Pause = Int where 0 <= it < 200

test "a console that pauses for minutes gets all of its output, whether or not it's still sending" (
  pauses: [Pause; 3],
  is_map: Bool,
  is_still_sending: Bool,
) {
  (commands, replies) = if is_map {
    ("times 0\n".repeat(3), "{channel_times(1, 0)}\n".repeat(3))
  } else {
    (long_query().repeat(1000), long_answer().repeat(1000))
  }

  with_server(() => {
    socket = connect(
      channel() + "source 0 0 0 0\n" + commands.repeat(if is_still_sending { 1 } else { 4 })
    )
    var output = ""
    for seconds in pauses {
      wait(1s * seconds, jumps: 2)
      if is_still_sending { write(socket, commands) }
      output.add(receive(socket) else panic("the server closed the connection"))
    }

    expect output + finish(socket) == "ready\nrevision 1 0\n" + replies.repeat(4)
  })
}
