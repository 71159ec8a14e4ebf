// A scene runs the real main on a simulated network and clock. This file starts one, and has those
// that span every topic. Each topic has a file of its own in scenes/.
import fake_net { Faults, Network }
import tasks
import server/scenarios { close, minute, send_sigterm, wait, write_bytes }
import ./console { Action, Script, Width }
import ./model { Place, Seabed }
import ./scenes/consoles { connect, finish, last_words, receive, send, write }
import ./scenes/samples {
  channel, channel_times, coast, long_answer, long_query, strait, tall_channel,
}

with scenarios

pub fn with_server(scenario: fn()) {
  scenarios.run(main, settings: ["--listen", "127.0.0.1:8090"], scenario)
}

// Plays a drill on the coast. Each step is some commands, and all the lines that they get.
pub fn play_on_coast(steps: [(Str, List<Str>)]) {
  with_server(() => {
    expect send("a", coast) == "ready\n"
    for (commands, replies) in steps { expect send("a", "{commands}\n").lines() == replies }
  })
}

// Sends all of the commands on the coast in one go, and then closes the sending side.
pub fn expect_on_coast(commands: Str, replies: [Str]) {
  with_server(() => {
    socket = connect(coast)
    expect receive(socket) == "ready\n"
    write(socket, commands)
    expect finish(socket).lines() == replies
  })
}

test "whatever a console sends, and however it's split, what it reads agrees with the model" (
  size: (Place, Place),
  width: Width,
  seabed: Seabed,
  more: [Seabed],
  actions: [Action],
  cut: u16,
) {
  script = Script(model.ocean(size.0, size.1, seabed, more), width, actions)
  at = Int(cut) % script.input.size
  with_server(() => script.check(send("a", script.input[..at]) + send("a", script.input[at..]), [
    at,
  ]))
}

test "a console that's still sending gets its answers and the error, however full the network is" {
  count = each(0, 808, 809, 810, 2000)
  (line, reason) =
    each(("ask a 1 x\n", "expected a whole number"), (" ".repeat(257) + "\n", "line too long"))
  with_server(() => {
    _ = send("a", strait + "source 0 0 0 0\nask first 0 0\n")
    input = long_query().repeat(count) + line + long_query().repeat(5000)
    started = Clock.monotonic()
    expect last_words("a", input) == long_answer().repeat(count) + "error {reason}\n"
    expect Clock.monotonic() - started < 1s
  })
}

// Plays consoles side by side, in many orders. Each is given its number, and has to return the text
// at that place in `expected`.
fn expect_at_once(expected: [Text], play: concurrent fn(Int) -> Text) {
  with_server(() => {
    expect simulate(only: [], () => tasks.map_index(expected.size, i => play(i))) == expected
  })
}

test "consoles that drill at once each get their own revisions and answers" {
  answers: List<Text> = [
    "arrival port 1 20192.748",
    "arrival port 2 20187.699",
    "arrival port 3 20182.651",
  ]
  expect_at_once(answers, i => {
    reply = send("{i}", channel() + "source {i} 0 {i} 0\n".repeat(i + 1) + "ask port 4000 0\n")
    reply.lines().last() else ""
  })
}

test "consoles that watch at once each have their own zones and history" {
  replies = ["20662.229 4093 0 +0.000", "20657.181 4093 0 -5.048", "20652.133 4093 0 -10.096"].map(
    forecast => "revision 2 0\nlandfall end 2 {forecast}\ncomplete 2\n"
  )
  expect_at_once(replies, i => {
    _ = send("{i}", channel() + "watch end 4094 0 4094 0\nsource 0 0 0 0\n")
    send("{i}", "source {i} 0 {i} 0\n")
  })
}

test "consoles that read times at once each get their own wave's" {
  replies = List.filled_by(3, i => "ready\nrevision 1 0\n{channel_times(1, i)}\n")
  expect_at_once(replies, i => send("{i}", channel() + "source {i} 0 {i} 0\ntimes 0\n"))
}

test "a drill may be quiet for up to an hour, and half of a line for a minute" {
  with_server(() => {
    _ = send("quiet", strait)
    _ = send("stalled", strait + "ask po")
    _ = send("stalled grid", "grid 1 2 1000\n5\n")
    wait(2 * minute)
    expect last_words("stalled", "") == "error timed out\n"
    expect last_words("stalled grid", "") == "error timed out\n"

    wait(57 * minute, jumps: 5)
    expect send("quiet", "status\n") == "status 0 0\n"
    wait(61 * minute, jumps: 5)
    expect last_words("quiet", "") == "error timed out\n"
  })
}

test "a console that leaves takes its drill with it" {
  with_server(() => {
    _ = send("a", strait + "source 0 0 0 0\n")
    close("a")
    expect send("a", strait + "status\n") == "ready\nstatus 0 0\n"
  })
}

test "a grid that trickles in has ten minutes" {
  with_server(() => {
    _ = send("a", "grid 1 100 1000\n")
    for _ in 0..11 {
      wait(50s, jumps: 2)
      expect send("a", "5\n") == ""
    }

    wait(45s, jumps: 2)
    expect last_words("a", "") == "error timed out\n"
  })
}

test "queries that wait for a first source are kept through a long pause" {
  with_server(() => {
    _ = send("a", strait + "ask first 1 0\n")
    wait(30 * minute, jumps: 5)
    expect send("a", "ask second 2 0\n") == ""
    wait(45 * minute, jumps: 5)
    expect send("a", "source 0 0 0 0\n")
      == "revision 1 2\narrival first 1 5.048\narrival second 1 10.096\n"
  })
}

test "a console that leaves its output unread for ten minutes is disconnected" {
  with_server(() => {
    for name in ["slow", "stalled"] {
      _ = send(name, strait + "ask {"n".repeat(64)} 1 0\n".repeat(5000))
      _ = write_bytes(name, "source 0 0 0 0\n", 0s)  // This returns before the answers come.
    }

    wait(590s, jumps: 20)
    expect send("slow", "").ends_with("n 1 5.048\n")
    wait(30s, jumps: 2)
    expect send("slow", "status\n") == "status 1 0\n"
    expect write_bytes("stalled", "", 1s).is_closed()
  })
}

test "at shutdown, a query that has no source gets the reason and no answer" {
  with_server(() => {
    _ = send("a", strait + "ask lake 5 0\n")
    send_sigterm()
    expect last_words("a", "") == "error the server is shutting down\n"
  })
}

test "at shutdown, a zone that has no source gets the reason and no forecast" {
  with_server(() => {
    _ = send("a", coast + "watch lake 5 2 5 2\n")
    send_sigterm()
    expect last_words("a", "") == "error the server is shutting down\n"
  })
}

test "input that stops short gets the reason, and a finished drill just closes" {
  cases: List<(Text, Text)> = [
    ("grid 2 2 10\n5 5\n", "error unfinished grid\n"),
    ("grid 2 2 10\n5 5\n5", "error unfinished line\n"),
    (coast + "ask cape 3 0\n", "ready\nerror no source\n"),
    (coast + "ask cape 3 0\nsource 0 0 0 0", "ready\nerror unfinished line\n"),
    (
      coast + "watch town 3 1 3 1\nsource 5 0 5 0\n",
      "ready\nwatching town\nrefused source on-land\nerror no source\n",
    ),
    (coast + "watch town 3 1 3 1\nunwatch town\n", "ready\nwatching town\nunwatched town\n"),
    (coast + "status\n", "ready\nstatus 0 0\n"),
    ("", ""),
  ]
  with_server(() => {
    for (input, output) in cases { expect finish(connect(input)) == output }
  })
}

test "wherever a console stops sending, it gets all that it asked for, or else the reason" (
  seabed: Seabed,
  more: [Seabed],
  actions: [Action],
  cut: u16,
  is_in_mid_line: Bool,
) {
  depths = model.ocean(3, 1, seabed, more)
  all_lines = Script(depths, 1000, actions).input.lines()
  sent = all_lines[..1 + Int(cut) % all_lines.size]
  with_server(() => {
    input = sent.join("\n") + if is_in_mid_line { "" } else { "\n" }
    output = finish(connect(input))
    is_asking = input.count("ask ") > output.count("refused ask ")
      or output.count("watching ") > output.count("unwatched ")
    reason: Str? = if is_in_mid_line {
      "unfinished line\n"
    } else if sent.size <= depths.size {
      "unfinished grid\n"
    } else if is_asking and not output.contains("revision") {
      "no source\n"
    } else {
      none
    }

    expect output.cut_text("error ").1 == reason
    answers = ["\narrival ", "\nunreachable ", "\nrefused ask "].sum(start => output.count(start))
    expect reason is not none or answers == input.count("ask ")
  })
}

type Kind = ask | source | watch | unwatch | times | status
type Row = Int where 0 <= it < 4096
type Count = Int where 1 <= it <= 600

// Some lines of a batch, which are all the same.
type Burst { kind: Kind, row: Row, count: Count }

fn Burst.line(self) -> Text {
  match @kind {
    :ask => "ask port 0 {@row}"
    :source => "source 0 {@row} 0 {@row}"
    :watch => "watch z{@row % 2} 0 {@row} 0 4095"
    :unwatch => "unwatch z{@row % 2}"
    :times => "times {@row}"
    :status => "status"
  }
}

// The simulated network hides a close until the input before it is read, and a real one doesn't.
// test/half_close.py has those cases.
test "whatever a batch holds, closing the sending side changes no line and moves none" (
  bursts: [Burst; 4],
  is_padded: Bool,
) {
  batch = bursts.map(burst => {
    line = burst.line().pad_end(if is_padded { 256 } else { 0 }) + "\n"
    line.repeat(if burst.kind is :source { 1 } else { burst.count })
  })

  input = tall_channel() + "ask lake 0 4095\nsource 0 0 0 0\n" + batch.join("")
  with_server(() => {
    // The network holds a whole batch, so the server never has to wait for the rest of one.
    Network.set_faults(Faults { ..fake_net.no_faults, buffer_bytes: 16 << 20 })
    still_open = connect(input)
    wait(1s)
    expect finish(connect(input)) == finish(still_open)
  })
}

test "a console on a slow link may send for 90 s before it reads" {
  with_server(() => {
    socket = connect(strait + "source 0 0 0 0\n")
    for _ in 0..9 {
      write(socket, long_query().repeat(1000))
      wait(10s)
    }

    expect finish(socket) == "ready\nrevision 1 0\n" + long_answer().repeat(9000)
  })
}

// Three of these are under ten minutes together, since the simulated network times a write from its
// start, whatever is read meanwhile. slow/links.py has longer ones.
type Pause = Int where 0 <= it < 200

test "a console that pauses for minutes gets all of its output, whether or not it's still sending" (
  pauses: [Pause; 3],
  is_map: Bool,
  is_still_sending: Bool,
) {
  (commands, replies) = if is_map {
    ("times 0\n".repeat(3), "{channel_times(1, 0)}\n".repeat(3))
  } else {
    (long_query().repeat(1000), long_answer().repeat(1000))
  }

  with_server(() => {
    socket = connect(
      channel() + "source 0 0 0 0\n" + commands.repeat(if is_still_sending { 1 } else { 4 })
    )
    var output = ""
    for seconds in pauses {
      wait(1s * seconds, jumps: 2)
      if is_still_sending { write(socket, commands) }
      output.add(receive(socket) else panic("the server closed the connection"))
    }

    expect output + finish(socket) == "ready\nrevision 1 0\n" + replies.repeat(4)
  })
}

test "at the end of a wave come the zones, the queries, the row and then the commands behind it" {
  commands = "ask pond 4 2\nwatch lake 5 2 5 2\nsource 0 0 0 0\ntimes 2\n"
    + "watch mere 4 1 4 1\nunwatch lake\n"
  expect_on_coast(commands, [
    "watching lake",
    "revision 1 1",
    "no-landfall lake 1",
    "complete 1",
    "unreachable pond 1",
    "times 2 1 100.963 132.328 327.662 land unreachable land",
    "watching mere",
    "no-landfall mere 1",
    "complete 1",
    "unwatched lake",
  ])
}

test "a map whose last line is cut off gets the rows before it, and then the reason" {
  expect_on_coast("source 0 0 0 0\ntimes 0\ntimes 1", [
    "revision 1 0",
    "times 0 1 0.000 50.481 126.204 336.324 land land",
    "error unfinished line",
  ])
}
