// A console that closes its sending side.
import fake_net { Faults, Network }
import server/scenarios { wait }
import ../console { Action, Script }
import ../main { expect_on_coast, with_server }
import ../model { Seabed }
import ./consoles { connect, finish }
import ./samples { coast, tall_channel }

with scenarios

test "input that stops short gets the reason, and a finished drill just closes" {
  cases: List<(Text, Text)> = [
    ("grid 2 2 10\n5 5\n", "error unfinished grid\n"),
    ("grid 2 2 10\n5 5\n5", "error unfinished line\n"),
    (coast + "ask cape 3 0\n", "ready\nerror no source\n"),
    (coast + "ask cape 3 0\nsource 0 0 0 0", "ready\nerror unfinished line\n"),
    (
      coast + "watch town 3 1 3 1\nsource 5 0 5 0\n",
      "ready\nwatching town\nrefused source on-land\nerror no source\n",
    ),
    (coast + "watch town 3 1 3 1\nunwatch town\n", "ready\nwatching town\nunwatched town\n"),
    (coast + "status\n", "ready\nstatus 0 0\n"),
    ("", ""),
  ]
  with_server(() => {
    for (input, output) in cases { expect finish(connect(input)) == output }
  })
}

test "a map whose last line is cut off gets the rows before it, and then the reason" {
  expect_on_coast("source 0 0 0 0\ntimes 0\ntimes 1", [
    "revision 1 0",
    "times 0 1 0.000 50.481 126.204 336.324 land land",
    "error unfinished line",
  ])
}

test "wherever a console stops sending, it gets all that it asked for, or else the reason" (
  seabed: Seabed,
  more: [Seabed],
  actions: [Action],
  cut: u16,
  is_in_mid_line: Bool,
) {
  depths = model.ocean(3, 1, seabed, more)
  all_lines = Script(depths, 1000, actions).input.lines()
  sent = all_lines[..1 + Int(cut) % all_lines.size]
  with_server(() => {
    input = sent.join("\n") + if is_in_mid_line { "" } else { "\n" }
    output = finish(connect(input))
    is_asking = input.count("ask ") > output.count("refused ask ")
      or output.count("watching ") > output.count("unwatched ")
    reason: Str? = if is_in_mid_line {
      "unfinished line\n"
    } else if sent.size <= depths.size {
      "unfinished grid\n"
    } else if is_asking and not output.contains("revision") {
      "no source\n"
    } else {
      none
    }

    expect output.cut_text("error ").1 == reason
    answers = ["\narrival ", "\nunreachable ", "\nrefused ask "].sum(start => output.count(start))
    expect reason is not none or answers == input.count("ask ")
  })
}

type Kind = ask | source | watch | unwatch | times | status
type Row = Int where 0 <= it < 4096
type Count = Int where 1 <= it <= 600

// Some lines of a batch, which are all the same.
type Burst { kind: Kind, row: Row, count: Count }

fn Burst.line(self) -> Text {
  match @kind {
    :ask => "ask port 0 {@row}"
    :source => "source 0 {@row} 0 {@row}"
    :watch => "watch z{@row % 2} 0 {@row} 0 4095"
    :unwatch => "unwatch z{@row % 2}"
    :times => "times {@row}"
    :status => "status"
  }
}

// The simulated network hides a close until the input before it is read, and a real one doesn't.
// test/half_close.py has those cases.
test "whatever a batch holds, closing the sending side changes no line and moves none" (
  bursts: [Burst; 4],
  is_padded: Bool,
) {
  batch = bursts.map(burst => {
    line = burst.line().pad_end(if is_padded { 256 } else { 0 }) + "\n"
    line.repeat(if burst.kind is :source { 1 } else { burst.count })
  })

  input = tall_channel() + "ask lake 0 4095\nsource 0 0 0 0\n" + batch.join("")
  with_server(() => {
    // The network holds a whole batch, so the server never has to wait for the rest of one.
    Network.set_faults(Faults { ..fake_net.no_faults, buffer_bytes: 16 << 20 })
    still_open = connect(input)
    wait(1s)
    expect finish(connect(input)) == finish(still_open)
  })
}
