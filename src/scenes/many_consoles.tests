// Each connection has a drill of its own.
import tasks
import server/scenarios { close }
import ../main { with_server }
import ./consoles { send }
import ./samples { channel, channel_times, strait }

with scenarios

test "a console that leaves takes its drill with it" {
  with_server(() => {
    _ = send("a", strait + "source 0 0 0 0\n")
    close("a")
    expect send("a", strait + "status\n") == "ready\nstatus 0 0\n"
  })
}

// Plays consoles side by side, in many orders. Each is given its number, and has to return the text
// at that place in `expected`.
fn expect_at_once(expected: [Text], play: concurrent fn(Int) -> Text) {
  with_server(() => {
    expect simulate(only: [], () => tasks.map_index(expected.size, i => play(i))) == expected
  })
}

test "consoles that drill at once each get their own revisions and answers" {
  answers: List<Text> = [
    "arrival port 1 20192.748",
    "arrival port 2 20187.699",
    "arrival port 3 20182.651",
  ]
  expect_at_once(answers, i => {
    reply = send("{i}", channel() + "source {i} 0 {i} 0\n".repeat(i + 1) + "ask port 4000 0\n")
    reply.lines().last() else ""
  })
}

test "consoles that watch at once each have their own zones and history" {
  replies = ["20662.229 4093 0 +0.000", "20657.181 4093 0 -5.048", "20652.133 4093 0 -10.096"].map(
    forecast => "revision 2 0\nlandfall end 2 {forecast}\ncomplete 2\n"
  )
  expect_at_once(replies, i => {
    _ = send("{i}", channel() + "watch end 4094 0 4094 0\nsource 0 0 0 0\n")
    send("{i}", "source {i} 0 {i} 0\n")
  })
}

test "consoles that read times at once each get their own wave's" {
  replies = List.filled_by(3, i => "ready\nrevision 1 0\n{channel_times(1, i)}\n")
  expect_at_once(replies, i => send("{i}", channel() + "source {i} 0 {i} 0\ntimes 0\n"))
}
