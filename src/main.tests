// A scene runs the real main on a simulated network and clock. This file starts one, and has those
// that span every topic. Each topic has a file of its own in scenes/.
import server/scenarios
import ./console { Action, Script, Width }
import ./model { Place, Seabed }
import ./scenes/consoles { connect, finish, receive, send, write }
import ./scenes/samples { coast }

with scenarios

pub fn with_server(scenario: fn()) {
  scenarios.run(main, settings: ["--listen", "127.0.0.1:8090"], scenario)
}

// Plays a drill on the coast. Each step is some commands, and all the lines that they get.
pub fn play_on_coast(steps: [(Str, List<Str>)]) {
  with_server(() => {
    expect send("a", coast) == "ready\n"
    for (commands, replies) in steps { expect send("a", "{commands}\n").lines() == replies }
  })
}

// Sends all of the commands on the coast in one go, and then closes the sending side.
pub fn expect_on_coast(commands: Str, replies: [Str]) {
  with_server(() => {
    socket = connect(coast)
    expect receive(socket) == "ready\n"
    write(socket, commands)
    expect finish(socket).lines() == replies
  })
}

test "whatever a console sends, and however it's split, what it reads agrees with the model" (
  size: (Place, Place),
  width: Width,
  seabed: Seabed,
  more: [Seabed],
  actions: [Action],
  cut: u16,
) {
  script = Script(model.ocean(size.0, size.1, seabed, more), width, actions)
  at = Int(cut) % script.input.size
  with_server(() => script.check(send("a", script.input[..at]) + send("a", script.input[at..]), [
    at,
  ]))
}

test "at the end of a wave come the zones, the queries, the row and then the commands behind it" {
  commands = "ask pond 4 2\nwatch lake 5 2 5 2\nsource 0 0 0 0\ntimes 2\n"
    + "watch mere 4 1 4 1\nunwatch lake\n"
  expect_on_coast(commands, [
    "watching lake",
    "revision 1 1",
    "no-landfall lake 1",
    "complete 1",
    "unreachable pond 1",
    "times 2 1 100.963 132.328 327.662 land unreachable land",
    "watching mere",
    "no-landfall mere 1",
    "complete 1",
    "unwatched lake",
  ])
}
