// SIGTERM. A calculation takes no time in a scene, so test/shutdown.py has the busy drills.
import server/scenarios { send_sigterm }
import ../main { with_server }
import ./consoles { last_words, send }
import ./samples { coast, strait }

with scenarios

test "at shutdown, a query that has no source gets the reason and no answer" {
  with_server(() => {
    _ = send("a", strait + "ask lake 5 0\n")
    send_sigterm()
    expect last_words("a", "") == "error the server is shutting down\n"
  })
}

test "at shutdown, a zone that has no source gets the reason and no forecast" {
  with_server(() => {
    _ = send("a", coast + "watch lake 5 2 5 2\n")
    send_sigterm()
    expect last_words("a", "") == "error the server is shutting down\n"
  })
}
