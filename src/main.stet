// wave-arrivals --listen HOST:PORT
//
// A tsunami drill server. A console sends a depth grid, a source area and coastal queries, and each
// query is answered as soon as the simulated wave reaches it.

// A panic would end a drill, and leave its open queries without an answer.
must only panic explicitly

import cli
import cores
import net
import tasks
import server/listener
import ./goodbye
import ./talk
import ./timeouts

data Options is cli.Cli {
  listen: net.Address,  // where consoles connect
}

// The exit code is 2 for a bad option, and 1 for any other failure.
fn main() {
  Options { listen: address } = cli.read<Options>("wave-arrivals")
  cores.each(cores.count(), _ => {
    has_listened = listener.serve(
      address.host,
      address.port,
      timeouts.options,
      port => Console.line("listening on {address.line_with_port(port)}"),
      connection => talk.handle_connection(edit connection),
      goodbye.send_goodbye,
    )
    if not has_listened { tasks.quit(1) }
  })
}
