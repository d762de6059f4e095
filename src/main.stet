import cli
import net
import tasks
import server/listener
import ./relay { Shared }
import ./side { Side }
import ./talk

type Timeout = Duration where it > 0s, "has to be more than 0"

// Relays a test exchange between two implementations of a draft protocol.
data Options is cli.Cli {
  client: net.Address,    // where the client implementation dials in
  server: net.Address,    // where the server implementation dials in
  timeout: Timeout = 5s,  // how long a side may take over each message
}

fn main() {
  Options { client, server, timeout } = cli.read<Options>("unusual")
  with Shared = relay.new(timeout) {
    tasks.cancel_when(
      () => _ = tasks.all(
        () => serve_side(:client, client, timeout),
        () => serve_side(:server, server, timeout),
      ),
      talk.keep_time,
    )
  }
}

fn serve_side(side: Side, address: net.Address, timeout: Duration) {
  has_listened = listener.serve(
    address.host,
    address.port,
    talk.options,
    port => Console.line("listening for the {side.name} on {address.line_with_port(port)}"),
    connection => talk.handle_connection(edit connection, side, timeout),
    talk.say_nothing,
  )
  if not has_listened { tasks.quit(1) }
}
