import cli
import io
import net
import tasks
import server/config
import server/listener
import ./background
import ./description { Description }
import ./publish
import ./relay { Shared }
import ./side { Side }
import ./syntax
import ./talk

type Timeout = Duration where it > 0s, "has to be more than 0"

// Relays a test exchange between two implementations of a draft protocol, rewrites its messages
// into unusual forms that the draft allows, and reports which ones each side failed to tolerate.
data Options is cli.Cli {
  draft: cli.File,        // the description of the draft and its test exchange
  client: net.Address,    // where the client implementation dials in
  server: net.Address,    // where the server implementation dials in
  report: net.Address?,   // where anyone can connect to read the report so far
  timeout: Timeout = 5s,  // how long a side may take over each message
}

// The exit code is 2 for a bad option or description, and 1 if it can't listen.
fn main() {
  Options { draft, client, server, report, timeout } = cli.read<Options>("unusual")
  with Shared = relay.new(load_draft(draft.path()), timeout) {
    publish.with_printed_reports(
      () => tasks.cancel_when(
        () => _ = tasks.all(
          () => serve_side(:client, client, timeout),
          () => serve_side(:server, server, timeout),
          () => if report is some(address) { serve_report(address) },
        ),
        background.work,
      )
    )
  }
}

fn load_draft(path: Path) -> Description {
  text = io.read_text(path) catch e { fail config.exit_error(2, "{e}") }
  syntax.parse(text) catch e {
    fail config.exit_error(2, "{path}, line {e.line}: {e.problem}")
  }
}

fn serve_side(side: Side, address: net.Address, timeout: Duration) {
  has_listened = listener.serve(
    address.host,
    address.port,
    talk.options,
    port => Console.line("listening for the {side.name} on {address.line_with_port(port)}"),
    connection => talk.handle_connection(edit connection, side, timeout),
    talk.say_nothing,
  )
  if not has_listened { tasks.quit(1) }
}

fn serve_report(address: net.Address) {
  has_listened = listener.serve(
    address.host,
    address.port,
    publish.options,
    port => Console.line("serving the report on {address.line_with_port(port)}"),
    connection => publish.send_report(edit connection),
    talk.say_nothing,
  )
  if not has_listened { tasks.quit(1) }
}
