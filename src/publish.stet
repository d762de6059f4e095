// Gets the report to whoever is running the test.
import shared_state
import tasks
import server/listener
import ./relay { Shared }
import ./report

pub const options: listener.Options = listener.Options {
  shutdown_timeout: 4s,
  files_per_connection: 0,
  memory_per_connection: 256 << 10,
}

pub fn send_report(edit connection: listener.Connection) { connection.send("{current_report()}\n") }

// Prints the report when the campaign finishes, or when `serve` returns if it hasn't. A finished
// campaign can resume if the exchange changes, and is then printed again.
pub fn with_printed_reports(serve: fn()) {
  var printed: Size? = none
  tasks.cancel_when_with(edit printed, serve, last => {
    while relay.progressed.wait_until(forever, () => is_newly_finished(last)) {
      last = final_finding_count()
      Console.print(current_report())
    }
  })

  if printed is none or printed != final_finding_count() { Console.print(current_report()) }
}

fn is_newly_finished(printed: Size?) -> Bool {
  final_finding_count() is some(count) and count != printed
}

// Returns none if the campaign isn't finished.
fn final_finding_count() -> Size? {
  shared_state.read(Shared, state => {
    if state.campaign.is_finished() { state.campaign.findings.size } else { none }
  })
}

fn current_report() -> Text {
  shared_state.read(Shared, state => report.report(state.campaign))
}
