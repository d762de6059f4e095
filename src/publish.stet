// Gets the report to whoever is running the test.
import shared_state
import tasks
import server/listener
import ./relay { Shared }
import ./report

pub const options: listener.Options = listener.Options {
  shutdown_timeout: 4s,
  files_per_connection: 0,
  memory_per_connection: 256 << 10,
}

pub fn send_report(edit connection: listener.Connection) { connection.send("{current_report()}\n") }

// Enough to tell one finished campaign from the next.
data Tally { findings: Size, set_aside: Size }

// Prints the report when the campaign finishes, or when `serve` returns if it hasn't. A finished
// campaign can resume if the exchange changes, and is then printed again.
pub fn with_printed_reports(serve: fn()) {
  var printed: Tally? = none
  tasks.cancel_when_with(edit printed, serve, last => {
    while relay.progressed.wait_until(forever, () => is_newly_finished(last)) {
      last = final_tally()
      Console.print(current_report())
    }
  })

  if printed is none or printed != final_tally() { Console.print(current_report()) }
}

fn is_newly_finished(printed: Tally?) -> Bool { final_tally() is some(tally) and tally != printed }

// Returns none if the campaign isn't finished.
fn final_tally() -> Tally? {
  shared_state.read(Shared, state => {
    if not state.campaign.is_finished() { return none }
    Tally { findings: state.campaign.findings.size, set_aside: state.campaign.set_aside.size }
  })
}

fn current_report() -> Text {
  shared_state.read(Shared, state => report.report(state.campaign))
}
