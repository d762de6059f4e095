import ./run { Run }
import ./samples { hex, record_and_plan, tiny_draft }

// The server doesn't answer if flag 2 is set, and the client quits if just flag 1 is.
fn report_after(runs: Int, ask: Str = "01 01 00", answers: [Str] = ["02 01 07"]) -> Text {
  var state = Campaign(Frozen.of(tiny_draft()))
  for i in 0..runs {
    var exchange = Run(state.draft, state.next_trial())
    flags = exchange.receive(:client, hex(ask))[2]
    if flags != 2 {
      _ = exchange.receive(:server, hex(answers[i % answers.size]))
    }

    if flags != 1 { _ = exchange.receive(:client, hex("03 00")) }
    record_and_plan(edit state, exchange.finish())
  }

  report(state)
}

test "a finished report has each finding under the side that received it" {
  expect report_after(11) == """
    Finished after 11 runs.

    The client: 0 failed, 0 unclear, 0 tolerated

    The server: 1 failed, 1 unclear, 1 tolerated
      FAILED  step 1, ask: reserved bits 0x02 of `flags` set
                the server didn't send `answer` in time
                original  010100
                rewritten 010102
      unclear step 1, ask: reserved bits 0x01 of `flags` set
                the client didn't send `bye` in time, though it wasn't the one sent the variation
      ok      step 1, ask: reserved bits 0x03 of `flags` set

    Not varied:
      step 2, answer: the description allows it no other form
      step 3, bye: the server sends nothing afterward that would show how it coped
    """
}

test "an unfinished report says what the relay is waiting for" {
  expect report_after(0).starts_with("Unfinished after 0 runs. Waiting for the same plain exchange")
  expect report_after(2).starts_with("Unfinished after 2 runs, with 3 variations to go.\n")
  expect report_after(4, answers: [""]).lines()[1]
    == "In the latest plain run, the server didn't send `answer` in time."
  expect report_after(4, answers: ["02 01 07", "02 01 08"]).lines()[1]
    == "In the latest plain run, `answer` changed (if it may, mark it `varies`)."
}

test "a failure that hasn't been confirmed is only suspected" {
  expect report_after(4).lines()[1]
    == "Suspected, but not yet confirmed: step 1, ask: reserved bits 0x02 of `flags` set:"
      + " the server didn't send `answer` in time."
  expect not report_after(7).contains("FAILED")
}

test "a message that couldn't be parsed isn't passed off as tested" {
  expect report_after(2, ask: "01 02 0000")
    .lines()
    .has(
      "  step 1, ask: it couldn't be parsed, and passed through"
        + " (in Ask, there are bytes after its last field)"
    )
}

expect preview(List.filled(49, u8(1))) == "{"01".repeat(48)}... (49 bytes)"
