// When the report is printed, and what it warns of.
import server/scenarios { checkpoint, send_sigterm }
import ../samples { hex }
import ./drafts { flag_pong, options_text, ping, ping_text, pong }
import ./stage { play_request, play_run, read_report, report_on_server, with_draft, with_relay }

test "a whole campaign is printed once, and served" with scenarios {
  with_relay(() => {
    since = checkpoint()
    for i in 0..10 { _ = play_run("{i}", fatal: 2) }
    expect since.output().starts_with("Finished after 9 runs.")
    expect read_report().contains("""
      The server: 1 failed, 0 unclear, 2 tolerated
        FAILED  step 1, ask: reserved bits 0x02 of `flags` set
                  the server hung up without sending `answer`
      """)
    send_sigterm()
    expect since.output().count("Finished") == 1
  })
}

fn play_answered_runs(count: Int, request: Str) {
  for _ in 0..count { _ = play_request([hex(request)], _ => flag_pong) }
}

test "a finished report is printed again only if a change of the exchange adds to it"
    with scenarios {
  with_draft(options_text.replace("2 pong", "2 pong u8"), "", () => {
    first = checkpoint()
    play_answered_runs(20, "01 0003 010161")
    expect first.output().count("Finished") == 1 and first.output().contains(" 10 tolerated")

    second = checkpoint()
    play_answered_runs(20, "01 0009 010161 020107 030102")
    expect second.output().count("Finished") == 1 and second.output().contains(" 17 tolerated")
    expect second.output().contains("The plain exchange changed at `ping.mode`")

    third = checkpoint()
    play_answered_runs(5, "01 0009 010162 020107 030102")
    expect read_report().contains("The plain exchange changed at `ping.name`")
    send_sigterm()
    expect third.output() == "" and third.exit_codes() == [0]
  })
}

test "the report warns of a plain run that failed, unless none had succeeded yet" with scenarios {
  (bad_run, second_line) =
    each((1, ""), (2, "1 of 3 plain runs failed, so a FAILED entry may be chance."))
  report =
    report_on_server(ping_text, ping, [], (run, _) => [if run == bad_run { [] } else { pong }])
  expect report.contains("The server: 0 failed, 0 unclear, 7 tolerated")
  expect report.lines()[1] == second_line
}
