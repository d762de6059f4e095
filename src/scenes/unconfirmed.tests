// Failures that are never confirmed, as when the exchange changes or the server stays broken.
import server/scenarios
import ../samples { entry_for, hex }
import ./drafts {
  flag_ping, flag_pong, flag_text, flag_variation, hang_up_reason, has_unknown_option, options_ping,
  options_text, pong, three_options,
}
import ./stage { play_campaign, play_request, play_requests, report_on_server }

test "a variation that fails just once is unclear, with that failure" with scenarios {
  var has_hung_up = false
  played = play_requests(
    flag_text,
    _ => [flag_ping],
    received => {
      if received == flag_ping or has_hung_up { return flag_pong }
      has_hung_up = true
      []
    },
  )

  expect entry_for(played.report, flag_variation).lines() == [
    "  unclear {flag_variation}",
    "            it failed, but passed when it was tried again",
    "            latest failure: {hang_up_reason}",
  ]
}

test "a variation after which every run fails is listed as having no verdict" with scenarios {
  var is_broken = false
  played = play_requests(
    flag_text,
    _ => [flag_ping],
    received => {
      is_broken = is_broken or received != flag_ping
      if is_broken { [] } else { flag_pong }
    },
  )

  expect played.report.contains(
    "\nNo verdict yet, after a failure:\n  {flag_variation}\n    unconfirmed: {hang_up_reason}\n"
  )
}

test "a variation that has failed in two exchanges isn't ok in the first" with scenarios {
  var hang_ups = 0
  played = play_requests(
    flag_text,
    _ => [flag_ping],
    received => {
      if received != flag_ping and hang_ups < 2 {
        hang_ups += 1
        return []
      }

      if hang_ups == 1 { hex("02 0001 01") } else { flag_pong }
    },
  )

  expect played.rewrites().size == 3
  expect entry_for(played.report, flag_variation).lines() == [
    "  unclear {flag_variation}",
    "            it passed, but had failed in another exchange",
    "            latest failure: {hang_up_reason}",
  ]
}

// The server hangs up on an unknown option in version 2. The client then sends version 1 for this
// many runs.
fn report_on_fallback(runs: Int) -> Text {
  draft = options_text
    .replace("messages", "record Ping\n  version u8\n  options Options\nmessages")
    .replace("ping Options", "ping Ping")
  var hung_up_in: Int? = none
  play_campaign(draft, max_runs: 120, run => {
    version = if hung_up_in is some(latest) and run <= latest + runs { "01" } else { "02" }
    _ = play_request([hex("01 000a {version} {three_options}")], received => {
      if received[3] != 2 or not has_unknown_option(received) { return pong }
      hung_up_in = run
      []
    })
  })
}

test "a failure isn't cleared by a pass after the client has fallen back" with scenarios {
  report = report_on_fallback(runs: 1000)
  expect report.contains("The server: 0 failed, 1 unclear, 16 tolerated")
  expect entry_for(report, "ping.options: 3-byte unknown field first").lines() == [
    "  unclear step 1, ping.options: 3-byte unknown field first",
    "            it passed, but had failed in another exchange",
    "            latest failure: {hang_up_reason}",
  ]
  expect report.lines()[1].starts_with("The plain exchange changed at `ping.version`")
}

test "a client that falls back for one run at a time doesn't hide the hang-ups" with scenarios {
  report = report_on_fallback(runs: 1)
  expect report.contains("The server: 0 failed, 7 unclear, 10 tolerated")
  for heading in report.lines().filter(line => line.starts_with("  unclear")) {
    entry = entry_for(report, heading)
    expect entry.contains("`ping.version` changed") and entry.contains(hang_up_reason)
  }
}

test "a server that hangs up is blamed if its client never falls back" with scenarios {
  report = report_on_fallback(runs: 0)
  expect report.contains("The server: 7 failed, 0 unclear, 10 tolerated")
  expect not report.contains("changed")
}

// The server gives the `usual` answer until its first unknown option, and `broken` from then on.
fn report_on_breakage(draft: Str, usual: Str, broken: Str) -> Text {
  var is_broken = false
  play_requests(
    draft,
    _ => [options_ping],
    received => {
      is_broken = is_broken or has_unknown_option(received)
      hex(if is_broken { broken } else { usual })
    },
    max_runs: 30,
  ).report
}

test "a variation that changes the server's answer for good isn't ok" with scenarios {
  draft = options_text.replace("2 pong", "2 pong u8")
  report = report_on_breakage(draft, "02 0001 00", "02 0001 01")
  expect report.contains("The server: 0 failed, 1 unclear, 16 tolerated")
  expect entry_for(report, "ping: 3-byte unknown field first").lines() == [
    "  unclear step 1, ping: 3-byte unknown field first",
    "            it passed, but had failed in another exchange",
    "            latest failure: the server answered differently, at `pong`",
  ]
  expect report.lines()[1].starts_with("The plain exchange changed at `pong`")
}

test "a variation that breaks the server for good is named" with scenarios {
  report = report_on_breakage(options_text, "02 0000", "")
  expect report.starts_with("Unfinished after 30 runs")
  expect report.contains("The server: 0 failed, 0 unclear, 5 tolerated")
  expect entry_for(report, "ping: 3-byte unknown field first").lines()
    == ["  step 1, ping: 3-byte unknown field first", "    unconfirmed: {hang_up_reason}"]
}

test "a failure in an outage is cleared by a pass in the same exchange" with scenarios {
  report = report_on_server(options_text, options_ping, [], (run, _) => {
    [if 5 <= run <= 12 { [] } else { pong }]
  })

  expect report.contains("The server: 0 failed, 0 unclear, 17 tolerated")
  expect report.lines()[1].ends_with("may be chance.") and not report.contains("hung up")
}
