// Whose fault it is when a client sends ahead, or a message is too large for the relay.
import random
import server/scenarios
import ../samples { entry_for, hex }
import ./drafts { flag_text, flag_variation, has_unknown_option, options_ping, options_text, pong }
import ./stage { dial_server, hang_up_both, play_campaign, play_requests, receive, send }

const pipelined_text = options_text.replace("2 pong", "2 pong\n  3 get u8\n  4 got\n  5 alert")
  + "\n  client get\n  server got"

const got = hex("04 0000")

// The client sends `request` and `get` in one write. The server answers both, unless it's brittle
// and is sent an unknown option.
fn report_on_pipeline(draft: Str, request: [u8], is_brittle: Bool, get: fn(Int) -> u8) -> Text {
  play_requests(
    draft,
    run => [concat([request, [3, 0, 1, get(run)]])],
    received => if is_brittle and has_unknown_option(received) { [] } else { pong + got },
    max_runs: 200,
  ).report
}

test "a server isn't blamed when the client changes what it sends ahead" with scenarios {
  draft = pipelined_text.replace("ping Options", "ping u8 reserved 0x80")
  report = report_on_pipeline(draft, hex("01 0001 00"), false, run => u8(Int(run is 3 | 5 | 6)))
  expect report.starts_with("Finished")
  expect report.contains("The server: 0 failed, 0 unclear, 1 tolerated")
}

test "a server isn't blamed when what the client sends ahead changes at random" with scenarios {
  var rng = random.new(each(0..5))
  report = report_on_pipeline(pipelined_text, options_ping, false, _ => u8(Int(rng.below(10) < 4)))
  expect report.contains("The server: 0 failed")
}

test "if what the client sends ahead changes for good, the new exchange is tested" with scenarios {
  report = report_on_pipeline(pipelined_text, options_ping, false, run => u8(Int(run >= 3)))
  expect report.contains("The server: 0 failed, 0 unclear, 17 tolerated")
  expect report.lines()[1].starts_with("The plain exchange changed at `get`")
}

test "a field that the client changes ahead in every varied run is named as the reason"
    with scenarios {
  draft = pipelined_text.replace("ping Options", "ping u8 reserved 0x80")
  report = report_on_pipeline(draft, hex("01 0001 00"), false, run => u8(Int(run is 3 | 5 | 7)))
  expect report.starts_with("Finished after 7 runs.")
  expect entry_for(report, flag_variation).lines() == [
    "  unclear {flag_variation}",
    "            the client changed `get` before the rewrite was answered",
  ]
}

test "a server that hangs up on a client which sends ahead is still blamed" with scenarios {
  expect report_on_pipeline(pipelined_text, options_ping, true, _ => 0)
    .contains("The server: 7 failed, 0 unclear, 10 tolerated")
}

test "a silent server is blamed when its client gives up with an alert" with scenarios {
  report = play_campaign(pipelined_text, _ => {
    dial_server("server")
    _ = send("client", options_ping)
    if has_unknown_option(receive("server")) {
      _ = send("client", hex("05 0000"))
    } else {
      _ = send("server", pong)
      _ = send("client", hex("03 0001 00"))
      _ = send("server", got)
    }

    hang_up_both(first: :client)
  })

  expect report.contains("The server: 7 failed, 0 unclear, 10 tolerated")
  expect report.count("the server didn't send `pong` in time") == 7
}

// A draft whose messages can be too large for the relay. `line` is added to the stream.
fn wide_text(line: Str) -> Text {
  flag_text.replace("u16", "u32").replace("2 pong u8", "2 pong bytes\n  {line}")
}

const wide_ping = hex("01 00000001 00")
const wide_pong = hex("02 00000000")
const too_large_reason = "unexpectedly sent a message that's too large for the relay to parse"

test "an answer that's too large for the relay fails if it's over its `max-size` too"
    with scenarios {
  played = play_requests(
    wide_text("max-size 2000000"),
    _ => [wide_ping],
    received => if received == wide_ping { wide_pong } else { hex("02 00200000") },
  )
  expect entry_for(played.report, flag_variation).lines()[..2] == [
    "  FAILED  {flag_variation}",
    "            the server {too_large_reason}, and over its `max-size`",
  ]
}

test "padding that's too large for the relay fails a plain run" with scenarios {
  played = play_requests(
    wide_text("allow padding 9"),
    _ => [hex("09 00100001"), wide_ping],
    _ => wide_pong,
  )
  expect played.report.lines()[1] == "In the latest plain run, the client {too_large_reason}."
}
