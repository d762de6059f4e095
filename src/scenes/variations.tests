// Which unknown fields and padding reach the receiver.
import server/scenarios
import ../samples { hex }
import ./drafts { flag_pong, flag_text, options_ping, options_text, pong }
import ./stage { Played, play_requests, report_on_server }

// A draft with three ranges of unknown tags. `middle` has the line for the second.
fn ranges_text(middle: Str) -> Text {
  """
    fields Options tag u8 length u8
      1 name bytes
      allow unknown 10..99
      {middle}
      allow unknown 200..255
    messages tag u8 length u16
      1 ping Options
      2 pong
    exchange
      client ping
      server pong
    """
}

const named_ping = hex("01 0003  01 01 61")

// The tag of each field in a `ping` of that draft.
fn option_tags(message: [u8]) -> List<u8> {
  var tags = List<u8>(), at = 3
  while at < message.size {
    tags.push(message[at])
    at += 2 + Int(message[at + 1])
  }

  tags
}

test "a server that refuses one range of unknown tags fails at both of its ends" with scenarios {
  draft = ranges_text("allow unknown 120..130")
  report = report_on_server(draft, named_ping, [], (_, received) => {
    [if option_tags(received).any(tag => 120 <= tag <= 130) { [] } else { pong }]
  })

  expect report.contains("The server: 2 failed, 0 unclear, 8 tolerated")
  for (label, tag) in [("FAILED ", 120), ("FAILED ", 130), ("ok     ", 99), ("ok     ", 200)] {
    expect report.contains("{label} step 1, ping: unknown field with tag {tag}\n")
  }

  expect report.contains("rewritten 0100087803a5a5a5010161\n")
}

test "the ends of a range pass over a known tag, and go last if they have to" with scenarios {
  var seen = List<List<u8>>()
  draft = ranges_text("allow unknown 120..130 at-end\n  120 extra bytes")
  report = report_on_server(draft, named_ping, [], (_, received) => {
    seen.push(option_tags(received))
    [pong]
  })

  expect report.contains("The server: 0 failed, 0 unclear, 10 tolerated")
  expect report.contains("with tag 121\n") and report.contains("with tag 130\n")
  expect seen.has([1, 121]) and seen.has([1, 130]) and not seen.any(tags => tags.has(120))
}

// The record in `ping` has these `limits`, and the client pads it with four zeros.
fn play_padded_record(limits: Str) -> Played {
  draft =
    "record P\n  a u8\n  allow padding\n  {limits}\n" + flag_text.replace("u8 reserved 0x80", "P")
  play_requests(draft, _ => [hex("01 0005 07 00000000")], _ => flag_pong)
}

test "a record's added padding follows the sender's" with scenarios {
  expect play_padded_record("").rewrites().map(bytes => bytes.size - 3) == [6, 8, 205, 1005, 20_005]
}

test "a record gets no padding if the sender's has taken it to its `max-size`" with scenarios {
  played = play_padded_record("max-size 5")
  expect played.rewrites().is_empty()
  expect played.report.contains("step 1, ping: the description allows it no other form")
}

test "padding only passes over a repeat for a limit further out if there's alignment"
    with scenarios {
  is_aligned = each(false, true)
  draft = """
    fields E tag u8 length u8
      1 a bytes
      allow padding 0
    fields M tag u8 length varint
      1 e E
      max-size 69
    messages tag u8 length u8
      1 ping M
      2 pong
      {if is_aligned { "align 2" } else { "" }}
    exchange
      client ping
      server pong
    """
  field = "013a {"07".repeat(58)}"
  played = play_requests(draft, _ => [hex("01 40  013c {field}  0100")], _ => hex("02 00"))
  in_first = hex("01 42  013e 0000 {field}  0100")
  in_second = hex("01 45  013c {field}  0105 0003000000  00")
  expect played.rewrites() == if is_aligned { [in_second, in_first] } else { [in_first] }
}

test "each block may have a `max-size` of its own" with scenarios {
  draft = options_text
    .replace("u8\n  1", "u8\n  max-size 2000\n  1")
    .replace("2 pong", "2 pong\n  max-size 50")
  played = play_requests(draft, _ => [options_ping], _ => pong)
  expect played.report.starts_with("Finished") and played.received.all(bytes => bytes.size <= 50)
}
