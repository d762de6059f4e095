// Drafts with headers, whole lengths and alignment.
import server/scenarios
import ../samples { framed_ping, frames_text, hex, stun_text }
import ./stage { Played, play_requests }

// `user` is that attribute's length, value and alignment bytes. Each run has another ID.
fn play_stun(draft: Str, user: Str, accepts: fn([u8]) -> Bool) -> Played {
  play_requests(
    draft,
    run => [hex("0001 0010 2112a442 {run.hex(24)}  0006 {user}  0024 0004 00000001")],
    request => if accepts(request) { hex("0101 0000") + request[4..20] } else { [] },
  )
}

fn without_id(request: [u8]) -> List<u8> { concat([request[..8], request[20..]]) }

test "a careful STUN server tolerates every variation" with scenarios {
  played = play_stun(stun_text, "0003 616e6e 00", _ => true)
  expect played.report.contains("The server: 0 failed, 0 unclear, 11 tolerated")
  expect without_id(played.rewrite("request: 3-byte unknown field first"))
    == hex("0001 0018 2112a442  8000 0003 a5a5a5 00  0006 0003 616e6e 00  0024 0004 00000001")
  expect without_id(played.rewrite("request: nonzero alignment bytes"))
    == hex("0001 0010 2112a442  0006 0003 616e6e a5  0024 0004 00000001")
  for i, request in played.received { expect request[8..20] == hex((i + 1).hex(24)) }
}

test "a STUN request with no alignment bytes has one variation fewer" with scenarios {
  expect play_stun(stun_text, "0004 616e6e61", _ => true).report
    .contains("The server: 0 failed, 0 unclear, 10 tolerated")
}

test "a STUN server that can't skip an unknown attribute's alignment bytes fails" with scenarios {
  report = play_stun(stun_text, "0003 616e6e 00", request => {
    var at = 20
    while request.be16(at) is some(tag) and request.be16(at + 2) is some(length) {
      if tag >= 0x8000 and length % 4 != 0 { return false }
      at += 4 + Int(length).round_up(4)
    }

    true
  }).report

  expect report.contains("The server: 4 failed, 0 unclear, 7 tolerated")
  expect report.lines().filter_map(line => line.strip_prefix("  FAILED  step 1, request: ")) == [
    "3-byte unknown field first",
    "3-byte unknown field in the middle",
    "3-byte unknown field last",
    "unknown field with the highest tag",
  ]
}

test "the client's own alignment bytes stay with their attribute" with scenarios {
  played = play_stun(stun_text, "0003 616e6e 07", _ => true)
  expect played.report.contains("The server: 0 failed, 0 unclear, 11 tolerated")
  expect played.received.filter(request => not request.contains(hex("616e6e 07")))
    == [played.rewrite("request: nonzero alignment bytes")]
}

test "a request passes through if its alignment bytes have to be zeros and aren't" with scenarios {
  played = play_stun(stun_text.replace("allow any-alignment", ""), "0003 616e6e 07", _ => true)
  expect played.report.starts_with("Finished after 2 runs.")
  expect played.report.contains("The server: 0 failed, 0 unclear, 0 tolerated")
  expect played.report.contains("Not varied:\n  step 1, request: it couldn't be parsed")
  for i, request in played.received {
    id = (i + 1).hex(24)
    expect request == hex("0001 0010 2112a442 {id}  0006 0003 616e6e 07  0024 0004 00000001")
  }
}

const framed_pong = hex("ffff 0006 02 07")

test "a careful server tolerates every variation of headers with whole lengths" with scenarios {
  played = play_requests(frames_text, _ => [framed_ping], _ => framed_pong)
  expect played.report.contains("The server: 0 failed, 0 unclear, 16 tolerated")
  expect played.report.count("step 1, the stream: ") == 7
  expect played.rewrite("the stream: 3-byte unknown message first")
    == hex("ffff 0009 f0 00 a5a5a5") + framed_ping
  expect played.rewrite("ping: 3-byte unknown field first")
    == hex("ffff 0010 01 07  80 00 06 a5a5a5  01 40 04 61")
  expect played.rewrite("ping: reserved bits 0x03 of `name.flags` set")
    == hex("ffff 000a 01 07  01 43 04 61")
}

test "a server that answers on the channel of an unknown message fails" with scenarios {
  report = play_requests(
    frames_text,
    _ => [framed_ping],
    received => { concat([framed_pong[..5], received[5..6]]) },
  ).report
  expect report.contains("The server: 7 failed, 0 unclear, 9 tolerated")
  expect report.count("the server answered differently, at `pong.channel`\n") == 7
}

test "a server that answers every frame, even an unknown one, fails" with scenarios {
  report = play_requests(
    frames_text,
    _ => [framed_ping],
    received => {
      var answers = List<u8>(), at = 0
      while received.be16(at + 2) is some(length) {
        answers.extend(framed_pong)
        at += length
      }

      answers
    },
  ).report
  expect report.contains("The server: 7 failed, 0 unclear, 9 tolerated")
  expect report.count("the server unexpectedly sent `pong`\n") == 7
}

test "a frame on the wrong channel, or shorter than its header, passes through" with scenarios {
  (frame, fault) = each(
    ("ffff 000a 01 08  01 40 04 61", "didn't send the expected `ping.channel`"),
    ("ffff 0005 01 07  61", "unexpectedly sent an unreadable tag or length"),
  )
  played = play_requests(frames_text, _ => [hex(frame)], _ => framed_pong)
  expect played.received.all(bytes => bytes == hex(frame))
  expect played.report.contains("the client {fault}")
}

const varint_text = """
  header Head
    tag u8
    length varint whole
  record Ping
    text bytes 60
    allow padding
  messages header Head
    1 ping Ping
    2 pong
    align 4
    allow long-numbers
  exchange
    client ping
    server pong
  """

test "a whole varint counts its own width, and the stream stays aligned" with scenarios {
  text = "61".repeat(60)
  piece_size = each(64, 1)
  played = play_requests(
    varint_text,
    _ => hex("01 3e {text} 0000").chunks(piece_size).map(piece => copy piece),
    _ => hex("02 02 0000"),
  )
  expect played.report.contains("The server: 0 failed, 0 unclear, 7 tolerated")
  for (name, length, size) in [
    ("ping: 1-byte padding at the end", "3f", 64),
    ("ping: 3-byte padding at the end", "4042", 68),
    ("ping: 200-byte padding at the end", "4107", 264),
    ("ping: 1000-byte padding at the end", "4427", 1064),
    ("ping: 20000-byte padding at the end", "80004e61", 20068),
    ("the stream: length of `ping` in a longer form", "403f", 64),
    ("the stream: length of `ping` in its longest form", "c000000000000045", 72),
  ] {
    var expected = hex("01 {length} {text}")
    expected.grow_to(size, 0)
    expect played.rewrite(name) == expected
  }
}
