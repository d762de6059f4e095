// Drafts with an end marker.
import server/scenarios
import ../samples { hex }
import ./drafts { marker_in_record_text, marker_text, pong }
import ./stage { Played, play_requests }

const marked_ping = "01 000b 010161 020107 030102 0900"

// The server hangs up if anything follows `end` in the options, whose length is at `length_at`.
fn play_marked(draft: Str, request: Str, length_at: Int = 1, alignment: Int = 1) -> Played {
  play_requests(
    draft,
    _ => [hex(request)],
    received => {
      var options =
        received[length_at + 2..][..Int(received.be16(length_at) else panic("cut short"))]
      while options is [tag, length, ..] {
        is_end = tag == 9
        options = options[(2 + Int(length)).round_up(alignment)..]
        if is_end and not options.is_empty() { return [] }
      }

      pong
    },
  )
}

test "a server that insists on its end marker tolerates every variation" with scenarios {
  played = play_marked(marker_text, marked_ping)
  expect played.report.contains("The server: 0 failed, 0 unclear, 17 tolerated")
  expect not played.report.contains("`end`")
  for (name, expected) in [
    ("fields in reverse order", "01 000b 030102 020107 010161 0900"),
    ("`name` moved last", "01 000b 020107 030102 010161 0900"),
    ("3-byte unknown field in the middle", "01 0010 010161 8003a5a5a5 020107 030102 0900"),
    ("3-byte unknown field last", "01 0010 010161 020107 030102 8003a5a5a5 0900"),
    ("3-byte padding last", "01 0010 010161 020107 030102 0003000000 0900"),
  ] {
    expect played.rewrite("ping: {name}") == hex(expected)
  }
}

test "a server that insists on its end marker is blamed if that isn't marked `last`"
    with scenarios {
  expect play_marked(marker_text.replace(" last", ""), marked_ping).report
    .contains("The server: 7 failed, 0 unclear, 12 tolerated")
}

test "a block whose end marker is missing is varied up to its end" with scenarios {
  played = play_marked(marker_text, "01 0009 010161 020107 030102")
  expect played.report.contains("The server: 0 failed, 0 unclear, 17 tolerated")
  expect played.rewrite("ping: 3-byte unknown field last")
    == hex("01 000e 010161 020107 030102 8003a5a5a5")
}

test "one field and an end marker have no middle" with scenarios {
  report = play_marked(marker_text, "01 0005 010161 0900").report
  expect report.contains("The server: 0 failed, 0 unclear, 10 tolerated")
  expect not report.contains("in the middle")
}

test "an end marker by itself follows whatever is added" with scenarios {
  played = play_marked(marker_text, "01 0002 0900")
  expect played.report.contains("The server: 0 failed, 0 unclear, 8 tolerated")
  expect played.rewrite("ping: 3-byte unknown field first") == hex("01 0007 8003a5a5a5 0900")
}

test "an end marker may have reserved bits and alignment bytes" with scenarios {
  draft = marker_text.replace("end last", "end u8 reserved 0x80 last\n  align 4")
  played = play_marked(draft, "01 0010 01016100 02010700 03010200 09010500", alignment: 4)
  expect played.report.contains("The server: 0 failed, 0 unclear, 18 tolerated")
  expect played.rewrite("ping: reserved bits 0x80 of `end` set")
    == hex("01 0010 01016100 02010700 03010200 09018500")
  expect played.rewrite("ping: 3-byte unknown field last")
    == hex("01 0018 01016100 02010700 03010200 8003a5a5a5000000 09010500")
}

test "a record's padding may follow the block that an end marker closes" with scenarios {
  played =
    play_marked(marker_in_record_text, "01 000d 000b 010161 020107 030102 0900", length_at: 3)
  expect played.report.contains("The server: 0 failed, 0 unclear, 22 tolerated")
  expect played.rewrite("ping: 1-byte padding at the end")
    == hex("01 000e 000b 010161 020107 030102 0900 00")
}

test "a message with something after its end marker passes through" with scenarios {
  request = hex(each("01 0005 0900 010161", "01 0004 0900 8000", "01 0004 0900 0900"))
  played = play_requests(marker_text, _ => [request], _ => pong)
  expect played.received == [request, request]
  expect played.report.starts_with("Finished after 2 runs.")
  expect played.report.contains("The server: 0 failed, 0 unclear, 0 tolerated")
  expect played.report.contains("Not varied:\n  step 1, ping: it couldn't be parsed")
}
