// Starting the relay, and refusing to. The tests of a running relay are in scenes/.
import server/scenarios
import ./samples { frames_text, stun_text }
import ./scenes/drafts { flag_text, marker_in_record_text, marker_text, options_text, ping_text }
import ./scenes/stage { arguments, read_report, with_draft }

fn expect_refusal(draft: Str, line: Int, problem: Str = "") {
  scenarios.run(main, autostart: false, files: [("tiny.draft", draft)], () => {
    result = scenarios.run_command(arguments)
    expect result.exit_code == 2 and result.stderr.contains("line {line}:")
    expect result.stderr.contains(problem)
  })
}

test "a bad description stops the relay from starting" with scenarios {
  scenarios.run(main, autostart: false, files: [("tiny.draft", "record R\n a u9")], () => {
    result = scenarios.run_command(arguments)
    expect result.exit_code == 2
    expect result.stderr.contains("line 2") and result.stderr.contains("`u9` isn't a number format")
  })
}

test "a bad header or alignment stops the relay from starting" with scenarios {
  (draft, before, after, line) = each(
    (frames_text, "  tag u8\n  flags", "  flags", 1),
    (frames_text, "flags u8 reserved 0x03", "flags varint", 3),
    (frames_text, "0x03", "0x03 added 1", 3),
    (frames_text, "0xffff", "0xff", 6),
    (frames_text, "channel", "name", 14),
    (frames_text, "name bytes", "name bytes\n  allow filler 0", 12),
    (stun_text, "align 4", "align 3", 9),
    (stun_text, "  align 4\n", "", 10),
  )
  expect_refusal(draft.replace(before, after), line)
}

test "a second `last`, or one on a message or in a record, is refused" with scenarios {
  (draft, field, line) = each(
    (marker_text, "3 zone u8", 5),
    (marker_text, "2 pong", 11),
    (marker_in_record_text, "options Options length u16", 10),
  )
  expect_refusal(draft.replace(field, "{field} last"), line)
}

test "a second `max-size` in one block is refused, even if the two agree" with scenarios {
  record = "record B\n  a u8\n  allow padding\n  max-size 2\n  max-size 1000\n"
  expect_refusal(record + ping_text.replace("ping bytes", "ping B"), 5)
  expect_refusal(options_text.replace("2 pong", "2 pong\n  max-size 50\n  max-size 50"), 12)
}

test "the stream can't allow any order, anything at its end or a range of padding" with scenarios {
  (line, problem) = each(
    ("allow any-order", "the order of the messages is the exchange's"),
    ("allow unknown 8..9 at-end", "the stream has no end"),
    ("allow padding 8..9", "padding has just one tag"),
  )
  expect_refusal(flag_text.replace("exchange", "  {line}\nexchange"), 4, problem)
}

test "a record can't be named `messages`" with scenarios {
  expect_refusal("record messages\n{flag_text}", 1, "`messages` already has a meaning")
}

test "a record's fields may be named `varies` and `length`" with scenarios {
  with_draft("record R\n  varies u8 varies\n  length bytes length u8\n{flag_text}", "", () => {
    expect read_report().starts_with("Unfinished after 0 runs.")
  })
}

test "the exit code is 2 for a timeout of 0, or a draft that doesn't exist" with scenarios {
  command = each("{arguments} --timeout 0s", arguments.replace("tiny", "missing"))
  scenarios.run(main, autostart: false, files: [("tiny.draft", flag_text)], () => {
    expect scenarios.run_command(command).exit_code == 2
  })
}

test "the exit code is 1 if the client's port is in use" with scenarios {
  scenarios.run(main, autostart: false, files: [("tiny.draft", flag_text)], () => {
    scenarios.listen_at("another program", 8090)
    expect scenarios.run_command(arguments).exit_code == 1
  })
}
