// Sides that send without waiting, which mustn't pass for answering.
import server/scenarios { close, connect_to, wait }
import ../samples { hex }
import ../side { PerSide, Side }
import ./drafts { options_ping, options_text, pong }
import ./stage { hang_up_both, play_campaign, read_report, receive, send, with_draft }

const greeting_text = options_text.replace("ping", "hello").replace("pong", "hi")

// Each side sends as soon as it dials. The server sends `ack` for an unvaried `hello`, and hangs
// up.
fn report_on_greetings(draft: Str, first: Side, ack: [u8]) -> Text {
  play_campaign(draft, max_runs: 100, _ => {
    var arrived = PerSide<List<u8>> { client: [], server: [] }
    for side in [first, first.other()] {
      if side is :server { connect_to("server", 7000) }
      arrived.of(side).append(send(side.name, if side is :server { pong } else { options_ping }))
    }

    for side in Side.all { arrived.of(side).append(receive(side.name)) }
    expect arrived.client == pong
    if arrived.server == options_ping { _ = send("server", ack) }
    hang_up_both(first: :server)
  })
}

test "a greeting that came before the client dialed doesn't answer its rewrite" with scenarios {
  report = report_on_greetings(greeting_text, :server, [])
  expect report.contains("The server: 0 failed, 17 unclear, 0 tolerated")
  expect report.count("or came too late to be answered") == 17
}

test "a step after the greeting answers a rewrite, whichever side dials first" with scenarios {
  draft = greeting_text.replace("2 hi", "2 hi\n  3 ack") + "\n  server ack"
  expect report_on_greetings(draft, each(Side.all), hex("03 0000"))
    .contains("The server: 17 failed, 0 unclear, 0 tolerated")
}

// What a receiver sends before its answer.
table Opening | bytes: Str {
  nothing     | ""
  ignorable   | "09 02 0000"
  greeting    | "03 02 0000"
}

type EarlySize = Int where 0 <= it <= 7

test "an answer only counts if none of it had come when its pair began" (
  receiver: Side,
  first: Side,
  opening: Opening,
  early_size: EarlySize,
  waits_in_line: Bool,
) with scenarios {
  sender = receiver.other()
  draft = "messages tag u8 length u8\n 1 ask u8 reserved 1\n 2 answer u8\n 3 greeting u16"
    + (if opening is :greeting {
      "\nexchange\n {receiver.name} greeting"
    } else {
      "\n allow unknown 9\nexchange"
    })
    + "\n {sender.name} ask\n {receiver.name} answer"
  (ask, part) = (hex("01 01 00"), hex("{opening.bytes} 02 01 07"))
  early = part.first_items(early_size)

  // A message whose header is cut short may be the answer.
  may_be_answer = early.size > hex(opening.bytes).size or early == [9]

  // If they wait in line, each pair dials while the one before it is still open.
  dial_order = if waits_in_line { [first, first.other()] } else { [receiver, sender] }
  with_draft(draft, "", () => {
    for i in 0..5 {
      if i > 0 and not waits_in_line { close_pair(i - 1) }
      for side in dial_order {
        if side is :server { connect_to("server {i}", 7000) }
        _ = send("{side.name} {i}", if side == receiver { early } else { ask })
      }

      if i > 0 and waits_in_line { close_pair(i - 1) }
      _ = send("{receiver.name} {i}", part[early.size..])
    }

    report = read_report()
    expect report.contains("\n  ok ") == not may_be_answer
    expect not report.contains("chance") and not report.contains("Suspected")
  })
}

fn close_pair(number: Int) {
  for side in Side.all { close("{side.name} {number}") }
  wait(100ms)
}
