// These tests run the real main on a simulated network and clock.
import random
import tasks
import server/scenarios { checkpoint, close, connect_to, send_sigterm, wait, write_bytes }
import ./samples { entry_for, framed_ping, frames_text, hex, stun_text, tiny_text }
import ./side { PerSide }

const arguments = "--draft tiny.draft --client 127.0.0.1:8090 --server 127.0.0.1:7000"

fn with_relay(scene: fn()) { with_options("", scene) }

fn with_options(options: Str, scene: fn()) { with_draft(tiny_text, options, scene) }

fn with_draft(text: Str, options: Str, scene: fn()) {
  scenarios.run(
    main,
    settings: "{arguments} --report 127.0.0.1:7001 {options}".words().list(),
    files: [("tiny.draft", text)],
    scene,
  )
}

// Sends bytes on the named connection, and returns what has arrived there.
fn send(connection: Str, bytes: [u8]) -> List<u8> { write_bytes(connection, bytes, 100ms).bytes() }

fn receive(connection: Str) -> List<u8> { send(connection, []) }

fn is_closed(connection: Str) -> Bool { write_bytes(connection, [], 100ms).is_closed() }

fn dial_server(connection: Str) {
  connect_to(connection, 7000)
  expect receive(connection) == []
}

test "bytes pass both ways, even those sent before the other side dialed in" with scenarios {
  with_relay(() => {
    expect send("client", "GET / HTTP/1.1\r\n\r\n") == []
    connect_to("server", 7000)
    expect receive("server") == "GET / HTTP/1.1\r\n\r\n"
    _ = send("server", "what?")
    expect receive("client") == "what?"
    close("client")
    expect is_closed("server")
  })
}

test "a pair that stalls makes way for the next" with scenarios {
  with_relay(() => {
    dial_server("server 1")
    dial_server("server 2")
    _ = send("client 1", "one")
    _ = send("client 2", "two")
    expect receive("server 1") == "one" and receive("server 2") == []
    wait(5s)
    expect is_closed("client 1") and is_closed("server 1")
    expect receive("server 2") == "two"
  })
}

test "a connection that leaves while it waits isn't paired" with scenarios {
  with_relay(() => {
    _ = receive("probe")
    close("probe")
    _ = send("client", "real")
    connect_to("server", 7000)
    expect receive("server") == "real"
  })
}

test "one that sent something before it left keeps its place for one time limit" with scenarios {
  with_relay(() => {
    _ = send("client 1", "one")
    close("client 1")
    _ = send("client 2", "two")
    (delay, expected) = each((4s, "one"), (6s, "two"))
    wait(delay)
    connect_to("server", 7000)
    expect receive("server") == expected
  })
}

test "clients that dial in at once each reach one server" with scenarios {
  with_relay(() => {
    heard = simulate(only: [], () => {
      _ = tasks.map_index(3, i => send("client {i}", "from {i}"))
      tasks.map_index(3, i => {
        connect_to("server {i}", 7000)
        write_bytes("server {i}", [], 20s).bytes().utf8_lossy()
      })
    })

    expect heard.sorted() == ["from 0", "from 1", "from 2"]
  })
}

test "a shutdown doesn't wait for a pair or for those in line" with scenarios {
  with_relay(() => {
    dial_server("server")
    _ = send("client 1", "one")
    _ = send("client 2", "two")
    since = checkpoint()
    send_sigterm()
    expect since.exit_codes() == [0]
    expect checkpoint().at - since.at < 1000
  })
}

fn read_report() -> Text {
  connect_to("report", 7001)
  receive("report").utf8_lossy()
}

// Plays both sides of one run. The server hangs up if it's sent the flags `fatal`, and then this
// returns false.
fn play_run(name: Str, fatal: u8) -> Bool {
  (client, server) = ("client {name}", "server {name}")
  _ = send(client, hex("01 01 00"))
  connect_to(server, 7000)
  copes = receive(server)[2] != fatal
  if copes {
    _ = send(server, hex("02 01 07"))
    expect receive(client) == hex("02 01 07")
    _ = send(client, hex("03 00"))
    expect receive(server) == hex("03 00")
  }

  close(server)
  expect is_closed(client)
  close(client)
  copes
}

test "a whole campaign is printed once, and served" with scenarios {
  with_relay(() => {
    since = checkpoint()
    for i in 0..10 { _ = play_run("{i}", fatal: 2) }
    expect since.output().starts_with("Finished after 9 runs.")
    expect read_report().contains("""
      The server: 1 failed, 0 unclear, 2 tolerated
        FAILED  step 1, ask: reserved bits 0x02 of `flags` set
                  the server hung up without sending `answer`
      """)
    send_sigterm()
    expect since.output().count("Finished") == 1
  })
}

const ping_text = """
  messages tag u8 length u16
    1 ping bytes
    2 pong
    3 alert
    4 bye
    allow unknown 0xf0..0xff
  exchange
    client ping
    server pong
  """

const ping = hex("01 0001 61")
const pong = hex("02 0000")
const alert = hex("03 0000")
const bye = hex("04 0000")

// The tag of each message in `bytes`, under the draft above.
fn tags_in(bytes: [u8]) -> List<u8> {
  var tags = List<u8>(), at = 0
  while at < bytes.size {
    tags.push(bytes[at])
    at += 3 + Int(bytes.be16(at + 1) else panic("cut short"))
  }

  tags
}

// Plays runs until the campaign has finished, or for `max_runs`, and returns its report. `play`
// plays both sides of one run. It's given the run's number, counting from 1 as the report does.
fn play_campaign(draft: Str, play: fn(Int), max_runs: Int = 50) -> Text {
  var report = ""
  with_draft(draft, "--timeout 1m", () => {
    since = checkpoint()
    for run in 1..=max_runs {
      play(run)
      if since.output().contains("Finished") { break }
    }

    report = read_report()
  })

  report
}

// Ends a run, in which the connections are named after their sides.
fn hang_up_both(first: Side) {
  close(first.name)
  close(first.other().name)
  wait(100ms)
}

// In each run the client sends `request`, reads once, sends `farewell` and hangs up. `serve` is
// given the run's number and all that has reached the server, and returns its answers. There's a
// pause after the first.
fn report_on_server(
  draft: Str,
  request: [u8],
  farewell: [u8],
  serve: fn(Int, [u8]) -> List<List<u8>>,
) -> Text {
  play_campaign(draft, run => {
    _ = send("client", request)
    connect_to("server", 7000)
    var received = receive("server")
    _ = send("server", serve(run, received)[0])
    _ = send("client", farewell)
    received.append(receive("server"))
    _ = send("server", serve(run, received)[1..].join([]))
    hang_up_both(first: :client)
  })
}

test "a server that answers an unknown message as well as the real one fails" with scenarios {
  is_slow = each(false, true)
  report = report_on_server(ping_text, ping, [], (_, received) => {
    answers = tags_in(received).map(_ => pong)
    if is_slow { answers } else { [answers.join([])] }
  })

  expect report.contains("The server: 7 failed, 0 unclear, 0 tolerated")
  expect report.count("the server unexpectedly sent `pong`\n") == 7
}

test "so does one that answers the unknown message, and objects to the real one" with scenarios {
  report = report_on_server(ping_text, ping, [], (_, received) => {
    if tags_in(received).size > 1 { [pong, alert] } else { [pong] }
  })

  expect report.contains("The server: 7 failed, 0 unclear, 0 tolerated")
  expect report.count("the server unexpectedly sent `alert`\n") == 7
}

test "so does one that answers everything, even if plain runs have a spare answer" with scenarios {
  report = report_on_server(ping_text, ping, bye, (_, received) => tags_in(received).map(_ => pong))
  expect report.contains("The server: 7 failed, 0 unclear, 0 tolerated")
}

test "a usual goodbye, a missing one and an ignorable message are all tolerated" with scenarios {
  (plain, varied) = each((bye, bye), (bye, List<u8>()), (List<u8>(), hex("f0 0000")))
  report = report_on_server(ping_text, ping, [], (_, received) => {
    [pong, if received == ping { plain } else { varied }]
  })

  expect report.contains("The server: 0 failed, 0 unclear, 7 tolerated")
}

test "the report warns of a plain run that failed, unless none had succeeded yet" with scenarios {
  (bad_run, second_line) =
    each((1, ""), (2, "1 of 3 plain runs failed, so a FAILED entry may be chance."))
  report =
    report_on_server(ping_text, ping, [], (run, _) => [if run == bad_run { [] } else { pong }])
  expect report.contains("The server: 0 failed, 0 unclear, 7 tolerated")
  expect report.lines()[1] == second_line
}

// A draft with three ranges of unknown tags. `middle` has the line for the second.
fn ranges_text(middle: Str) -> Text {
  """
    fields Options tag u8 length u8
      1 name bytes
      allow unknown 10..99
      {middle}
      allow unknown 200..255
    messages tag u8 length u16
      1 ping Options
      2 pong
    exchange
      client ping
      server pong
    """
}

const named_ping = hex("01 0003  01 01 61")

// The tag of each field in a `ping` of that draft.
fn option_tags(message: [u8]) -> List<u8> {
  var tags = List<u8>(), at = 3
  while at < message.size {
    tags.push(message[at])
    at += 2 + Int(message[at + 1])
  }

  tags
}

test "a server that refuses one range of unknown tags fails at both of its ends" with scenarios {
  draft = ranges_text("allow unknown 120..130")
  report = report_on_server(draft, named_ping, [], (_, received) => {
    [if option_tags(received).any(tag => 120 <= tag <= 130) { [] } else { pong }]
  })

  expect report.contains("The server: 2 failed, 0 unclear, 8 tolerated")
  for (label, tag) in [("FAILED ", 120), ("FAILED ", 130), ("ok     ", 99), ("ok     ", 200)] {
    expect report.contains("{label} step 1, ping: unknown field with tag {tag}\n")
  }

  expect report.contains("rewritten 0100087803a5a5a5010161\n")
}

test "the ends of a range pass over a known tag, and go last if they have to" with scenarios {
  var seen = List<List<u8>>()
  draft = ranges_text("allow unknown 120..130 at-end\n  120 extra bytes")
  report = report_on_server(draft, named_ping, [], (_, received) => {
    seen.push(option_tags(received))
    [pong]
  })

  expect report.contains("The server: 0 failed, 0 unclear, 10 tolerated")
  expect report.contains("with tag 121\n") and report.contains("with tag 130\n")
  expect seen.has([1, 121]) and seen.has([1, 130]) and not seen.any(tags => tags.has(120))
}

// One side dials in, sends `bytes` and gives up, before the other has dialed in. They still arrive.
fn abandon_run(name: Str, side: Side, bytes: [u8]) {
  (quitter, peer) = ("quitter {name}", "peer {name}")
  connect_to(if side is :server { quitter } else { peer }, 7000)
  _ = send(quitter, bytes)
  close(quitter)
  wait(100ms)
  expect receive(peer) == bytes
  close(peer)
}

test "a crash is blamed even if the client gives up once while the server restarts" with scenarios {
  with_relay(() => {
    for i in 0..9 {
      has_crashed = not play_run("{i}", fatal: 2)
      if has_crashed { abandon_run("{i}", :client, hex("01 01 00")) }
    }

    expect read_report().contains("The server: 1 failed, 0 unclear, 2 tolerated")
  })
}

// A connection that gives up before the run numbered `at`. It has sent some of its part, and
// perhaps then a complaint that the draft doesn't describe.
data Quitter { at: u8, side: Side, size: u8, complains: Bool }
type Quitters = List<Quitter> where it.size <= 3

test "connections that give up while they wait change nothing in the report" (quitters: Quitters)
    with scenarios {
  with_relay(() => {
    for i in 0..9 {
      for j, quitter in quitters {
        if quitter.at % 9 != i { continue }
        part = hex(if quitter.side is :client { "01 01 00  03 00" } else { "02 01 07" })
        bytes = if quitter.complains {
          concat([part[..if quitter.size % 2 == 0 { 3 } else { part.size }], [9, 0]])
        } else {
          copy part[..1 + quitter.size % (part.size - 1)]
        }

        abandon_run("{j}", quitter.side, bytes)
      }

      _ = play_run("{i}", fatal: 2)
    }

    report = read_report()
    expect report.starts_with("Finished after 9 runs.\n\n")
    expect report.contains("The server: 1 failed, 0 unclear, 2 tolerated")
  })
}

test "one that has said its whole part and closed its sending side is still tested" with scenarios {
  with_relay(() => {
    for i in 0..2 { _ = play_run("{i}", fatal: 9) }
    _ = send("client", hex("01 01 00  03 00"))
    close("client")
    wait(100ms)
    connect_to("server", 7000)
    expect receive("server") == hex("01 01 01  03 00")
  })
}

test "a shutdown prints the report so far, without the run that it cut short" with scenarios {
  with_relay(() => {
    for i in 0..2 { _ = play_run("{i}", fatal: 9) }
    dial_server("server")
    _ = send("client", hex("01 01 00"))
    since = checkpoint()
    send_sigterm()
    expect since.output().starts_with("Unfinished after 2 runs, with 3 variations to go.")
  })
}

test "a shutdown doesn't drop a run that was already decided" with scenarios {
  with_relay(() => {
    dial_server("server")
    _ = send("client", hex("01 01 00  03 00"))
    _ = send("server", hex("02 01 07"))
    since = checkpoint()
    send_sigterm()
    expect since.output().starts_with("Unfinished after 1 run.")
  })
}

test "a varied run isn't decided while its receiver may still send too much" with scenarios {
  with_relay(() => {
    for i in 0..2 { _ = play_run("{i}", fatal: 9) }
    dial_server("server")
    _ = send("client", hex("01 01 00  03 00"))
    _ = send("server", hex("02 01 07"))
    (ending, expected) = each(
      ("nothing", "Unfinished after 2 runs, with 3 variations to go.\n\n"),
      ("hang-up", "Unfinished after 3 runs, with 2 variations to go.\n\n"),
      ("answer", "Unfinished after 3 runs, with 3 variations to go.\nSuspected"),
    )
    if ending == "hang-up" { close("server") }
    if ending == "answer" { _ = send("server", hex("02 01 07")) }
    wait(100ms)
    since = checkpoint()
    send_sigterm()
    expect since.output().starts_with(expected)
  })
}

test "part of a message is passed on when its sender leaves or time runs out" with scenarios {
  with_relay(() => {
    dial_server("server")
    _ = send("client", hex("01 05 00"))
    expect receive("server") == []
    if each(true, false) { close("client") } else { wait(5s) }
    expect receive("server") == hex("01 05 00")
  })
}

test "a shutdown passes on the part of a message that's held from each side" with scenarios {
  with_relay(() => {
    dial_server("server")
    (from_client, from_server) = each(("01", ""), ("", "02 01"), ("01 05 00", "02"))
    _ = send("client", hex(from_client))
    _ = send("server", hex(from_server))
    send_sigterm()
    expect receive("server") == hex(from_client) and receive("client") == hex(from_server)
  })
}

test "a shutdown lets a slow reader catch up" with scenarios {
  with_relay(() => {
    dial_server("server")
    junk = List.filled_by(150_000, i => u8(9 + i % 241))
    _ = send("client", junk)
    (_, received) = tasks.all(send_sigterm, () => {
      _ = tasks.sleep(1s)
      receive("server")
    })

    expect received.size == junk.size and received == junk
  })
}

type Ending = client_leaves | server_leaves | timeout | shutdown
type Piece = List<u8> where it.size <= 4
type Pieces = List<(Side, Piece)> where it.size <= 6

test "however a run ends, each side that's still there gets all that the other sent" (
  pieces: Pieces,
  ending: Ending,
) with scenarios {
  with_relay(() => {
    dial_server("server")
    expect receive("client") == []
    var sent = PerSide<List<u8>> { client: [], server: [] }, received = copy sent
    for (side, piece) in pieces {
      bytes = piece.map(byte => byte % 4)  // These are the draft's tags, and short lengths.
      sent.of(side).extend(bytes)
      received.of(side).append(send(side.name, bytes))
    }

    match ending {
      :client_leaves => close("client")
      :server_leaves => close("server")
      :timeout => wait(5s)
      :shutdown => send_sigterm()
    }

    if ending is not :client_leaves { expect received.client + receive("client") == sent.server }
    if ending is not :server_leaves { expect received.server + receive("server") == sent.client }
  })
}

test "a long time limit isn't cut short by the listener's own" with scenarios {
  with_options("--timeout 10m", () => {
    _ = send("client", hex("01 01"))
    wait(90s)
    dial_server("server")
    wait(90s)
    _ = send("client", hex("00"))
    expect receive("server") == hex("01 01 00")
  })
}

test "a side that pauses its reading within a long time limit loses nothing" with scenarios {
  with_options("--timeout 10m", () => {
    dial_server("server")
    junk = List.filled_by(150_000, i => u8(9 + i % 241))
    _ = send("client", junk)
    wait(90s)
    received = receive("server")
    expect received.size == junk.size and received == junk
  })
}

type Seconds = Int where 3 <= it <= 300

test "under any time limit, either side may pause its reading or sending for nearly all of it" (
  limit: Seconds,
  sender: Side,
  pauses_reading: Bool,
) with scenarios {
  with_options("--timeout {limit}s", () => {
    dial_server("server")
    expect receive("client") == []
    junk = List.filled(100_000, u8(9))
    at = if pauses_reading { junk.size } else { 1 }
    _ = send(sender.name, junk[..at])
    wait(Duration.from_seconds(limit - 2))
    _ = send(sender.name, junk[at..])
    expect receive(sender.other().name).size == junk.size
  })
}

test "each step has its own time limit" with scenarios {
  with_relay(() => {
    dial_server("server")
    expect receive("client") == []
    for (sender, receiver, bytes) in [
      ("client", "server", "01 01 00"),
      ("server", "client", "02 01 07"),
      ("client", "server", "03 00"),
    ] {
      wait(4s)
      _ = send(sender, hex(bytes))
      expect receive(receiver) == hex(bytes)
    }

    wait(5s)
    expect read_report().starts_with("Unfinished after 1 run.")
    expect not read_report().contains("In the latest plain run")
  })
}

test "chatter earns no more time" with scenarios {
  with_relay(() => {
    dial_server("server")
    _ = send("client", hex("01 09"))
    wait(4s)
    _ = send("client", hex("00"))
    wait(1s)
    expect receive("server") == hex("01 09 00") and is_closed("client")
  })
}

// `received` has what reached the server in each run.
data Played { report: Text, received: List<List<u8>> }

// Plays one run, and returns what reached the server. The client sends its request in these pieces,
// and hangs up once the server has sent what `serve` returns.
fn play_request(pieces: [List<u8>], serve: fn([u8]) -> List<u8>) -> List<u8> {
  dial_server("server")
  for piece in pieces { _ = send("client", piece) }
  received = receive("server")
  _ = send("server", serve(received))
  hang_up_both(first: :server)
  received
}

// Plays a campaign of such runs. `request` is given the run's number.
fn play_requests(
  draft: Str,
  request: fn(Int) -> List<List<u8>>,
  serve: fn([u8]) -> List<u8>,
  max_runs: Int = 50,
) -> Played {
  var received = List<List<u8>>()
  report = play_campaign(draft, run => received.push(play_request(request(run), serve)), max_runs)
  Played { report, received }
}

// What reached the server in the run that tried this variation, if all of them were tolerated.
fn Played.rewrite(self, name: Str) -> List<u8> {
  tolerated = @report.lines().filter_map(line => line.strip_prefix("  ok      step 1, "))
  @received[@received.size - tolerated.size + (tolerated.find(name) else panic("not tolerated"))]
}

// `user` is that attribute's length, value and alignment bytes. Each run has another ID.
fn play_stun(draft: Str, user: Str, accepts: fn([u8]) -> Bool) -> Played {
  play_requests(
    draft,
    run => [hex("0001 0010 2112a442 {run.hex(24)}  0006 {user}  0024 0004 00000001")],
    request => if accepts(request) { hex("0101 0000") + request[4..20] } else { [] },
  )
}

fn without_id(request: [u8]) -> List<u8> { concat([request[..8], request[20..]]) }

test "a careful STUN server tolerates every variation" with scenarios {
  played = play_stun(stun_text, "0003 616e6e 00", _ => true)
  expect played.report.contains("The server: 0 failed, 0 unclear, 11 tolerated")
  expect without_id(played.rewrite("request: 3-byte unknown field first"))
    == hex("0001 0018 2112a442  8000 0003 a5a5a5 00  0006 0003 616e6e 00  0024 0004 00000001")
  expect without_id(played.rewrite("request: nonzero alignment bytes"))
    == hex("0001 0010 2112a442  0006 0003 616e6e a5  0024 0004 00000001")
  for i, request in played.received { expect request[8..20] == hex((i + 1).hex(24)) }
}

test "there's one fewer if the request has no alignment bytes" with scenarios {
  expect play_stun(stun_text, "0004 616e6e61", _ => true).report
    .contains("The server: 0 failed, 0 unclear, 10 tolerated")
}

test "one that can't skip the alignment bytes of an unknown attribute fails" with scenarios {
  report = play_stun(stun_text, "0003 616e6e 00", request => {
    var at = 20
    while request.be16(at) is some(tag) and request.be16(at + 2) is some(length) {
      if tag >= 0x8000 and length % 4 != 0 { return false }
      at += 4 + Int(length).round_up(4)
    }

    true
  }).report

  expect report.contains("The server: 4 failed, 0 unclear, 7 tolerated")
  expect report.lines().filter_map(line => line.strip_prefix("  FAILED  step 1, request: ")) == [
    "3-byte unknown field first",
    "3-byte unknown field in the middle",
    "3-byte unknown field last",
    "unknown field with the highest tag",
  ]
}

test "the client's own alignment bytes stay with their attribute" with scenarios {
  played = play_stun(stun_text, "0003 616e6e 07", _ => true)
  expect played.report.contains("The server: 0 failed, 0 unclear, 11 tolerated")
  expect played.received.filter(request => not request.contains(hex("616e6e 07")))
    == [played.rewrite("request: nonzero alignment bytes")]
}

test "unless they have to be zeros, and then the request passes through" with scenarios {
  played = play_stun(stun_text.replace("allow any-alignment", ""), "0003 616e6e 07", _ => true)
  expect played.report.starts_with("Finished after 2 runs.")
  expect played.report.contains("The server: 0 failed, 0 unclear, 0 tolerated")
  expect played.report.contains("Not varied:\n  step 1, request: it couldn't be parsed")
  for i, request in played.received {
    id = (i + 1).hex(24)
    expect request == hex("0001 0010 2112a442 {id}  0006 0003 616e6e 07  0024 0004 00000001")
  }
}

const framed_pong = hex("ffff 0006 02 07")

test "a careful server tolerates every variation of headers with whole lengths" with scenarios {
  played = play_requests(frames_text, _ => [framed_ping], _ => framed_pong)
  expect played.report.contains("The server: 0 failed, 0 unclear, 16 tolerated")
  expect played.report.count("step 1, the stream: ") == 7
  expect played.rewrite("the stream: 3-byte unknown message first")
    == hex("ffff 0009 f0 00 a5a5a5") + framed_ping
  expect played.rewrite("ping: 3-byte unknown field first")
    == hex("ffff 0010 01 07  80 00 06 a5a5a5  01 40 04 61")
  expect played.rewrite("ping: reserved bits 0x03 of `name.flags` set")
    == hex("ffff 000a 01 07  01 43 04 61")
}

test "one that answers on the channel of an unknown message fails" with scenarios {
  report = play_requests(
    frames_text,
    _ => [framed_ping],
    received => { concat([framed_pong[..5], received[5..6]]) },
  ).report
  expect report.contains("The server: 7 failed, 0 unclear, 9 tolerated")
  expect report.count("the server answered differently, at `pong.channel`\n") == 7
}

test "so does one that answers every frame" with scenarios {
  report = play_requests(
    frames_text,
    _ => [framed_ping],
    received => {
      var answers = List<u8>(), at = 0
      while received.be16(at + 2) is some(length) {
        answers.extend(framed_pong)
        at += length
      }

      answers
    },
  ).report
  expect report.contains("The server: 7 failed, 0 unclear, 9 tolerated")
  expect report.count("the server unexpectedly sent `pong`\n") == 7
}

test "a frame on the wrong channel, or shorter than its header, passes through" with scenarios {
  (frame, fault) = each(
    ("ffff 000a 01 08  01 40 04 61", "didn't send the expected `ping.channel`"),
    ("ffff 0005 01 07  61", "unexpectedly sent an unreadable tag or length"),
  )
  played = play_requests(frames_text, _ => [hex(frame)], _ => framed_pong)
  expect played.received.all(bytes => bytes == hex(frame))
  expect played.report.contains("the client {fault}")
}

const varint_text = """
  header Head
    tag u8
    length varint whole
  record Ping
    text bytes 60
    allow padding
  messages header Head
    1 ping Ping
    2 pong
    align 4
    allow long-numbers
  exchange
    client ping
    server pong
  """

test "a whole varint counts its own width, and the stream stays aligned" with scenarios {
  text = "61".repeat(60)
  piece_size = each(64, 1)
  played = play_requests(
    varint_text,
    _ => hex("01 3e {text} 0000").chunks(piece_size).map(piece => copy piece),
    _ => hex("02 02 0000"),
  )
  expect played.report.contains("The server: 0 failed, 0 unclear, 7 tolerated")
  for (name, length, size) in [
    ("ping: 1-byte padding at the end", "3f", 64),
    ("ping: 3-byte padding at the end", "4042", 68),
    ("ping: 200-byte padding at the end", "4107", 264),
    ("ping: 1000-byte padding at the end", "4427", 1064),
    ("ping: 20000-byte padding at the end", "80004e61", 20068),
    ("the stream: length of `ping` in a longer form", "403f", 64),
    ("the stream: length of `ping` in its longest form", "c000000000000045", 72),
  ] {
    var expected = hex("01 {length} {text}")
    expected.grow_to(size, 0)
    expect played.rewrite(name) == expected
  }
}

// With `options_ping` it has 17 variations, of which 7 add an unknown option.
const options_text = """
  fields Options tag u8 length u8
    1 name bytes
    2 mode u8
    3 zone u8
    allow any-order
    allow unknown 0x80..0xff
    allow padding 0
  messages tag u8 length u16
    1 ping Options
    2 pong
  exchange
    client ping
    server pong
  """

const marker_text = options_text.replace("3 zone u8", "3 zone u8\n  9 end last")

const marker_in_record_text = marker_text
  .replace("messages", "record Ping\n  options Options length u16\n  allow padding\nmessages")
  .replace("ping Options", "ping Ping")

const marked_ping = "01 000b 010161 020107 030102 0900"

// The server hangs up if anything follows `end` in the options, whose length is at `length_at`.
fn play_marked(draft: Str, request: Str, length_at: Int = 1, alignment: Int = 1) -> Played {
  play_requests(
    draft,
    _ => [hex(request)],
    received => {
      var options =
        received[length_at + 2..][..Int(received.be16(length_at) else panic("cut short"))]
      while options is [tag, length, ..] {
        is_end = tag == 9
        options = options[(2 + Int(length)).round_up(alignment)..]
        if is_end and not options.is_empty() { return [] }
      }

      pong
    },
  )
}

test "a server that insists on its end marker tolerates every variation" with scenarios {
  played = play_marked(marker_text, marked_ping)
  expect played.report.contains("The server: 0 failed, 0 unclear, 17 tolerated")
  expect not played.report.contains("`end`")
  for (name, expected) in [
    ("fields in reverse order", "01 000b 030102 020107 010161 0900"),
    ("`name` moved last", "01 000b 020107 030102 010161 0900"),
    ("3-byte unknown field in the middle", "01 0010 010161 8003a5a5a5 020107 030102 0900"),
    ("3-byte unknown field last", "01 0010 010161 020107 030102 8003a5a5a5 0900"),
    ("3-byte padding last", "01 0010 010161 020107 030102 0003000000 0900"),
  ] {
    expect played.rewrite("ping: {name}") == hex(expected)
  }
}

test "it's blamed if the description doesn't say that the marker is last" with scenarios {
  expect play_marked(marker_text.replace(" last", ""), marked_ping).report
    .contains("The server: 7 failed, 0 unclear, 12 tolerated")
}

test "a block whose end marker is missing is varied up to its end" with scenarios {
  played = play_marked(marker_text, "01 0009 010161 020107 030102")
  expect played.report.contains("The server: 0 failed, 0 unclear, 17 tolerated")
  expect played.rewrite("ping: 3-byte unknown field last")
    == hex("01 000e 010161 020107 030102 8003a5a5a5")
}

test "one field and an end marker have no middle" with scenarios {
  report = play_marked(marker_text, "01 0005 010161 0900").report
  expect report.contains("The server: 0 failed, 0 unclear, 10 tolerated")
  expect not report.contains("in the middle")
}

test "an end marker by itself follows whatever is added" with scenarios {
  played = play_marked(marker_text, "01 0002 0900")
  expect played.report.contains("The server: 0 failed, 0 unclear, 8 tolerated")
  expect played.rewrite("ping: 3-byte unknown field first") == hex("01 0007 8003a5a5a5 0900")
}

test "an end marker may have reserved bits and alignment bytes" with scenarios {
  draft = marker_text.replace("end last", "end u8 reserved 0x80 last\n  align 4")
  played = play_marked(draft, "01 0010 01016100 02010700 03010200 09010500", alignment: 4)
  expect played.report.contains("The server: 0 failed, 0 unclear, 18 tolerated")
  expect played.rewrite("ping: reserved bits 0x80 of `end` set")
    == hex("01 0010 01016100 02010700 03010200 09018500")
  expect played.rewrite("ping: 3-byte unknown field last")
    == hex("01 0018 01016100 02010700 03010200 8003a5a5a5000000 09010500")
}

test "a record's padding may follow the block that an end marker closes" with scenarios {
  played =
    play_marked(marker_in_record_text, "01 000d 000b 010161 020107 030102 0900", length_at: 3)
  expect played.report.contains("The server: 0 failed, 0 unclear, 22 tolerated")
  expect played.rewrite("ping: 1-byte padding at the end")
    == hex("01 000e 000b 010161 020107 030102 0900 00")
}

test "a message with something after its end marker passes through" with scenarios {
  request = hex(each("01 0005 0900 010161", "01 0004 0900 8000", "01 0004 0900 0900"))
  played = play_requests(marker_text, _ => [request], _ => pong)
  expect played.received == [request, request]
  expect played.report.starts_with("Finished after 2 runs.")
  expect played.report.contains("The server: 0 failed, 0 unclear, 0 tolerated")
  expect played.report.contains("Not varied:\n  step 1, ping: it couldn't be parsed")
}

const three_options = "010161 020107 030102"
const options_ping = hex("01 0009 {three_options}")

// Only the relay's unknown options have these bytes.
fn has_unknown_option(received: [u8]) -> Bool { received.has(0xa5) or received.contains([0x80, 0]) }

// The server hangs up on an unknown option in version 2. The client then sends version 1 for this
// many runs.
fn report_on_fallback(runs: Int) -> Text {
  draft = options_text
    .replace("messages", "record Ping\n  version u8\n  options Options\nmessages")
    .replace("ping Options", "ping Ping")
  var hung_up_in: Int? = none
  play_campaign(draft, max_runs: 120, run => {
    version = if hung_up_in is some(latest) and run <= latest + runs { "01" } else { "02" }
    _ = play_request([hex("01 000a {version} {three_options}")], received => {
      if received[3] != 2 or not has_unknown_option(received) { return pong }
      hung_up_in = run
      []
    })
  })
}

const hang_up_reason = "the server hung up without sending `pong`"

test "a failure isn't cleared by a pass after the client has fallen back" with scenarios {
  report = report_on_fallback(runs: 1000)
  expect report.contains("The server: 0 failed, 1 unclear, 16 tolerated")
  expect entry_for(report, "ping.options: 3-byte unknown field first").lines() == [
    "  unclear step 1, ping.options: 3-byte unknown field first",
    "            it passed, but had failed in another exchange",
    "            latest failure: {hang_up_reason}",
  ]
  expect report.lines()[1].starts_with("The plain exchange changed at `ping.version`")
}

test "a client that falls back for one run at a time doesn't hide the hang-ups" with scenarios {
  report = report_on_fallback(runs: 1)
  expect report.contains("The server: 0 failed, 7 unclear, 10 tolerated")
  for heading in report.lines().filter(line => line.starts_with("  unclear")) {
    entry = entry_for(report, heading)
    expect entry.contains("`ping.version` changed") and entry.contains(hang_up_reason)
  }
}

test "with no fallback, the server fails and nothing has changed" with scenarios {
  report = report_on_fallback(runs: 0)
  expect report.contains("The server: 7 failed, 0 unclear, 10 tolerated")
  expect not report.contains("changed")
}

// The server gives the `usual` answer until its first unknown option, and `broken` from then on.
fn report_on_breakage(draft: Str, usual: Str, broken: Str) -> Text {
  var is_broken = false
  play_requests(
    draft,
    _ => [options_ping],
    received => {
      is_broken = is_broken or has_unknown_option(received)
      hex(if is_broken { broken } else { usual })
    },
    max_runs: 30,
  ).report
}

test "a variation that changes the server's answer for good isn't ok" with scenarios {
  draft = options_text.replace("2 pong", "2 pong u8")
  report = report_on_breakage(draft, "02 0001 00", "02 0001 01")
  expect report.contains("The server: 0 failed, 1 unclear, 16 tolerated")
  expect entry_for(report, "ping: 3-byte unknown field first").lines() == [
    "  unclear step 1, ping: 3-byte unknown field first",
    "            it passed, but had failed in another exchange",
    "            latest failure: the server answered differently, at `pong`",
  ]
  expect report.lines()[1].starts_with("The plain exchange changed at `pong`")
}

test "a variation that breaks the server for good is named" with scenarios {
  report = report_on_breakage(options_text, "02 0000", "")
  expect report.starts_with("Unfinished after 30 runs")
  expect report.contains("The server: 0 failed, 0 unclear, 5 tolerated")
  expect entry_for(report, "ping: 3-byte unknown field first").lines()
    == ["  step 1, ping: 3-byte unknown field first", "    unconfirmed: {hang_up_reason}"]
}

test "a failure in an outage is cleared by a pass in the same exchange" with scenarios {
  report = report_on_server(options_text, options_ping, [], (run, _) => {
    [if 5 <= run <= 12 { [] } else { pong }]
  })

  expect report.contains("The server: 0 failed, 0 unclear, 17 tolerated")
  expect report.lines()[1].ends_with("may be chance.") and not report.contains("hung up")
}

const pipelined_text = options_text.replace("2 pong", "2 pong\n  3 get u8\n  4 got\n  5 alert")
  + "\n  client get\n  server got"

const got = hex("04 0000")

// The client sends `request` and `get` in one write. The server answers both, unless it's brittle
// and is sent an unknown option.
fn report_on_pipeline(draft: Str, request: [u8], is_brittle: Bool, get: fn(Int) -> u8) -> Text {
  play_requests(
    draft,
    run => [concat([request, [3, 0, 1, get(run)]])],
    received => if is_brittle and has_unknown_option(received) { [] } else { pong + got },
    max_runs: 200,
  ).report
}

test "a server isn't blamed when the client changes what it sends ahead" with scenarios {
  draft = pipelined_text.replace("ping Options", "ping u8 reserved 0x80")
  report = report_on_pipeline(draft, hex("01 0001 00"), false, run => u8(Int(run is 3 | 5 | 6)))
  expect report.starts_with("Finished")
  expect report.contains("The server: 0 failed, 0 unclear, 1 tolerated")
}

test "nor when it does so at random" with scenarios {
  var rng = random.new(each(0..5))
  report = report_on_pipeline(pipelined_text, options_ping, false, _ => u8(Int(rng.below(10) < 4)))
  expect report.contains("The server: 0 failed")
}

test "if it does so for good, the new exchange is tested" with scenarios {
  report = report_on_pipeline(pipelined_text, options_ping, false, run => u8(Int(run >= 3)))
  expect report.contains("The server: 0 failed, 0 unclear, 17 tolerated")
  expect report.lines()[1].starts_with("The plain exchange changed at `get`")
}

test "if it does so in every varied run, the reason names the field" with scenarios {
  draft = pipelined_text.replace("ping Options", "ping u8 reserved 0x80")
  report = report_on_pipeline(draft, hex("01 0001 00"), false, run => u8(Int(run is 3 | 5 | 7)))
  expect report.starts_with("Finished after 7 runs.")
  expect entry_for(report, flag_variation).lines() == [
    "  unclear {flag_variation}",
    "            the client changed `get` before the rewrite was answered",
  ]
}

test "a server that hangs up on a client which sends ahead is still blamed" with scenarios {
  expect report_on_pipeline(pipelined_text, options_ping, true, _ => 0)
    .contains("The server: 7 failed, 0 unclear, 10 tolerated")
}

test "so is a silent one, on which the client gives up with an alert" with scenarios {
  report = play_campaign(pipelined_text, _ => {
    dial_server("server")
    _ = send("client", options_ping)
    if has_unknown_option(receive("server")) {
      _ = send("client", hex("05 0000"))
    } else {
      _ = send("server", pong)
      _ = send("client", hex("03 0001 00"))
      _ = send("server", got)
    }

    hang_up_both(first: :client)
  })

  expect report.contains("The server: 7 failed, 0 unclear, 10 tolerated")
  expect report.count("the server didn't send `pong` in time") == 7
}

const greeting_text = options_text.replace("ping", "hello").replace("pong", "hi")

// Each side sends as soon as it dials. The server sends `ack` for an unvaried `hello`, and hangs
// up.
fn report_on_greetings(draft: Str, first: Side, ack: [u8]) -> Text {
  play_campaign(draft, max_runs: 100, _ => {
    var arrived = PerSide<List<u8>> { client: [], server: [] }
    for side in [first, first.other()] {
      if side is :server { connect_to("server", 7000) }
      arrived.of(side).append(send(side.name, if side is :server { pong } else { options_ping }))
    }

    for side in Side.all { arrived.of(side).append(receive(side.name)) }
    expect arrived.client == pong
    if arrived.server == options_ping { _ = send("server", ack) }
    hang_up_both(first: :server)
  })
}

test "a greeting that came before the client dialed doesn't answer its rewrite" with scenarios {
  report = report_on_greetings(greeting_text, :server, [])
  expect report.contains("The server: 0 failed, 17 unclear, 0 tolerated")
  expect report.count("or came too late to be answered") == 17
}

test "a later step does, whichever side dials first" with scenarios {
  draft = greeting_text.replace("2 hi", "2 hi\n  3 ack") + "\n  server ack"
  expect report_on_greetings(draft, each(Side.all), hex("03 0000"))
    .contains("The server: 17 failed, 0 unclear, 0 tolerated")
}

// What a receiver sends before its answer.
table Opening | bytes: Str {
  nothing     | ""
  ignorable   | "09 02 0000"
  greeting    | "03 02 0000"
}

type EarlySize = Int where 0 <= it <= 7

test "an answer only counts if none of it had come when its pair began" (
  receiver: Side,
  first: Side,
  opening: Opening,
  early_size: EarlySize,
  waits_in_line: Bool,
) with scenarios {
  sender = receiver.other()
  draft = "messages tag u8 length u8\n 1 ask u8 reserved 1\n 2 answer u8\n 3 greeting u16"
    + (if opening is :greeting {
      "\nexchange\n {receiver.name} greeting"
    } else {
      "\n allow unknown 9\nexchange"
    })
    + "\n {sender.name} ask\n {receiver.name} answer"
  (ask, part) = (hex("01 01 00"), hex("{opening.bytes} 02 01 07"))
  early = part.first_items(early_size)

  // A message whose header is cut short may be the answer.
  may_be_answer = early.size > hex(opening.bytes).size or early == [9]

  // If they wait in line, each pair dials while the one before it is still open.
  dial_order = if waits_in_line { [first, first.other()] } else { [receiver, sender] }
  with_draft(draft, "", () => {
    for i in 0..5 {
      if i > 0 and not waits_in_line { close_pair(i - 1) }
      for side in dial_order {
        if side is :server { connect_to("server {i}", 7000) }
        _ = send("{side.name} {i}", if side == receiver { early } else { ask })
      }

      if i > 0 and waits_in_line { close_pair(i - 1) }
      _ = send("{receiver.name} {i}", part[early.size..])
    }

    report = read_report()
    expect report.contains("\n  ok ") == not may_be_answer
    expect not report.contains("chance") and not report.contains("Suspected")
  })
}

fn close_pair(number: Int) {
  for side in Side.all { close("{side.name} {number}") }
  wait(100ms)
}

test "a bad header or alignment stops the relay from starting" with scenarios {
  (draft, before, after, line) = each(
    (frames_text, "  tag u8\n  flags", "  flags", 1),
    (frames_text, "flags u8 reserved 0x03", "flags varint", 3),
    (frames_text, "0x03", "0x03 added 1", 3),
    (frames_text, "0xffff", "0xff", 6),
    (frames_text, "channel", "name", 14),
    (frames_text, "name bytes", "name bytes\n  allow filler 0", 12),
    (stun_text, "align 4", "align 3", 9),
    (stun_text, "  align 4\n", "", 10),
  )
  expect_refusal(draft.replace(before, after), line)
}

test "so does a second `last`, or one on a message or in a record" with scenarios {
  (draft, field, line) = each(
    (marker_text, "3 zone u8", 5),
    (marker_text, "2 pong", 11),
    (marker_in_record_text, "options Options length u16", 10),
  )
  expect_refusal(draft.replace(field, "{field} last"), line)
}

test "so does a second `max-size` in one block, even if the two agree" with scenarios {
  record = "record B\n  a u8\n  allow padding\n  max-size 2\n  max-size 1000\n"
  expect_refusal(record + ping_text.replace("ping bytes", "ping B"), 5)
  expect_refusal(options_text.replace("2 pong", "2 pong\n  max-size 50\n  max-size 50"), 12)
}

test "each block may have its own" with scenarios {
  draft = options_text
    .replace("u8\n  1", "u8\n  max-size 2000\n  1")
    .replace("2 pong", "2 pong\n  max-size 50")
  played = play_requests(draft, _ => [options_ping], _ => pong)
  expect played.report.starts_with("Finished") and played.received.all(bytes => bytes.size <= 50)
}

fn expect_refusal(draft: Str, line: Int, problem: Str = "") {
  scenarios.run(main, autostart: false, files: [("tiny.draft", draft)], () => {
    result = scenarios.run_command(arguments)
    expect result.exit_code == 2 and result.stderr.contains("line {line}:")
    expect result.stderr.contains(problem)
  })
}

test "a bad description stops the relay from starting" with scenarios {
  scenarios.run(main, autostart: false, files: [("tiny.draft", "record R\n a u9")], () => {
    result = scenarios.run_command(arguments)
    expect result.exit_code == 2
    expect result.stderr.contains("line 2") and result.stderr.contains("`u9` isn't a number format")
  })
}

// Its one variation sets the reserved bit of `ping`.
const flag_text = """
  messages tag u8 length u16
    1 ping u8 reserved 0x80
    2 pong u8
  exchange
    client ping
    server pong
  """

const flag_variation = "step 1, the stream: reserved bits 0x80 of `ping` set"
const flag_ping = hex("01 0001 00")
const flag_pong = hex("02 0001 00")

test "the stream can't allow any order, anything at its end or a range of padding" with scenarios {
  (line, problem) = each(
    ("allow any-order", "the order of the messages is the exchange's"),
    ("allow unknown 8..9 at-end", "the stream has no end"),
    ("allow padding 8..9", "padding has just one tag"),
  )
  expect_refusal(flag_text.replace("exchange", "  {line}\nexchange"), 4, problem)
}

test "a record can't be named `messages`" with scenarios {
  expect_refusal("record messages\n{flag_text}", 1, "`messages` already has a meaning")
}

test "a record's fields may be named `varies` and `length`" with scenarios {
  with_draft("record R\n  varies u8 varies\n  length bytes length u8\n{flag_text}", "", () => {
    expect read_report().starts_with("Unfinished after 0 runs.")
  })
}

test "the exit code is 2 for a timeout of 0, or a draft that doesn't exist" with scenarios {
  command = each("{arguments} --timeout 0s", arguments.replace("tiny", "missing"))
  scenarios.run(main, autostart: false, files: [("tiny.draft", flag_text)], () => {
    expect scenarios.run_command(command).exit_code == 2
  })
}

test "the exit code is 1 if the client's port is in use" with scenarios {
  scenarios.run(main, autostart: false, files: [("tiny.draft", flag_text)], () => {
    scenarios.listen_at("another program", 8090)
    expect scenarios.run_command(arguments).exit_code == 1
  })
}

// The record in `ping` has these `limits`, and the client pads it with four zeros.
fn play_padded_record(limits: Str) -> Played {
  draft =
    "record P\n  a u8\n  allow padding\n  {limits}\n" + flag_text.replace("u8 reserved 0x80", "P")
  play_requests(draft, _ => [hex("01 0005 07 00000000")], _ => flag_pong)
}

test "a record's added padding follows the sender's" with scenarios {
  expect play_padded_record("").rewrites().map(bytes => bytes.size - 3) == [6, 8, 205, 1005, 20_005]
}

test "a record gets no padding if the sender's has taken it to its `max-size`" with scenarios {
  played = play_padded_record("max-size 5")
  expect played.rewrites().is_empty()
  expect played.report.contains("step 1, ping: the description allows it no other form")
}

// What reached the server in each varied run, if the client always sent the same.
fn Played.rewrites(self) -> List<List<u8>> { @received.filter(bytes => bytes != @received[0]) }

test "padding only passes over a repeat for a limit further out if there's alignment"
    with scenarios {
  is_aligned = each(false, true)
  draft = """
    fields E tag u8 length u8
      1 a bytes
      allow padding 0
    fields M tag u8 length varint
      1 e E
      max-size 69
    messages tag u8 length u8
      1 ping M
      2 pong
      {if is_aligned { "align 2" } else { "" }}
    exchange
      client ping
      server pong
    """
  field = "013a {"07".repeat(58)}"
  played = play_requests(draft, _ => [hex("01 40  013c {field}  0100")], _ => hex("02 00"))
  in_first = hex("01 42  013e 0000 {field}  0100")
  in_second = hex("01 45  013c {field}  0105 0003000000  00")
  expect played.rewrites() == if is_aligned { [in_second, in_first] } else { [in_first] }
}

test "a variation that fails just once is unclear, with that failure" with scenarios {
  var has_hung_up = false
  played = play_requests(
    flag_text,
    _ => [flag_ping],
    received => {
      if received == flag_ping or has_hung_up { return flag_pong }
      has_hung_up = true
      []
    },
  )

  expect entry_for(played.report, flag_variation).lines() == [
    "  unclear {flag_variation}",
    "            it failed, but passed when it was tried again",
    "            latest failure: {hang_up_reason}",
  ]
}

test "a variation after which every run fails is listed as having no verdict" with scenarios {
  var is_broken = false
  played = play_requests(
    flag_text,
    _ => [flag_ping],
    received => {
      is_broken = is_broken or received != flag_ping
      if is_broken { [] } else { flag_pong }
    },
  )

  expect played.report.contains(
    "\nNo verdict yet, after a failure:\n  {flag_variation}\n    unconfirmed: {hang_up_reason}\n"
  )
}

test "a variation that has failed in two exchanges isn't ok in the first" with scenarios {
  var hang_ups = 0
  played = play_requests(
    flag_text,
    _ => [flag_ping],
    received => {
      if received != flag_ping and hang_ups < 2 {
        hang_ups += 1
        return []
      }

      if hang_ups == 1 { hex("02 0001 01") } else { flag_pong }
    },
  )

  expect played.rewrites().size == 3
  expect entry_for(played.report, flag_variation).lines() == [
    "  unclear {flag_variation}",
    "            it passed, but had failed in another exchange",
    "            latest failure: {hang_up_reason}",
  ]
}

// A draft whose messages can be too large for the relay. `line` is added to the stream.
fn wide_text(line: Str) -> Text {
  flag_text.replace("u16", "u32").replace("2 pong u8", "2 pong bytes\n  {line}")
}

const wide_ping = hex("01 00000001 00")
const wide_pong = hex("02 00000000")
const too_large_reason = "unexpectedly sent a message that's too large for the relay to parse"

test "an answer that's too large for the relay fails if it's over its `max-size` too"
    with scenarios {
  played = play_requests(
    wide_text("max-size 2000000"),
    _ => [wide_ping],
    received => if received == wide_ping { wide_pong } else { hex("02 00200000") },
  )
  expect entry_for(played.report, flag_variation).lines()[..2] == [
    "  FAILED  {flag_variation}",
    "            the server {too_large_reason}, and over its `max-size`",
  ]
}

test "padding that's too large for the relay fails a plain run" with scenarios {
  played = play_requests(
    wide_text("allow padding 9"),
    _ => [hex("09 00100001"), wide_ping],
    _ => wide_pong,
  )
  expect played.report.lines()[1] == "In the latest plain run, the client {too_large_reason}."
}

fn play_answered_runs(count: Int, request: Str) {
  for _ in 0..count { _ = play_request([hex(request)], _ => flag_pong) }
}

test "a finished report is printed again only if a change of the exchange adds to it"
    with scenarios {
  with_draft(options_text.replace("2 pong", "2 pong u8"), "", () => {
    first = checkpoint()
    play_answered_runs(20, "01 0003 010161")
    expect first.output().count("Finished") == 1 and first.output().contains(" 10 tolerated")

    second = checkpoint()
    play_answered_runs(20, "01 0009 010161 020107 030102")
    expect second.output().count("Finished") == 1 and second.output().contains(" 17 tolerated")
    expect second.output().contains("The plain exchange changed at `ping.mode`")

    third = checkpoint()
    play_answered_runs(5, "01 0009 010162 020107 030102")
    expect read_report().contains("The plain exchange changed at `ping.name`")
    send_sigterm()
    expect third.output() == "" and third.exit_codes() == [0]
  })
}
