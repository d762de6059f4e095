// Runs the real main on a simulated network and clock, and plays the two sides against it. The
// other files in this folder are the scenes, by subject.
import server/scenarios { checkpoint, close, connect_to, wait, write_bytes }
import ../main
import ../samples { hex, tiny_text }
import ../side { Side }

pub const arguments = "--draft tiny.draft --client 127.0.0.1:8090 --server 127.0.0.1:7000"

pub fn with_relay(scene: fn()) { with_options("", scene) }

pub fn with_options(options: Str, scene: fn()) { with_draft(tiny_text, options, scene) }

pub fn with_draft(text: Str, options: Str, scene: fn()) {
  scenarios.run(
    main.main,
    settings: "{arguments} --report 127.0.0.1:7001 {options}".words().list(),
    files: [("tiny.draft", text)],
    scene,
  )
}

// Sends bytes on the named connection, and returns what has arrived there.
pub fn send(connection: Str, bytes: [u8]) -> List<u8> {
  write_bytes(connection, bytes, 100ms).bytes()
}

pub fn receive(connection: Str) -> List<u8> { send(connection, []) }

pub fn is_closed(connection: Str) -> Bool { write_bytes(connection, [], 100ms).is_closed() }

pub fn dial_server(connection: Str) {
  connect_to(connection, 7000)
  expect receive(connection) == []
}

pub fn read_report() -> Text {
  connect_to("report", 7001)
  receive("report").utf8_lossy()
}

// Plays both sides of one run. The server hangs up if it's sent the flags `fatal`, and then this
// returns false.
pub fn play_run(name: Str, fatal: u8) -> Bool {
  (client, server) = ("client {name}", "server {name}")
  _ = send(client, hex("01 01 00"))
  connect_to(server, 7000)
  copes = receive(server)[2] != fatal
  if copes {
    _ = send(server, hex("02 01 07"))
    expect receive(client) == hex("02 01 07")
    _ = send(client, hex("03 00"))
    expect receive(server) == hex("03 00")
  }

  close(server)
  expect is_closed(client)
  close(client)
  copes
}

// Plays runs until the campaign has finished, or for `max_runs`, and returns its report. `play`
// plays both sides of one run. It's given the run's number, counting from 1 as the report does.
pub fn play_campaign(draft: Str, play: fn(Int), max_runs: Int = 50) -> Text {
  var report = ""
  with_draft(draft, "--timeout 1m", () => {
    since = checkpoint()
    for run in 1..=max_runs {
      play(run)
      if since.output().contains("Finished") { break }
    }

    report = read_report()
  })

  report
}

// Ends a run, in which the connections are named after their sides.
pub fn hang_up_both(first: Side) {
  close(first.name)
  close(first.other().name)
  wait(100ms)
}

// In each run the client sends `request`, reads once, sends `farewell` and hangs up. `serve` is
// given the run's number and all that has reached the server, and returns its answers. There's a
// pause after the first.
pub fn report_on_server(
  draft: Str,
  request: [u8],
  farewell: [u8],
  serve: fn(Int, [u8]) -> List<List<u8>>,
) -> Text {
  play_campaign(draft, run => {
    _ = send("client", request)
    connect_to("server", 7000)
    var received = receive("server")
    _ = send("server", serve(run, received)[0])
    _ = send("client", farewell)
    received.append(receive("server"))
    _ = send("server", serve(run, received)[1..].join([]))
    hang_up_both(first: :client)
  })
}

// `received` has what reached the server in each run.
pub data Played { report: Text, received: List<List<u8>> }

// Plays one run, and returns what reached the server. The client sends its request in these pieces,
// and hangs up once the server has sent what `serve` returns.
pub fn play_request(pieces: [List<u8>], serve: fn([u8]) -> List<u8>) -> List<u8> {
  dial_server("server")
  for piece in pieces { _ = send("client", piece) }
  received = receive("server")
  _ = send("server", serve(received))
  hang_up_both(first: :server)
  received
}

// Plays a campaign of such runs. `request` is given the run's number.
pub fn play_requests(
  draft: Str,
  request: fn(Int) -> List<List<u8>>,
  serve: fn([u8]) -> List<u8>,
  max_runs: Int = 50,
) -> Played {
  var received = List<List<u8>>()
  report = play_campaign(draft, run => received.push(play_request(request(run), serve)), max_runs)
  Played { report, received }
}

// What reached the server in the run that tried this variation, if all of them were tolerated.
pub fn Played.rewrite(self, name: Str) -> List<u8> {
  tolerated = @report.lines().filter_map(line => line.strip_prefix("  ok      step 1, "))
  @received[@received.size - tolerated.size + (tolerated.find(name) else panic("not tolerated"))]
}

// What reached the server in each varied run, if the client always sent the same.
pub fn Played.rewrites(self) -> List<List<u8>> { @received.filter(bytes => bytes != @received[0]) }
