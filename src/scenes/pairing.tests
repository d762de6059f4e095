// Waiting in line, and connections that give up there.
import tasks
import server/scenarios { close, connect_to, wait, write_bytes }
import ../samples { hex }
import ../side { Side }
import ./stage { dial_server, is_closed, play_run, read_report, receive, send, with_relay }

test "bytes pass both ways, even those sent before the other side dialed in" with scenarios {
  with_relay(() => {
    expect send("client", "GET / HTTP/1.1\r\n\r\n") == []
    connect_to("server", 7000)
    expect receive("server") == "GET / HTTP/1.1\r\n\r\n"
    _ = send("server", "what?")
    expect receive("client") == "what?"
    close("client")
    expect is_closed("server")
  })
}

test "a pair that stalls makes way for the next" with scenarios {
  with_relay(() => {
    dial_server("server 1")
    dial_server("server 2")
    _ = send("client 1", "one")
    _ = send("client 2", "two")
    expect receive("server 1") == "one" and receive("server 2") == []
    wait(5s)
    expect is_closed("client 1") and is_closed("server 1")
    expect receive("server 2") == "two"
  })
}

test "a connection that leaves while it waits isn't paired" with scenarios {
  with_relay(() => {
    _ = receive("probe")
    close("probe")
    _ = send("client", "real")
    connect_to("server", 7000)
    expect receive("server") == "real"
  })
}

test "a connection that sent something before it left keeps its place for a time limit"
    with scenarios {
  with_relay(() => {
    _ = send("client 1", "one")
    close("client 1")
    _ = send("client 2", "two")
    (delay, expected) = each((4s, "one"), (6s, "two"))
    wait(delay)
    connect_to("server", 7000)
    expect receive("server") == expected
  })
}

test "clients that dial in at once each reach one server" with scenarios {
  with_relay(() => {
    heard = simulate(only: [], () => {
      _ = tasks.map_index(3, i => send("client {i}", "from {i}"))
      tasks.map_index(3, i => {
        connect_to("server {i}", 7000)
        write_bytes("server {i}", [], 20s).bytes().utf8_lossy()
      })
    })

    expect heard.sorted() == ["from 0", "from 1", "from 2"]
  })
}

// One side dials in, sends `bytes` and gives up, before the other has dialed in. They still arrive.
fn abandon_run(name: Str, side: Side, bytes: [u8]) {
  (quitter, peer) = ("quitter {name}", "peer {name}")
  connect_to(if side is :server { quitter } else { peer }, 7000)
  _ = send(quitter, bytes)
  close(quitter)
  wait(100ms)
  expect receive(peer) == bytes
  close(peer)
}

test "a crash is blamed even if the client gives up once while the server restarts" with scenarios {
  with_relay(() => {
    for i in 0..9 {
      has_crashed = not play_run("{i}", fatal: 2)
      if has_crashed { abandon_run("{i}", :client, hex("01 01 00")) }
    }

    expect read_report().contains("The server: 1 failed, 0 unclear, 2 tolerated")
  })
}

// A connection that gives up before the run numbered `at`. It has sent some of its part, and
// perhaps then a complaint that the draft doesn't describe.
data Quitter { at: u8, side: Side, size: u8, complains: Bool }
type Quitters = List<Quitter> where it.size <= 3

test "connections that give up while they wait change nothing in the report" (quitters: Quitters)
    with scenarios {
  with_relay(() => {
    for i in 0..9 {
      for j, quitter in quitters {
        if quitter.at % 9 != i { continue }
        part = hex(if quitter.side is :client { "01 01 00  03 00" } else { "02 01 07" })
        bytes = if quitter.complains {
          concat([part[..if quitter.size % 2 == 0 { 3 } else { part.size }], [9, 0]])
        } else {
          copy part[..1 + quitter.size % (part.size - 1)]
        }

        abandon_run("{j}", quitter.side, bytes)
      }

      _ = play_run("{i}", fatal: 2)
    }

    report = read_report()
    expect report.starts_with("Finished after 9 runs.\n\n")
    expect report.contains("The server: 1 failed, 0 unclear, 2 tolerated")
  })
}

test "a side that closes its sending side after its whole part is still tested" with scenarios {
  with_relay(() => {
    for i in 0..2 { _ = play_run("{i}", fatal: 9) }
    _ = send("client", hex("01 01 00  03 00"))
    close("client")
    wait(100ms)
    connect_to("server", 7000)
    expect receive("server") == hex("01 01 01  03 00")
  })
}
