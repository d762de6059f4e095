// These tests run the real main on a simulated network and clock.
import tasks
import server/scenarios { checkpoint, close, connect_to, send_sigterm, wait, write_bytes }

fn with_relay(scene: fn()) {
  scenarios.run(main, settings: ["--client", "127.0.0.1:8090", "--server", "127.0.0.1:7000"], scene)
}

// Sends bytes on the named connection, and returns what has arrived there.
fn send(connection: Str, bytes: [u8]) -> List<u8> { write_bytes(connection, bytes, 100ms).bytes() }

fn receive(connection: Str) -> List<u8> { send(connection, []) }

fn is_closed(connection: Str) -> Bool { write_bytes(connection, [], 100ms).is_closed() }

fn dial_server(connection: Str) {
  connect_to(connection, 7000)
  expect receive(connection) == []
}

test "bytes pass both ways, even those sent before the other side dialed in" with scenarios {
  with_relay(() => {
    expect send("client", "GET / HTTP/1.1\r\n\r\n") == []
    connect_to("server", 7000)
    expect receive("server") == "GET / HTTP/1.1\r\n\r\n"
    _ = send("server", "what?")
    expect receive("client") == "what?"
    close("client")
    expect is_closed("server")
  })
}

test "a pair that stalls makes way for the next" with scenarios {
  with_relay(() => {
    dial_server("server 1")
    dial_server("server 2")
    _ = send("client 1", "one")
    _ = send("client 2", "two")
    expect receive("server 1") == "one" and receive("server 2") == []
    wait(5s)
    expect is_closed("client 1") and is_closed("server 1")
    expect receive("server 2") == "two"
  })
}

test "a connection that leaves while it waits isn't paired" with scenarios {
  with_relay(() => {
    _ = receive("probe")
    close("probe")
    _ = send("client", "real")
    connect_to("server", 7000)
    expect receive("server") == "real"
  })
}

test "clients that dial in at once each reach one server" with scenarios {
  with_relay(() => {
    heard = simulate(only: [], () => {
      _ = tasks.map_index(3, i => send("client {i}", "from {i}"))
      tasks.map_index(3, i => {
        connect_to("server {i}", 7000)
        write_bytes("server {i}", [], 20s).bytes().utf8_lossy()
      })
    })

    expect heard.sorted() == ["from 0", "from 1", "from 2"]
  })
}

test "a shutdown doesn't wait for a pair or for those in line" with scenarios {
  with_relay(() => {
    dial_server("server")
    _ = send("client 1", "one")
    _ = send("client 2", "two")
    since = checkpoint()
    send_sigterm()
    expect since.exit_codes() == [0]
    expect checkpoint().at - since.at < 1000
  })
}
