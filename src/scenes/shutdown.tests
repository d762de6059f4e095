// What a shutdown passes on, and which runs it counts.
import tasks
import server/scenarios { checkpoint, close, send_sigterm, wait }
import ../samples { hex }
import ./stage { dial_server, play_run, receive, send, with_relay }

test "a shutdown doesn't wait for a pair or for those in line" with scenarios {
  with_relay(() => {
    dial_server("server")
    _ = send("client 1", "one")
    _ = send("client 2", "two")
    since = checkpoint()
    send_sigterm()
    expect since.exit_codes() == [0]
    expect checkpoint().at - since.at < 1000
  })
}

test "a shutdown passes on the part of a message that's held from each side" with scenarios {
  with_relay(() => {
    dial_server("server")
    (from_client, from_server) = each(("01", ""), ("", "02 01"), ("01 05 00", "02"))
    _ = send("client", hex(from_client))
    _ = send("server", hex(from_server))
    send_sigterm()
    expect receive("server") == hex(from_client) and receive("client") == hex(from_server)
  })
}

test "a shutdown lets a slow reader catch up" with scenarios {
  with_relay(() => {
    dial_server("server")
    junk = List.filled_by(150_000, i => u8(9 + i % 241))
    _ = send("client", junk)
    (_, received) = tasks.all(send_sigterm, () => {
      _ = tasks.sleep(1s)
      receive("server")
    })

    expect received.size == junk.size and received == junk
  })
}

test "a shutdown prints the report so far, without the run that it cut short" with scenarios {
  with_relay(() => {
    for i in 0..2 { _ = play_run("{i}", fatal: 9) }
    dial_server("server")
    _ = send("client", hex("01 01 00"))
    since = checkpoint()
    send_sigterm()
    expect since.output().starts_with("Unfinished after 2 runs, with 3 variations to go.")
  })
}

test "a shutdown doesn't drop a run that was already decided" with scenarios {
  with_relay(() => {
    dial_server("server")
    _ = send("client", hex("01 01 00  03 00"))
    _ = send("server", hex("02 01 07"))
    since = checkpoint()
    send_sigterm()
    expect since.output().starts_with("Unfinished after 1 run.")
  })
}

test "a varied run isn't decided while its receiver may still send too much" with scenarios {
  with_relay(() => {
    for i in 0..2 { _ = play_run("{i}", fatal: 9) }
    dial_server("server")
    _ = send("client", hex("01 01 00  03 00"))
    _ = send("server", hex("02 01 07"))
    (ending, expected) = each(
      ("nothing", "Unfinished after 2 runs, with 3 variations to go.\n\n"),
      ("hang-up", "Unfinished after 3 runs, with 2 variations to go.\n\n"),
      ("answer", "Unfinished after 3 runs, with 3 variations to go.\nSuspected"),
    )
    if ending == "hang-up" { close("server") }
    if ending == "answer" { _ = send("server", hex("02 01 07")) }
    wait(100ms)
    since = checkpoint()
    send_sigterm()
    expect since.output().starts_with(expected)
  })
}
