// Time limits, and the bytes that are still held when a run ends.
import server/scenarios { close, send_sigterm, wait }
import ../samples { hex }
import ../side { PerSide, Side }
import ./stage { dial_server, is_closed, read_report, receive, send, with_options, with_relay }

test "part of a message is passed on when its sender leaves or time runs out" with scenarios {
  with_relay(() => {
    dial_server("server")
    _ = send("client", hex("01 05 00"))
    expect receive("server") == []
    if each(true, false) { close("client") } else { wait(5s) }
    expect receive("server") == hex("01 05 00")
  })
}

type Ending = client_leaves | server_leaves | timeout | shutdown
type Piece = List<u8> where it.size <= 4
type Pieces = List<(Side, Piece)> where it.size <= 6

test "however a run ends, each side that's still there gets all that the other sent" (
  pieces: Pieces,
  ending: Ending,
) with scenarios {
  with_relay(() => {
    dial_server("server")
    expect receive("client") == []
    var sent = PerSide<List<u8>> { client: [], server: [] }, received = copy sent
    for (side, piece) in pieces {
      bytes = piece.map(byte => byte % 4)  // These are the draft's tags, and short lengths.
      sent.of(side).extend(bytes)
      received.of(side).append(send(side.name, bytes))
    }

    match ending {
      :client_leaves => close("client")
      :server_leaves => close("server")
      :timeout => wait(5s)
      :shutdown => send_sigterm()
    }

    if ending is not :client_leaves { expect received.client + receive("client") == sent.server }
    if ending is not :server_leaves { expect received.server + receive("server") == sent.client }
  })
}

test "a long time limit isn't cut short by the listener's own" with scenarios {
  with_options("--timeout 10m", () => {
    _ = send("client", hex("01 01"))
    wait(90s)
    dial_server("server")
    wait(90s)
    _ = send("client", hex("00"))
    expect receive("server") == hex("01 01 00")
  })
}

test "a side that pauses its reading within a long time limit loses nothing" with scenarios {
  with_options("--timeout 10m", () => {
    dial_server("server")
    junk = List.filled_by(150_000, i => u8(9 + i % 241))
    _ = send("client", junk)
    wait(90s)
    received = receive("server")
    expect received.size == junk.size and received == junk
  })
}

type Seconds = Int where 3 <= it <= 300

test "under any time limit, either side may pause its reading or sending for nearly all of it" (
  limit: Seconds,
  sender: Side,
  pauses_reading: Bool,
) with scenarios {
  with_options("--timeout {limit}s", () => {
    dial_server("server")
    expect receive("client") == []
    junk = List.filled(100_000, u8(9))
    at = if pauses_reading { junk.size } else { 1 }
    _ = send(sender.name, junk[..at])
    wait(Duration.from_seconds(limit - 2))
    _ = send(sender.name, junk[at..])
    expect receive(sender.other().name).size == junk.size
  })
}

test "each step has its own time limit" with scenarios {
  with_relay(() => {
    dial_server("server")
    expect receive("client") == []
    for (sender, receiver, bytes) in [
      ("client", "server", "01 01 00"),
      ("server", "client", "02 01 07"),
      ("client", "server", "03 00"),
    ] {
      wait(4s)
      _ = send(sender, hex(bytes))
      expect receive(receiver) == hex(bytes)
    }

    wait(5s)
    expect read_report().starts_with("Unfinished after 1 run.")
    expect not read_report().contains("In the latest plain run")
  })
}

test "chatter earns no more time" with scenarios {
  with_relay(() => {
    dial_server("server")
    _ = send("client", hex("01 09"))
    wait(4s)
    _ = send("client", hex("00"))
    wait(1s)
    expect receive("server") == hex("01 09 00") and is_closed("client")
  })
}
