#!/usr/bin/env python3
"""Has a server say all of its part before the client dials, even more than the relay buffers."""
import pathlib
import sys
import threading
import time

sys.dont_write_bytecode = True
from support import relay

DRAFT = pathlib.Path("early.draft")
DRAFT.write_text(
    "messages tag u8 length u32\n  1 hello u8 reserved 0x80\n  2 banner bytes\n  3 hi bytes\n"
    "exchange\n  server banner\n  client hello\n  server hi\n"
)


def message(tag, size):
    return bytes([tag]) + size.to_bytes(4, "big") + bytes(size)


def greet(greeting):
    hello = message(1, 1)
    with relay.dial(relay.SERVER_PORT) as server:
        server.sendall(greeting[:80_000])  # More might block until the client has dialed.
        writer = threading.Thread(target=server.sendall, args=[greeting[80_000:]])
        writer.start()
        time.sleep(0.1)
        with relay.dial(relay.CLIENT_PORT) as client, client.makefile("rb") as stream:
            client.sendall(hello)
            assert stream.read(len(greeting)) == greeting
            assert len(server.recv(len(hello))) == len(hello)
        writer.join()


for banner_size, hi_size in [(0, 0), (70_000, 0), (0, 1 << 20)]:
    greeting = message(2, banner_size) + message(3, hi_size)
    report = relay.play_campaign(DRAFT, lambda: greet(greeting))
    assert "The server: 0 failed, 1 unclear, 0 tolerated" in report, (banner_size, report)
