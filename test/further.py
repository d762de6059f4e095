#!/usr/bin/env python3
"""Has a server go on sending after the last step, on real sockets that the client has closed."""
import pathlib
import sys
import time

sys.dont_write_bytecode = True
from support import relay

DRAFT = pathlib.Path("ping.draft")
DRAFT.write_text(
    "messages tag u8 length u16\n  1 ping bytes\n  2 pong\n  3 alert\n  4 bye\n"
    "  allow unknown 0xf0..0xff\nexchange\n  client ping\n  server pong\n"
)
PING, PONG = bytes.fromhex("01000161"), bytes.fromhex("020000")


def answer_everything_slowly():
    with relay.dial(relay.CLIENT_PORT) as client, relay.dial(relay.SERVER_PORT) as server:
        client.sendall(PING)
        with server.makefile("rb") as stream:
            while head := stream.read(3):
                stream.read(int.from_bytes(head[1:], "big"))
                server.sendall(PONG)
                if client.fileno() >= 0:
                    assert client.recv(len(PONG)) == PONG
                    client.close()
                time.sleep(0.05)


report = relay.play_campaign(DRAFT, answer_everything_slowly)
assert "The server: 7 failed, 0 unclear, 0 tolerated" in report, report
assert report.count("the server unexpectedly sent `pong`\n") == 7, report
