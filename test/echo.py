#!/usr/bin/env python3
"""Has a correct server echo a message that the relay's padding takes over the relay's own limit."""
import pathlib
import sys

sys.dont_write_bytecode = True
from support import relay

DRAFT = pathlib.Path("echo.draft")
DRAFT.write_text(
    "record B\n  d bytes length u32\n  allow padding\n"
    "messages tag u8 length u32\n  1 put B\n  2 echo B\nexchange\n  client put\n  server echo\n"
)


def echo(put):
    with relay.dial(relay.CLIENT_PORT) as client, relay.dial(relay.SERVER_PORT) as server:
        relay.send_and_close(client, put)
        answer = b"\x02" + relay.read_all(server)[1:]
        relay.send_and_close(server, answer)
        assert relay.read_all(client) == answer


def campaign(body_size):
    put = b"\x01" + body_size.to_bytes(4, "big") + (body_size - 4).to_bytes(4, "big")
    put += b"a" * (body_size - 4)
    return relay.play_campaign(DRAFT, lambda: echo(put), max_runs=500)


report = campaign(1_040_000)
assert "The server: 0 failed, 1 unclear, 4 tolerated" in report, report
assert "  unclear step 1, put: 20000-byte padding at the end\n" in report, report
assert report.count("too large for the relay") == 1, report

report = campaign(1 << 20)
assert "The server: 0 failed, 5 unclear, 0 tolerated" in report, report
assert report.count("too large for the relay") == 5, report
