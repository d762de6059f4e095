#!/usr/bin/env python3
"""Runs whole campaigns against the example's implementations, whose parser isn't the relay's."""
import pathlib
import subprocess
import sys

sys.dont_write_bytecode = True
from support import relay

EXAMPLES = pathlib.Path(__file__).resolve().parent.parent / "examples"


def campaign(*flags):
    peers = []
    try:
        with relay.running(EXAMPLES / "beacon.draft"):
            for role, port in [("client", relay.CLIENT_PORT), ("server", relay.SERVER_PORT)]:
                command = [sys.executable, EXAMPLES / "beacon.py", role, str(port), *flags]
                peers.append(subprocess.Popen(command))
            relay.wait_until(lambda: relay.report().startswith("Finished"))
            return relay.report().splitlines()
    finally:
        for peer in peers:
            peer.kill()


# The careful ones refuse anything illegal, and answer by the values that they're sent.
lines = campaign("--careful")
assert "The client: 0 failed, 0 unclear, 39 tolerated" in lines, lines
assert "The server: 0 failed, 0 unclear, 61 tolerated" in lines, lines

# Every shortcut is found, and nothing else is blamed.
lines = campaign()
assert "The client: 7 failed, 0 unclear, 32 tolerated" in lines, lines
assert "The server: 10 failed, 0 unclear, 51 tolerated" in lines, lines
assert [line.split(", ", 1)[1] for line in lines if line.startswith("  FAILED")] == [
    "welcome.options: value of `interval` in a longer form",
    "welcome.options: value of `interval` in its longest form",
    "welcome.options: 3-byte padding first",
    "welcome.options: empty padding first",
    "welcome.options: 200-byte padding first",
    "welcome.options: 1000-byte padding first",
    "welcome.options: 20000-byte padding first",
    "hello: reserved bits 0x80 of `flags` set",
    "hello: reserved bits 0xc0 of `flags` set",
    "hello.options: fields in reverse order",
    "hello.options: `name` moved last",
    "hello.options: `units` moved first",
    "hello.options.units: empty unknown field first",
    "hello.options.units: unknown field with the highest tag",
    "hello.options.units: many unknown fields",
    "reading: 1000-byte padding at the end",
    "reading: 20000-byte padding at the end",
], lines
