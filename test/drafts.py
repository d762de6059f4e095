#!/usr/bin/env python3
"""Starts the built relay with long descriptions, as one that lists a whole registry would be."""
import pathlib
import sys
import time

sys.dont_write_bytecode = True
from support import relay

COUNT = 4_000
MESSAGES = "messages tag u16 length u16\n  65535 m\n"
EXCHANGE = "exchange\n  client m\n  server m\n"


def lines(pattern):
    return "".join(pattern.format(i=i) + "\n" for i in range(COUNT))


DRAFTS = {
    "codes": "fields F tag u16\n" + lines("  {i} f{i}") + MESSAGES + EXCHANGE,
}

for name, text in DRAFTS.items():
    path = pathlib.Path(f"{name}.draft")
    path.write_text(text)
    start = time.monotonic()
    with relay.running(path):
        seconds = time.monotonic() - start
    print(f"{name}: {seconds:.1f} s")
    assert seconds < 10, f"{COUNT} {name} took {seconds:.0f} s to read"
