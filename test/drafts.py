#!/usr/bin/env python3
"""Starts the built relay with long descriptions, as one that lists a whole registry would be."""
import pathlib
import sys
import time

sys.dont_write_bytecode = True
from support import relay

COUNT = 4_000
MESSAGES = "messages tag u16 length u16\n  65535 m\n"
EXCHANGE = "exchange\n  client m\n  server m\n"


def lines(pattern):
    return "".join(pattern.format(i=i) + "\n" for i in range(COUNT))


DRAFTS = {
    "codes": "fields F tag u16\n" + lines("  {i} f{i}") + MESSAGES + EXCHANGE,
    "fields": "record R\n" + lines("  f{i} u8") + MESSAGES + EXCHANGE,
    "header": "header H\n  tag u16\n  length u16\n" + lines("  h{i} u8") + "record R\n"
    + lines("  f{i} u8") + "fields F header H\n  1 r R\n" + MESSAGES + EXCHANGE,
    "blocks": lines("record R{i}\n  f u8") + MESSAGES + EXCHANGE,
    "messages": MESSAGES + lines("  {i} m{i} bytes") + EXCHANGE,
    "ranges": MESSAGES + lines("  allow unknown {i}") + EXCHANGE,
    "fillers": MESSAGES + lines("  allow filler {i}") + EXCHANGE,
    "steps": MESSAGES + EXCHANGE + lines("  client m"),
}

slow = []
for name, text in DRAFTS.items():
    path = pathlib.Path(f"{name}.draft")
    path.write_text(text)
    start = time.monotonic()
    with relay.running(path):
        seconds = time.monotonic() - start
    print(f"{name}: {seconds:.1f} s")
    if seconds > 10:
        slow.append(name)
assert not slow, f"these took over 10 s to read: {slow}"
