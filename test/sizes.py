#!/usr/bin/env python3
"""Tries the built relay with its largest message, a flood that it can't parse, and a crowd."""
import pathlib
import random
import socket
import sys
import threading
import time

sys.dont_write_bytecode = True
from support import relay

FIELD_COUNT = 100
DRAFT = pathlib.Path("large.draft")
DRAFT.write_text(
    "fields Body tag varint length varint\n"
    + "".join(f"  {tag} f{tag} bytes\n" for tag in range(1, FIELD_COUNT + 1))
    + "  allow any-order\n  allow long-numbers\n  allow padding 0\n  allow unknown 200..300\n"
    + "messages tag u8 length u32\n  1 ask Body\n  2 answer\n"
    + "exchange\n  client ask\n  server answer\n"
)
ANSWER = bytes([2, 0, 0, 0, 0])

MARKED_DRAFT = pathlib.Path("marked.draft")
MARKED_DRAFT.write_text(DRAFT.read_text().replace("messages", "  101 end last\nmessages"))

ALIGNED_DRAFT = pathlib.Path("aligned.draft")
ALIGNED_DRAFT.write_text(
    "header Pair\n  tag u32\n  flags u8 reserved 0x1f\n  length u24 whole\n"
    + "header Frame\n  version u8 added 1\n  length u24 whole\n  tag u32\n  id bytes 12 varies\n"
    + "fields Inner header Pair\n  1 name bytes\n  align 4\n  allow unknown 200..300\n"
    + "fields Body header Pair\n"
    + "".join(f"  {tag} f{tag} Inner\n" for tag in range(1, 11))
    + "  align 8\n  allow any-order\n  allow any-alignment\n"
    + "messages header Frame\n  1 ask Body\n  2 answer\n  align 8\n  max-size 1048600\n"
    + "exchange\n  client ask\n  server answer\n"
)


def pair(tag, value, alignment):
    item = tag.to_bytes(4, "big") + (8 + len(value)).to_bytes(4, "big") + value
    return item + bytes(-len(item) % alignment)


def frame(tag, body):
    head = b"\x01" + (20 + len(body)).to_bytes(3, "big") + tag.to_bytes(4, "big") + bytes(12)
    return head + body + bytes(-(20 + len(body)) % 8)


def varint(value):
    return bytes([value]) if value < 64 else (0x4000 | value).to_bytes(2, "big")


def field(tag, size):
    return varint(tag) + varint(size) + bytes([tag]) * size


def exchange(ask, answer=ANSWER):
    """Returns what reached the server."""
    with relay.dial(relay.CLIENT_PORT) as client, relay.dial(relay.SERVER_PORT) as server:
        relay.send_and_close(client, ask)
        received = relay.read_all(server)
        relay.send_and_close(server, answer)
        assert relay.read_all(client) == answer
        return received


def largest_message(ending=b""):
    body = b"".join(field(i % FIELD_COUNT + 1, 101) for i in range(9_950))
    body += field(1, (1 << 20) - len(body) - len(ending) - 3) + ending
    assert len(body) == 1 << 20
    ask = b"\x01" + len(body).to_bytes(4, "big") + body
    assert exchange(ask) == ask and exchange(ask) == ask
    relay.wait_until(lambda: "variations to go" in relay.report())
    for _ in range(3):  # The first three variations reorder the fields.
        received = exchange(ask)
        assert received != ask and sorted(received) == sorted(ask) and received.endswith(ending)
    relay.wait_until(lambda: "The server: 0 failed, 0 unclear, 3 tolerated" in relay.report())


def largest_marked_message():
    largest_message(ending=field(101, 0))


def largest_aligned_message():
    """It's at its max-size, so every repeat is searched for room in vain."""
    body = b"".join(pair(i % 10 + 1, pair(1, b"a" * 185, 4), 8) for i in range(4_998))
    body += pair(1, pair(1, b"a" * ((1 << 20) - len(body) - 16), 4), 8)
    assert len(body) == 1 << 20
    ask, answer = frame(1, body), frame(2, b"")
    assert exchange(ask, answer) == ask and exchange(ask, answer * (1 << 20)) == ask
    relay.wait_until(lambda: "variations to go" in relay.report())
    for _ in range(3):  # The first three variations reorder the fields.
        received = exchange(ask, answer)
        assert received != ask and sorted(received) == sorted(ask)
    relay.wait_until(lambda: "The server: 0 failed, 0 unclear, 3 tolerated" in relay.report())


def large_part_waits_half_closed():
    """It's more than a waiting connection buffers, and still has to count as a run."""
    body = b"".join(field(i % FIELD_COUNT + 1, 101) for i in range(800))
    ask = b"\x01" + len(body).to_bytes(4, "big") + body
    with relay.dial(relay.CLIENT_PORT) as client:
        relay.send_and_close(client, ask)
        time.sleep(1)
        with relay.dial(relay.SERVER_PORT) as server:
            assert relay.read_all(server) == ask
            relay.send_and_close(server, ANSWER)
            assert relay.read_all(client) == ANSWER
    relay.wait_until(lambda: relay.report().startswith("Unfinished after 1 run."))


def flood_is_echoed():
    flood = b"\x09" + random.Random(1).randbytes(32 << 20)
    with relay.dial(relay.CLIENT_PORT) as client, relay.dial(relay.SERVER_PORT) as server:

        def echo():
            while chunk := server.recv(1 << 16):
                server.sendall(chunk)
            server.shutdown(socket.SHUT_WR)

        threading.Thread(target=echo, daemon=True).start()
        relay.send_and_close(client, flood)
        time.sleep(0.5)  # Every buffer fills while the client isn't reading.
        assert relay.read_all(client) == flood


def flood_follows_the_last_step():
    flood = ANSWER * (5 << 20) + b"\x01" + (32 << 20).to_bytes(4, "big") + bytes(32 << 20)
    with relay.dial(relay.CLIENT_PORT) as client, relay.dial(relay.SERVER_PORT) as server:
        relay.send_and_close(client, bytes([1, 0, 0, 0, 0]))
        relay.read_all(server)
        relay.send_and_close(server, flood)
        assert relay.read_all(client) == flood


def crowd_is_served_in_turn():
    clients = [relay.dial(relay.CLIENT_PORT) for _ in range(100)]
    for i, client in enumerate(clients):
        client.sendall(b"junk from %03d" % i)
        client.shutdown(socket.SHUT_WR)
    heard = []
    for _ in clients:
        with relay.dial(relay.SERVER_PORT) as server:
            heard.append(relay.read_all(server))
    assert sorted(heard) == [b"junk from %03d" % i for i in range(100)]


for draft, scene in [
    (DRAFT, largest_message),
    (MARKED_DRAFT, largest_marked_message),
    (ALIGNED_DRAFT, largest_aligned_message),
    (DRAFT, large_part_waits_half_closed),
    (DRAFT, flood_is_echoed),
    (DRAFT, flood_follows_the_last_step),
    (DRAFT, crowd_is_served_in_turn),
]:
    with relay.running(draft):
        start = time.monotonic()
        scene()
        print(f"{scene.__name__}: {time.monotonic() - start:.1f} s")
