#!/usr/bin/env python3
"""Stops the built relay while it holds bytes, with real signals and half-closed sockets."""
import pathlib
import socket
import sys
import time

sys.dont_write_bytecode = True
from support import relay

DRAFT = pathlib.Path("held.draft")
DRAFT.write_text(
    "messages tag u8 length u32\n  1 ask bytes\n  2 answer bytes\n  allow unknown 9\n"
    "exchange\n  client ask\n  server answer\n"
)
IGNORED = bytes([9, 0, 0, 0, 0])
ANSWER_START = bytes([2, 0, 0, 0])


def part_of_a_header(process, client, server):
    client.sendall(bytes([1, 0, 0, 0]))
    server.sendall(ANSWER_START)
    process.terminate()
    assert relay.read_all(server) == bytes([1, 0, 0, 0])
    assert relay.read_all(client) == ANSWER_START


def most_of_the_largest_message(process, client, server):
    ask = b"\x01" + (1 << 20).to_bytes(4, "big") + bytes(range(256)) * 4095
    client.sendall(ask)
    process.terminate()
    time.sleep(1)  # The server is slow to read.
    assert relay.read_all(server) == ask


def a_side_that_only_listens(process, client, server):
    ask = bytes([1, 0, 0, 0, 0])
    client.sendall(ask)
    client.shutdown(socket.SHUT_WR)
    assert relay.read_all(server) == ask
    server.sendall(ANSWER_START)
    process.terminate()
    assert relay.read_all(client) == ANSWER_START


for scene in [part_of_a_header, most_of_the_largest_message, a_side_that_only_listens]:
    with relay.running(DRAFT) as process:
        with relay.dial(relay.CLIENT_PORT) as client, relay.dial(relay.SERVER_PORT) as server:
            client.sendall(IGNORED)  # Its arrival shows that the two are paired.
            assert server.recv(len(IGNORED), socket.MSG_WAITALL) == IGNORED
            scene(process, client, server)
        process.wait(30)
