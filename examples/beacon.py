#!/usr/bin/env python3
"""Two implementations of beacon.draft, which repeat its exchange until the relay stops.

usage: beacon.py client|server PORT [--careful]

Each has the kind of shortcuts that early implementations take. They're marked SHORTCUT, and
--careful turns them off. This shares no code with the relay, and refuses what the draft forbids.
"""
import os
import socket
import sys

HELLO, WELCOME, READING, THANKS, ALERT = 1, 2, 3, 4, 5
PADDING, NAME, UNITS, INTERVAL = 0, 1, 2, 3
CELSIUS, KELVIN = 1, 2

careful = "--careful" in sys.argv


class Refused(Exception):
    pass


def check(condition, why):
    if not condition:
        raise Refused(why)


def split(data, size):
    check(len(data) >= size, "cut short")
    return data[:size], data[size:]


def number(data):
    return int.from_bytes(data, "big")


def split_varint(data):
    check(data, "cut short")
    digits, rest = split(data, 1 << (data[0] >> 6))
    return number(bytes([digits[0] & 0x3F]) + digits[1:]), rest


def split_options(data, stops_at_padding=False):
    size, data = split(data, 2)
    data, rest = split(data, number(size))
    options = {}
    while data:
        tag = data[0]
        size, data = split_varint(data[1:])
        value, data = split(data, size)
        if tag == PADDING and stops_at_padding:
            break
        check(tag not in options, "repeated option")
        check(tag <= INTERVAL or tag >= 0x80, "unassigned option")
        check(tag != PADDING or not any(value), "bad padding")
        options[tag] = value
    return options, rest


def parse_units(data):
    check(len(data) % 2 == 0, "half a unit")
    units = [number(data[at : at + 2]) for at in range(0, len(data), 2)]
    check(all(unit in (CELSIUS, KELVIN) or unit >> 8 == 0x0A for unit in units), "bad unit")
    return units


def options_bytes(*options):
    data = b"".join(bytes([tag, len(value)]) + value for tag, value in options)
    return len(data).to_bytes(2, "big") + data


def send(stream, tag, body=b""):
    stream.write(bytes([tag]) + len(body).to_bytes(2, "big") + body)
    stream.flush()


def receive(stream, expected):
    while True:
        head, _ = split(stream.read(3), 3)
        body, _ = split(stream.read(number(head[1:])), number(head[1:]))
        if head[0] < 0xF0:
            check(head[0] == expected, "unexpected message")
            return body


def client(stream):
    options = options_bytes((NAME, b"ann"), (UNITS, bytes([0, KELVIN, 0, CELSIUS])), (INTERVAL, b"\x3c"))
    send(stream, HELLO, bytes([1, 3]) + os.urandom(4) + options)

    fixed, rest = split(receive(stream, WELCOME), 5)
    check(fixed[0] == 0, "not welcome")
    # SHORTCUT: takes padding for the end of the options, and so falls back to Celsius.
    options, rest = split_options(rest, stops_at_padding=not careful)
    check(not any(rest), "bad padding")
    if not careful:
        # SHORTCUT: has only ever seen an interval in one byte.
        check(len(options.get(INTERVAL, b"\x3c")) == 1, "bad interval")
    is_kelvin = KELVIN in parse_units(options.get(UNITS, b""))

    send(stream, READING, (293 if is_kelvin else 20).to_bytes(4, "big"))
    receive(stream, THANKS)


def server(stream):
    fixed, rest = split(receive(stream, HELLO), 6)
    options, _ = split_options(rest)
    check(fixed[0] == 1 and fixed[1] & 0x3F == 3, "bad version or flags")
    check(options.get(NAME) == b"ann" and split_varint(options.get(INTERVAL)) == (60, b""), "bad options")
    units = parse_units(options.get(UNITS, b""))
    if careful:
        units = [unit for unit in units if unit in (CELSIUS, KELVIN)]
    else:
        # SHORTCUT: keeps the flags in a signed byte.
        check(fixed[1] < 0x80, "negative flags")
        # SHORTCUT: looks the name up before it reads the units.
        check(list(options).index(NAME) < list(options).index(UNITS), "who is this?")
        # SHORTCUT: the unit that's picked below is the first, known or not.
    check(units, "no units")

    options = options_bytes((UNITS, units[0].to_bytes(2, "big")), (INTERVAL, b"\x3c"))
    send(stream, WELCOME, b"\0" + os.urandom(4) + options)

    reading = receive(stream, READING)
    # SHORTCUT: reads into a buffer of 512 bytes.
    check(careful or len(reading) <= 512, "too long")
    check(len(reading) >= 4 and not any(reading[4:]), "bad reading")
    send(stream, THANKS)


def run_once(role, connection):
    with connection, connection.makefile("rwb") as stream:
        try:
            role(stream)
        except Refused as refusal:
            send(stream, ALERT, str(refusal).encode())


def main():
    role = {"client": client, "server": server}[sys.argv[1]]
    while True:
        try:
            run_once(role, socket.create_connection(("127.0.0.1", int(sys.argv[2]))))
        except ConnectionRefusedError:
            return
        except OSError:
            pass  # The other side gave up first.


if __name__ == "__main__":
    main()
