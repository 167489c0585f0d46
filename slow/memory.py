#!/usr/bin/env python3
"""Fills the built server's memory with scattered uploads, and then deletes them to make room. Run it
in an empty folder, with the built server's path in PROGRAM and a free port in PORT."""
import os
import sys

sys.dont_write_bytecode = True
sys.path.insert(0, os.path.join(os.path.dirname(__file__), "..", "test"))
from load import Client, Refused, start_server

# Only its digits are sent, which makes 18 edges.
BLOCK = b"x" + b" " * 8 + b"0 " * 18 + b" x"
BLOCKS = 5000
NAMES = [f"upload-{number}" for number in range(20)]


def scatter(client, name):
    """Returns the reason that a piece was refused for, or None if there was room for them all."""
    try:
        for index in range(BLOCKS):
            client.send_piece(name, index * len(BLOCK) + 9, BLOCK[9:45])
    except Refused as refused:
        return refused.reason


os.environ["STET_MEMORY"] = "64M"
server = start_server()
try:
    client = Client()
    for name in NAMES:
        client.ask(f"OPEN {name} {BLOCKS * len(BLOCK)}")
    assert [scatter(client, name) for name in NAMES][-1] == "try_later"

    for name in NAMES:
        client.ask(f"DELETE {name}")
    client.ask(f"OPEN again {BLOCKS * len(BLOCK)}")
    assert scatter(client, "again") is None
finally:
    server.kill()
