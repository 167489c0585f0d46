#!/usr/bin/env python3
"""Fills the built server's memory with scattered uploads, and then deletes them to make room. Run it
in an empty folder, with the built server's path in PROGRAM and a free port in PORT."""
import os
import sys

sys.dont_write_bytecode = True
sys.path.insert(0, os.path.join(os.path.dirname(__file__), "..", "test"))
from support import SCATTERED_BLOCK, Client, refusal, scatter, start_server

BLOCKS = 5000
SIZE = BLOCKS * len(SCATTERED_BLOCK)
NAMES = [f"upload-{number}" for number in range(20)]

os.environ["STET_MEMORY"] = "64M"
server = start_server()
try:
    client = Client()
    for name in NAMES:
        client.ask(f"OPEN {name} {SIZE}")
    assert [refusal(scatter, client, name, BLOCKS) for name in NAMES][-1] == "try_later"

    for name in NAMES:
        client.ask(f"DELETE {name}")
    client.ask(f"OPEN again {SIZE}")
    scatter(client, "again", BLOCKS)
finally:
    server.kill()
