#!/usr/bin/env python3
"""Opens the largest transcript and masks a card at its far end, which takes 18 GiB of disk. Run it
in an empty folder, with the built server's path in PROGRAM and a free port in PORT."""
import os
import sys

sys.dont_write_bytecode = True
sys.path.insert(0, os.path.join(os.path.dirname(__file__), "..", "test"))
from support import MASKED_ORDER_LINE, ORDER_LINE, Client, start_server

SIZE = 16 << 30

server = start_server()
try:
    client = Client()
    assert client.ask(f"OPEN largest {SIZE}") == [(0, SIZE)]
    client.send_piece("largest", SIZE - len(ORDER_LINE), ORDER_LINE)
    assert client.ask(f"OPEN largest {SIZE}") == [(0, SIZE - len(ORDER_LINE))]
    with open("data/transcripts/ann/largest.txt", "rb") as file:
        file.seek(-len(ORDER_LINE), os.SEEK_END)
        assert file.read() == MASKED_ORDER_LINE
    client.ask("DELETE largest")
finally:
    server.kill()
