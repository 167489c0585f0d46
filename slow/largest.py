#!/usr/bin/env python3
"""Opens the largest transcript and masks a card at its far end, which takes 18 GiB of disk. Run it
in an empty folder, with the built server's path in PROGRAM and a free port in PORT."""
import os
import sys

sys.path.insert(0, os.path.join(os.path.dirname(__file__), "..", "test"))
from load import LINE, MASKED_LINE, Client, start_server

SIZE = 16 << 30

server = start_server()
try:
    client = Client()
    assert client.ask(f"OPEN largest {SIZE}") == [(0, SIZE)]
    client.send_piece("largest", SIZE - len(LINE), LINE)
    assert client.ask(f"OPEN largest {SIZE}") == [(0, SIZE - len(LINE))]
    with open("data/transcripts/ann/largest.txt", "rb") as file:
        file.seek(-len(LINE), os.SEEK_END)
        assert file.read() == MASKED_LINE
    client.ask("DELETE largest")
finally:
    server.kill()
