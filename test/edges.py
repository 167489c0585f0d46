#!/usr/bin/env python3
"""Has the built server hold as many digits as an upload's quota allows, and then let go of them."""
import concurrent.futures
import sys

sys.dont_write_bytecode = True
from support import MAX_PIECE, Client, start_server

# Its first byte is left out, which makes a gap between two edges of 19 digits.
BLOCK = b"," + b"0" * 19 + b"," + b"0" * 19
BLOCKS = 100_000 // 3
TEXT = BLOCK * BLOCKS


def leave_gaps(client, name):
    client.ask(f"OPEN {name} {len(TEXT)}")
    gaps = range(0, len(TEXT), len(BLOCK))
    for gap in gaps:
        client.send_piece(name, gap + 1, BLOCK[1:])
    assert client.ask(f"OPEN {name} {len(TEXT)}") == [(gap, 1) for gap in gaps]


def check_largest_pieces(client):
    leave_gaps(client, "filled")
    for offset in range(0, len(TEXT), MAX_PIECE):
        client.send_piece("filled", offset, TEXT[offset : offset + MAX_PIECE])
    assert client.ask("FINISH filled") == [(offset, 19) for offset in range(1, len(TEXT), 20)]


def check_delete(client):
    leave_gaps(client, "deleted")
    client.ask("DELETE deleted")
    assert client.ask("OPEN deleted 1") == [(0, 1)]


server = start_server()
try:
    with concurrent.futures.ThreadPoolExecutor() as pool:
        list(pool.map(lambda check: check(Client()), [check_delete, check_largest_pieces]))
finally:
    server.kill()
