#!/usr/bin/env python3
"""Takes the built server to both of the quotas that README.md gives."""
import concurrent.futures
import os
import sys

sys.dont_write_bytecode = True
from support import (
    CLIENTS, DIGITS_OFFSET, EDGES_PER_BLOCK, SCATTERED_BLOCK, Client, output_of, refusal, scatter,
    start_server
)

MAX_UPLOADS = 10_000
MAX_SPANS = 100_000


def check_too_scattered():
    client = Client()
    blocks = MAX_SPANS // EDGES_PER_BLOCK + 1
    size = (blocks + 1) * len(SCATTERED_BLOCK)
    client.ask(f"OPEN scattered {size}")
    scatter(client, "scattered", blocks)
    last = size - len(SCATTERED_BLOCK)
    assert refusal(client.send_piece, "scattered", last, SCATTERED_BLOCK) == "too_scattered"

    client.send_piece("scattered", 0, SCATTERED_BLOCK * (blocks + 1))
    cards = [(offset, 35) for offset in range(DIGITS_OFFSET, size, len(SCATTERED_BLOCK))]
    assert client.ask("FINISH scattered") == cards
    client.ask("DELETE scattered")


def check_too_many_uploads():
    def open_share(share):
        client = Client()
        numbers = range(share, MAX_UPLOADS + 20, CLIENTS)
        return [refusal(client.ask, f"OPEN upload-{number} 0") for number in numbers]

    with concurrent.futures.ThreadPoolExecutor(CLIENTS) as pool:
        reasons = sum(pool.map(open_share, range(CLIENTS)), [])
    assert (reasons.count(None), reasons.count("too_many_uploads")) == (MAX_UPLOADS, 20)
    assert len(os.listdir("data/transcripts/ann")) == 2 * MAX_UPLOADS

    names = sorted(name[:-4] for name in os.listdir("data/transcripts/ann") if name.endswith(".txt"))
    assert output_of("list") == "".join(f"UPLOAD {name} 0 0\n" for name in names)


server = start_server()
try:
    check_too_scattered()
    check_too_many_uploads()
finally:
    server.kill()
