#!/usr/bin/env python3
"""Takes the built server to both of the quotas that README.md gives."""
import concurrent.futures
import os
import subprocess
import sys

sys.dont_write_bytecode = True
from load import CLIENTS, PORT, TOKEN, Client, Refused, start_server

MAX_UPLOADS = 10_000
MAX_SPANS = 100_000


def refusal(request, *arguments):
    """Returns the reason that a request is refused for, or None if it succeeds."""
    try:
        request(*arguments)
    except Refused as refused:
        return refused.reason


def check_too_scattered():
    """Each piece is 18 digits that are all held, with spaces between them, so it adds 18 spans."""
    block = b"x" + b" " * 8 + b"0 " * 18 + b" x"
    client = Client()
    blocks = MAX_SPANS // 18 + 1
    size = (blocks + 1) * len(block)
    client.ask(f"OPEN scattered {size}")
    for index in range(blocks):
        client.send_piece("scattered", index * len(block) + 9, block[9:45])
    last = size - len(block)
    assert refusal(client.send_piece, "scattered", last, block) == "too_scattered"

    client.send_piece("scattered", 0, block * (blocks + 1))
    cards = [(offset, 35) for offset in range(9, size, len(block))]
    assert client.ask("FINISH scattered") == cards
    client.ask("DELETE scattered")


def check_too_many_uploads():
    def open_share(share):
        client = Client()
        numbers = range(share, MAX_UPLOADS + 20, CLIENTS)
        return [refusal(client.ask, f"OPEN upload-{number} 0") for number in numbers]

    with concurrent.futures.ThreadPoolExecutor(CLIENTS) as pool:
        reasons = sum(pool.map(open_share, range(CLIENTS)), [])
    assert (reasons.count(None), reasons.count("too_many_uploads")) == (MAX_UPLOADS, 20)
    assert len(os.listdir("data/transcripts/ann")) == 2 * MAX_UPLOADS

    names = sorted(name[:-4] for name in os.listdir("data/transcripts/ann") if name.endswith(".txt"))
    listed = subprocess.check_output(
        [os.environ["PROGRAM"], "list", "--to", f"127.0.0.1:{PORT}"], env={"TOKEN": TOKEN}, text=True
    )
    assert listed == "".join(f"UPLOAD {name} 0 0\n" for name in names)


server = start_server()
try:
    check_too_scattered()
    check_too_many_uploads()
finally:
    server.kill()
