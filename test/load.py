#!/usr/bin/env python3
"""Runs the built server over real sockets: a large shuffled upload with a kill in the middle, and
the slowest kind of piece. MEGABYTES sets the size of the large upload."""
import concurrent.futures
import os
import random
import sys
import time

sys.dont_write_bytecode = True
from support import CLIENTS, MASKED_ORDER_LINE, MAX_PIECE, ORDER_LINE, Client, start_server


def repeated(line, offset, size):
    """The large transcript repeats a line, so that neither it nor its masked form is stored."""
    skip = offset % len(line)
    return (line * ((skip + size) // len(line) + 1))[skip : skip + size]


def send_in_parallel(spans):
    def send_share(share):
        client = Client()
        for offset, size in share:
            client.send_piece("large", offset, repeated(ORDER_LINE, offset, size))

    with concurrent.futures.ThreadPoolExecutor(CLIENTS) as pool:
        list(pool.map(send_share, [spans[i::CLIENTS] for i in range(CLIENTS)]))


def cut_and_shuffle(spans):
    pieces = []
    for offset, size in spans:
        end = offset + size
        while offset < end:
            size = min(random.choice([MAX_PIECE, random.randint(1, MAX_PIECE), 7]), end - offset)
            pieces.append((offset, size))
            offset += size
    random.shuffle(pieces)
    return pieces


def assert_card_is_in_no_file():
    for folder, _, names in os.walk("data"):
        for name in names:
            with open(os.path.join(folder, name), "rb") as file:
                while chunk := file.read(MAX_PIECE):
                    assert b"4929 1" not in chunk and b"1735-8" not in chunk, name


def check_large_result(size):
    cards = range(ORDER_LINE.index(b"4929"), size, len(ORDER_LINE))
    assert Client().ask("FINISH large") == [(offset, 19) for offset in cards]
    assert os.path.getsize("data/transcripts/ann/large.txt") == size
    with open("data/transcripts/ann/large.txt", "rb") as file:
        for offset in range(0, size, MAX_PIECE):
            expected = repeated(MASKED_ORDER_LINE, offset, min(MAX_PIECE, size - offset))
            assert file.read(MAX_PIECE) == expected, offset


def check_slowest_piece(name, gap):
    """Every digit starts seven cards, which all overlap."""
    unit = b"0" + gap.encode()
    text = unit * (MAX_PIECE // len(unit))
    client = Client()
    client.ask(f"OPEN {name} {len(text)}")
    client.send_piece(name, 0, text)
    assert client.ask(f"FINISH {name}") == [(0, len(text) - len(unit) + 1)]


def main():
    random.seed(1)
    size = (int(os.environ.get("MEGABYTES", 64)) << 20) // len(ORDER_LINE) * len(ORDER_LINE)
    began = time.monotonic()
    server = start_server()
    try:
        pieces = cut_and_shuffle(Client().ask(f"OPEN large {size}"))
        send_in_parallel(pieces[: len(pieces) // 2])
        missing = sum(size for _, size in Client().ask(f"OPEN large {size}"))
        server.kill()
        server.wait()
        assert_card_is_in_no_file()

        server = start_server()
        needed = Client().ask(f"OPEN large {size}")
        lost = sum(size for _, size in needed) - missing
        assert 0 < lost <= 16 * len(pieces), lost
        send_in_parallel(cut_and_shuffle(needed))
        print(f"sent {size} bytes in {time.monotonic() - began:.1f} s, and {lost} of them twice")
        check_large_result(size)

        check_slowest_piece("narrow", " ")
        check_slowest_piece("wide", "\u2013\u202f\u2212")
        server.terminate()
        assert server.wait(10) == 0
    finally:
        server.kill()


if __name__ == "__main__":
    main()
