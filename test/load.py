#!/usr/bin/env python3
"""Runs the built server over real sockets: a large shuffled upload with a kill in the middle, and
the slowest kind of piece. MEGABYTES sets the size of the large upload."""
import concurrent.futures
import hashlib
import os
import random
import socket
import subprocess
import time

PORT = int(os.environ["PORT"])
TOKEN = "a-token-for-this-test-only"
MAX_PIECE = 1 << 20
CLIENTS = 4


def start_server():
    server = subprocess.Popen(
        [os.environ["PROGRAM"], "--listen", f"127.0.0.1:{PORT}", "--data", "data"],
        env={**os.environ, "TOKENS": f"ann:{TOKEN}"},
        stdout=subprocess.PIPE,
    )
    assert server.stdout.readline().startswith(b"listening")
    return server


class Refused(Exception):
    def __init__(self, reason):
        self.reason = reason


class Client:
    def __init__(self):
        self.socket = socket.create_connection(("127.0.0.1", PORT), timeout=120)
        self.replies = self.socket.makefile("rb")
        self.ask(f"AUTH {TOKEN}")

    def ask(self, line, body=b""):
        """Returns the (offset, size) pairs that the reply lists, and insists that it ends in OK."""
        self.socket.sendall(line.encode() + b"\n" + body)
        spans = []
        while (reply := self.replies.readline()) != b"OK\n":
            if reply.startswith(b"ERR "):
                raise Refused(reply.split()[1].decode())
            assert reply.startswith((b"NEED ", b"MASKED ")), (line, reply)
            spans.append(tuple(map(int, reply.split()[1:])))
        return spans

    def send_piece(self, name, offset, piece):
        self.ask(f"PIECE {name} {offset} {len(piece)} {hashlib.sha256(piece).hexdigest()}", piece)


# The large transcript repeats this line, so that neither it nor its masked form has to be stored.
LINE = b"[10:42] customer: it's 4929 1735-8264 0194, order 4111111111111112, thanks\n"
MASKED_LINE = LINE.replace(b"4929 1735-8264 0194", b"**** ****-**** ****")


def repeated(line, offset, size):
    skip = offset % len(line)
    return (line * ((skip + size) // len(line) + 1))[skip : skip + size]


def send_in_parallel(spans):
    def send_share(share):
        client = Client()
        for offset, size in share:
            client.send_piece("large", offset, repeated(LINE, offset, size))

    with concurrent.futures.ThreadPoolExecutor(CLIENTS) as pool:
        list(pool.map(send_share, [spans[i::CLIENTS] for i in range(CLIENTS)]))


def cut_and_shuffle(spans):
    pieces = []
    for offset, size in spans:
        end = offset + size
        while offset < end:
            size = min(random.choice([MAX_PIECE, random.randint(1, MAX_PIECE), 7]), end - offset)
            pieces.append((offset, size))
            offset += size
    random.shuffle(pieces)
    return pieces


def assert_card_is_in_no_file():
    for folder, _, names in os.walk("data"):
        for name in names:
            with open(os.path.join(folder, name), "rb") as file:
                while chunk := file.read(MAX_PIECE):
                    assert b"4929 1" not in chunk and b"1735-8" not in chunk, name


def check_large_result(size):
    cards = range(LINE.index(b"4929"), size, len(LINE))
    assert Client().ask("FINISH large") == [(offset, 19) for offset in cards]
    assert os.path.getsize("data/transcripts/ann/large.txt") == size
    with open("data/transcripts/ann/large.txt", "rb") as file:
        for offset in range(0, size, MAX_PIECE):
            expected = repeated(MASKED_LINE, offset, min(MAX_PIECE, size - offset))
            assert file.read(MAX_PIECE) == expected, offset


def check_slowest_piece(name, gap):
    """Every digit starts seven cards, which all overlap."""
    unit = b"0" + gap.encode()
    text = unit * (MAX_PIECE // len(unit))
    client = Client()
    client.ask(f"OPEN {name} {len(text)}")
    client.send_piece(name, 0, text)
    assert client.ask(f"FINISH {name}") == [(0, len(text) - len(unit) + 1)]


def main():
    random.seed(1)
    size = (int(os.environ.get("MEGABYTES", 64)) << 20) // len(LINE) * len(LINE)
    began = time.monotonic()
    server = start_server()
    try:
        pieces = cut_and_shuffle(Client().ask(f"OPEN large {size}"))
        send_in_parallel(pieces[: len(pieces) // 2])
        missing = sum(size for _, size in Client().ask(f"OPEN large {size}"))
        server.kill()
        server.wait()
        assert_card_is_in_no_file()

        server = start_server()
        needed = Client().ask(f"OPEN large {size}")
        lost = sum(size for _, size in needed) - missing
        assert 0 < lost <= 16 * len(pieces), lost
        send_in_parallel(cut_and_shuffle(needed))
        print(f"sent {size} bytes in {time.monotonic() - began:.1f} s, and {lost} of them twice")
        check_large_result(size)

        check_slowest_piece("narrow", " ")
        check_slowest_piece("wide", "\u2013\u202f\u2212")
        server.terminate()
        assert server.wait(10) == 0
    finally:
        server.kill()


if __name__ == "__main__":
    main()
