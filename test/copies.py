#!/usr/bin/env python3
"""Stops the built program's send --out with real signals, as it replaces its two files."""
import os
import signal
import sys

sys.dont_write_bytecode = True
from load import start_server
from send import LINE, MASKED_LINE, output_of, start

COPIES = ["copies/safe.txt", "copies/safe.txt.positions"]
MONDAY = [b"Hi. " + MASKED_LINE, b"MASKED 13 19\n"]
TUESDAY = [MASKED_LINE, b"MASKED 9 19\n"]
SIGNALS = ["SIGINT", "SIGTERM", "SIGHUP", "SIGQUIT", "SIGUSR1", "SIGALRM"]


def write(path, text):
    with open(path, "wb") as file:
        file.write(text)


def read(path):
    with open(path, "rb") as file:
        return file.read()


def inodes():
    return [os.stat(path).st_ino for path in COPIES]


def check_signal_between_copies(name):
    output_of("send --name mon --out copies/safe.txt mon.log")
    assert [read(path) for path in COPIES] == MONDAY
    before = inodes()
    command = start("send --name tue --out copies/safe.txt tue.log")
    while inodes() == before and command.poll() is None:
        pass
    command.send_signal(signal.Signals[name])
    _, stderr = command.communicate()
    assert [read(path) for path in COPIES] == TUESDAY, (name, stderr)
    assert len(os.listdir("copies")) == 2


def main():
    os.mkdir("copies")
    write("mon.log", b"Hi. " + LINE)
    write("tue.log", LINE)
    server = start_server()
    try:
        for name in SIGNALS * 10:
            check_signal_between_copies(name)
    finally:
        server.kill()


if __name__ == "__main__":
    main()
