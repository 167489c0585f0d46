#!/usr/bin/env python3
"""Runs the built program's send --out with real signals, a renamed FILE, lost output and a link."""
import os
import signal
import sys
import time

sys.dont_write_bytecode = True
from support import (
    LINE, MASKED_LINE, assert_fails, output_of, read, start_command, start_server, write
)

COPIES = ["copies/safe.txt", "copies/safe.txt.positions"]
MONDAY = [b"Hi. " + MASKED_LINE, b"MASKED 13 19\n"]
TUESDAY = [MASKED_LINE, b"MASKED 9 19\n"]
SIGNALS = ["SIGINT", "SIGTERM", "SIGHUP", "SIGQUIT", "SIGUSR1", "SIGALRM"]


def inodes():
    return [os.stat(path).st_ino for path in COPIES]


def check_signal_between_copies(name):
    output_of("send --name mon --out copies/safe.txt mon.log")
    assert [read(path) for path in COPIES] == MONDAY
    before = inodes()
    command = start_command("send --name tue --out copies/safe.txt tue.log")
    while inodes() == before and command.poll() is None:
        pass
    command.send_signal(signal.Signals[name])
    _, stderr = command.communicate()
    assert [read(path) for path in COPIES] == TUESDAY, (name, stderr)
    assert len(os.listdir("copies")) == 2
    assert stderr == "" or stderr.startswith("seams: interrupted: "), stderr


def check_rotated_file():
    write("large.log", LINE * 1_500_000)
    before = inodes()
    command = start_command("send --name large --out copies/safe.txt large.log")
    while not os.path.exists("data/transcripts/ann/large.txt"):
        assert command.poll() is None, command.communicate()
        time.sleep(0.002)
    os.rename("large.log", "large.log.1")
    assert_fails(command, "unreadable")
    assert inodes() == before and len(os.listdir("copies")) == 2


def check_lost_output():
    with open("/dev/full", "w") as full:
        command = start_command("send --name lost --out lost.txt tue.log", stdout=full)
    _, stderr = command.communicate()
    assert command.returncode == 1 and stderr.startswith("seams: output_lost: "), stderr
    assert [read("lost.txt"), read("lost.txt.positions")] == TUESDAY


def check_copy_that_is_a_link():
    os.mkdir("kept")
    write("kept/real.txt", b"earlier")
    os.symlink("kept/real.txt", "safe.txt")
    output_of("send --name linked --out safe.txt tue.log")
    assert os.path.islink("safe.txt") and os.listdir("kept") == ["real.txt"]
    assert [read("kept/real.txt"), read("safe.txt.positions")] == TUESDAY
    assert os.stat("safe.txt.positions").st_mode & 0o777 == 0o600


def main():
    for folder in ["copies", "temp"]:
        os.mkdir(folder)
    write("mon.log", b"Hi. " + LINE)
    write("tue.log", LINE)
    server = start_server()
    try:
        for name in SIGNALS * 10:
            check_signal_between_copies(name)
        check_rotated_file()
        check_lost_output()
        check_copy_that_is_a_link()
        assert_fails(start_command("send --name tue --out nowhere/safe.txt tue.log"), "cant_save")
    finally:
        server.kill()


if __name__ == "__main__":
    main()
