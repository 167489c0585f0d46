#!/usr/bin/env python3
"""Runs the built program's send command: a large transcript with two kills of the server, and what
only a real machine shows. LINE_COUNT sets the size of the large transcript."""
import glob
import os
import socket
import sys
import time

sys.dont_write_bytecode = True
from support import (
    LINE, MASKED_LINE, PORT, assert_fails, output_of, start_command, start_server, write
)

LINES = int(os.environ.get("LINE_COUNT", 2_000_000))
LINES_PER_BLOCK = 10_000
MAX_MEGABYTES = 32  # The large transcript's positions alone would take more.


def check_refused_files():
    os.mkfifo("pipe")
    assert_fails(start_command("send --name pipe pipe"), "unreadable")
    with open("huge", "wb") as file:
        file.truncate((16 << 30) + 1)
    assert_fails(start_command("send --name huge huge"), "too_large")
    os.remove("huge")
    assert output_of("list") == ""


def check_missing_temp_folder():
    write("a.log", LINE * 16_384)
    write("b.log", LINE * 16_385)
    printed = output_of("send --name a a.log", temp_folder="nowhere")
    assert printed == "a: 557056 bytes, 557056 sent, 16384 masked\n"
    assert_fails(start_command("send --name b b.log", temp_folder="nowhere"), "temp_file")
    assert output_of("send --name b b.log") == "b: 557090 bytes, 0 sent, 16385 masked\n"


def overwrite(path, offset, new):
    with open(path, "r+b") as file:
        file.seek(offset)
        file.write(new)


def assert_differs(arguments, place, file, server):
    before = sorted(os.listdir())
    stderr = assert_fails(start_command(arguments), "differs")
    assert stderr.split("\n")[1:] == [place, f"file:   {file}", f"server: {server}", ""], stderr
    assert sorted(os.listdir()) == before


def check_differences_between_reads():
    with open("day.log", "wb") as file:
        file.write(LINE + b"agent: thanks for waiting\n" * 200_000)
    output_of("send --name day --id mon day.log")
    for offset in [1_048_576, 3_000_000]:
        overwrite("day.log", offset, b"#")
    assert_differs(
        "send --name day --id mon --out safe.txt day.log",
        "at byte 1048576, line 40330",
        "nks for waiting?agent: thanks #or waiting?agent: thanks for w",
        "nks for waiting?agent: thanks for waiting?agent: thanks for w",
    )

    # This wrong byte ends a read, and the card after it is only in FILE.
    overwrite("day.log", 1_048_575, b"# my new card is 5555 5555 5555 4444.")
    assert_differs(
        "send --name day --id mon day.log",
        "at byte 1048575, line 40330",
        "anks for waiting?agent: thanks# my new card is **** **** ****",
        "anks for waiting?agent: thanks for waiting?agent: thanks for ",
    )


def check_difference_at_the_end():
    modified = int(os.path.getmtime("large.log"))
    offset = LINES * len(LINE) - 2
    overwrite("large.log", offset, b"#")
    began = time.monotonic()
    assert_differs(
        f"send --name large --id {modified} large.log",
        f"at byte {offset}, line {LINES}",
        "e card **** **** ****-****, th#?",
        "e card **** **** ****-****, thx?",
    )
    print(f"found a wrong byte at the end in {time.monotonic() - began:.1f} s")


def check_giving_up():
    def assert_gives_up():
        began = time.monotonic()
        assert_fails(start_command("send --name large --wait 2 large.log"), "gave_up")
        assert 2 <= time.monotonic() - began < 5

    assert_gives_up()
    with socket.create_server(("127.0.0.1", PORT)):
        assert_gives_up()


def has_sent_a_third():
    try:
        with open("data/transcripts/ann/large.txt", "rb") as file:
            file.seek(LINES // 3 * len(LINE))
            return file.read(len(LINE)) == MASKED_LINE
    except FileNotFoundError:
        return False


def has_read_some_back():
    return any(os.path.getsize(draft) > 0 for draft in glob.glob("copies/.*"))


def peak_megabytes(command):
    with open(f"/proc/{command.pid}/status") as status:
        return int(status.read().split("VmHWM:")[1].split()[0]) >> 10


def check_copies():
    assert sorted(os.listdir("copies")) == ["safe.txt", "safe.txt.positions"]
    assert os.listdir("temp") == []
    with open("copies/safe.txt", "rb") as text, open("copies/safe.txt.positions") as positions:
        for first in range(0, LINES, LINES_PER_BLOCK):
            assert text.read(LINES_PER_BLOCK * len(LINE)) == MASKED_LINE * LINES_PER_BLOCK, first
            numbers = range(first, first + LINES_PER_BLOCK)
            listed = "".join(f"MASKED {number * len(LINE) + 9} 19\n" for number in numbers)
            assert positions.read(len(listed)) == listed, first
        assert not text.read() and not positions.read()


def main():
    for folder in ["copies", "temp"]:
        os.mkdir(folder)
    with open("large.log", "wb") as file:
        for _ in range(LINES // LINES_PER_BLOCK):
            file.write(LINE * LINES_PER_BLOCK)
    check_giving_up()

    server, command = start_server(), None
    try:
        check_refused_files()
        check_missing_temp_folder()
        began = time.monotonic()
        command = start_command("send --name large --out copies/safe.txt large.log")
        for is_time in [has_sent_a_third, has_read_some_back]:
            while not is_time():
                assert command.poll() is None, command.communicate()
                time.sleep(0.002)
            server.kill()
            server.wait()
            print(f"killed at {time.monotonic() - began:.1f} s, {peak_megabytes(command)} MB")
            time.sleep(2)
            assert command.poll() is None and not os.path.exists("copies/safe.txt")
            assert peak_megabytes(command) < MAX_MEGABYTES
            server = start_server()

        stdout, stderr = command.communicate()
        print(f"done at {time.monotonic() - began:.1f} s: {stdout}{stderr}", end="")
        size = LINES * len(LINE)
        sent = int(stdout.split()[3])
        assert stdout == f"large: {size} bytes, {sent} sent, {LINES} masked\n"
        # The first kill can lose a piece's OK, and an edge's digits.
        assert command.returncode == 0 and size - (1 << 20) <= sent <= size + 16
        check_copies()
        check_difference_at_the_end()
        check_differences_between_reads()
    finally:
        server.kill()
        if command:
            command.kill()


if __name__ == "__main__":
    main()
