"""What the scripts in test/ and slow/ share. It has no #! line, so it isn't run as a test."""
import hashlib
import os
import socket
import subprocess

PORT = int(os.environ["PORT"])
TOKEN = "a-token-for-this-test-only"
MAX_PIECE = 1 << 20
CLIENTS = 4

LINE = b"Use card 4111 1111 1111-1111, thx\n"
MASKED_LINE = b"Use card **** **** ****-****, thx\n"

# Besides a card, it has numbers that have to stay readable.
ORDER_LINE = b"[10:42] customer: it's 4929 1735-8264 0194, order 4111111111111112, thanks\n"
MASKED_ORDER_LINE = ORDER_LINE.replace(b"4929 1735-8264 0194", b"**** ****-**** ****")

# A scattered upload repeats this block. If only its digits are sent, each is held as an edge.
EDGES_PER_BLOCK = 18
DIGITS = b"0 " * EDGES_PER_BLOCK
SCATTERED_BLOCK = b"x" + b" " * 8 + DIGITS + b" x"
DIGITS_OFFSET = SCATTERED_BLOCK.index(DIGITS)


def write(path, text):
    with open(path, "wb") as file:
        file.write(text)


def read(path):
    with open(path, "rb") as file:
        return file.read()


def start_server():
    server = subprocess.Popen(
        [os.environ["PROGRAM"], "--listen", f"127.0.0.1:{PORT}", "--data", "data"],
        env={**os.environ, "TOKENS": f"ann:{TOKEN}"},
        stdout=subprocess.PIPE,
    )
    assert server.stdout.readline().startswith(b"listening")
    return server


class Refused(Exception):
    def __init__(self, reason):
        self.reason = reason


class Client:
    def __init__(self):
        self.socket = socket.create_connection(("127.0.0.1", PORT), timeout=120)
        self.replies = self.socket.makefile("rb")
        self.ask(f"AUTH {TOKEN}")

    def ask(self, line, body=b""):
        """Returns the (offset, size) pairs that the reply lists, and insists that it ends in OK."""
        self.socket.sendall(line.encode() + b"\n" + body)
        spans = []
        while (reply := self.replies.readline()) != b"OK\n":
            if reply.startswith(b"ERR "):
                raise Refused(reply.split()[1].decode())
            assert reply.startswith((b"NEED ", b"MASKED ")), (line, reply)
            spans.append(tuple(map(int, reply.split()[1:])))
        return spans

    def send_piece(self, name, offset, piece):
        self.ask(f"PIECE {name} {offset} {len(piece)} {hashlib.sha256(piece).hexdigest()}", piece)


def refusal(request, *arguments):
    """Returns the reason that a request is refused for, or None if it succeeds."""
    try:
        request(*arguments)
    except Refused as refused:
        return refused.reason


def scatter(client, name, blocks):
    """Sends just the digits of the first `blocks` blocks of a scattered upload."""
    for index in range(blocks):
        client.send_piece(name, index * len(SCATTERED_BLOCK) + DIGITS_OFFSET, DIGITS)


def start_command(arguments, temp_folder="temp", stdout=subprocess.PIPE):
    return subprocess.Popen(
        [os.environ["PROGRAM"], *arguments.split(), "--to", f"127.0.0.1:{PORT}"],
        env={**os.environ, "TOKEN": TOKEN, "TMPDIR": os.path.abspath(temp_folder)},
        stdout=stdout,
        stderr=subprocess.PIPE,
        text=True,
    )


def output_of(arguments, temp_folder="temp"):
    command = start_command(arguments, temp_folder)
    stdout, stderr = command.communicate()
    assert (command.returncode, stderr) == (0, ""), stderr
    return stdout


def assert_fails(command, reason):
    """Waits for a command that has been started, and returns its message."""
    stdout, stderr = command.communicate()
    assert (command.returncode, stdout) == (1, ""), stderr
    assert stderr.startswith(f"seams: {reason}: "), stderr
    return stderr
