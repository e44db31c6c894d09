"""Starts the built server and talks to it, for the scripts in this folder.

The test runner sets PROGRAM and PORT, and starts each script in an empty folder.
"""
import atexit
import csv
import itertools
import os
import resource
import socket
import subprocess
import time

PORT = int(os.environ["PORT"])
TERMINALS = [f"desk{index}" for index in range(100)]
FIRST_NUMBER = 999_999_999_999


def token(name):
    return f"{name}-0123456789abcdef"


def token_list(names):
    return ",".join(f"{name}:{token(name)}" for name in names)


class Server:
    """A run of the program, which may or may not get as far as listening."""

    def __init__(
        self,
        folder="data",
        is_new=False,
        port=PORT,
        first_number=FIRST_NUMBER,
        terminals=TERMINALS,
        memory=None,
        stderr=None,
    ):
        flags = ["--listen", f"127.0.0.1:{port}", "--data", folder]
        flags += ["--first-number", str(first_number)]
        if is_new:
            flags.append("--new-register")
        settings = {
            "TERMINAL_TOKENS": token_list(terminals),
            "AUDITOR_TOKENS": token_list(["auditor"]),
        }
        if memory:
            settings["STET_MEMORY"] = memory
        self.process = subprocess.Popen(
            [os.environ["PROGRAM"], *flags],
            env={**os.environ, **settings},
            stdout=subprocess.PIPE,
            stderr=stderr,
        )
        atexit.register(self.kill)

    def does_listen(self):
        """Waits until it says that it's listening, or ends with no output."""
        line = self.process.stdout.readline()
        assert line == b"" or line.startswith(b"listening on"), line
        return line != b""

    def exit_code(self):
        return self.process.wait(60)

    def log(self):
        """Waits for it to end, and returns what it wrote to a `stderr` that's a pipe."""
        return self.process.communicate(timeout=60)[1].decode()

    def kill(self):
        self.process.kill()
        self.process.wait()

    def shut_down(self):
        self.process.terminate()
        assert self.exit_code() == 0, "the server didn't stop cleanly"

    def fill_disk(self):
        """From now on, the system refuses every write that the server makes to a file."""
        resource.prlimit(self.process.pid, resource.RLIMIT_FSIZE, (0, 0))

    def peak_kilobytes(self):
        with open(f"/proc/{self.process.pid}/status") as status:
            return next(int(line.split()[1]) for line in status if line.startswith("VmHWM:"))


def start(**settings):
    began = time.monotonic()
    server = Server(**settings)
    assert server.does_listen(), "the server didn't start"
    print(f"started in {time.monotonic() - began:.1f} s")
    return server


class Client:
    def __init__(self, role, name):
        self.socket = socket.create_connection(("127.0.0.1", PORT), timeout=60)
        self.lines = self.socket.makefile(encoding="utf-8")
        assert self.ask(f"{role} {token(name)}") == "OK"

    def ask(self, request):
        self.socket.sendall(f"{request}\r\n".encode())
        return self.lines.readline().rstrip("\n")

    def ask_all(self, requests):
        self.socket.sendall("".join(f"{request}\n" for request in requests).encode())
        return [self.lines.readline().rstrip("\n") for _ in requests]


def connect_terminal(name=TERMINALS[0]):
    return Client("TERMINAL", name)


def connect_auditor():
    return Client("AUDITOR", "auditor")


class Download:
    """Reads the first thousand rows at once, and leaves the rest until they're asked for."""

    def __init__(self, request, client=None):
        self.client = client or connect_auditor()
        status, count = self.client.ask(request).split()
        assert status == "OK", count
        self.row_count = int(count)
        self.header = self.client.lines.readline()
        self.lines = list(itertools.islice(self.client.lines, min(self.row_count, 1_000)))

    def finish(self):
        """Returns each row's line."""
        self.lines += itertools.islice(self.client.lines, self.row_count - len(self.lines))
        last = self.lines[-1] if self.lines else self.header
        assert len(self.lines) == self.row_count and last.endswith("\n"), "it was cut short"
        return self.lines

    def rows(self):
        """Gives each row's cells, by their headings."""
        headings = self.header.rstrip("\n").split(",")
        return (dict(zip(headings, cells, strict=True)) for cells in csv.reader(self.finish()))
