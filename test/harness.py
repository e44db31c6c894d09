"""Starts the built server and talks to it, for the scripts in this folder.

The test runner sets PROGRAM and PORT, and starts each script in an empty folder.
"""
import atexit
import csv
import os
import socket
import subprocess
import time

PORT = int(os.environ["PORT"])
TERMINALS = [f"desk{index}" for index in range(100)]
FIRST_NUMBER = 999_999_999_999

servers = []


@atexit.register
def kill_servers():
    for server in servers:
        server.kill()
        server.wait()


def token(name):
    return f"{name}-0123456789abcdef"


def token_list(names):
    return ",".join(f"{name}:{token(name)}" for name in names)


def launch(port, folder="data", is_new=False, stderr=None, **settings):
    flags = ["--listen", f"127.0.0.1:{port}", "--data", folder, "--first-number", str(FIRST_NUMBER)]
    if is_new:
        flags.append("--new-register")
    tokens = {
        "TERMINAL_TOKENS": token_list(TERMINALS),
        "AUDITOR_TOKENS": f"auditor:{token('auditor')}",
    }
    server = subprocess.Popen(
        [os.environ["PROGRAM"], *flags],
        env={**os.environ, **tokens, **settings},
        stdout=subprocess.PIPE,
        stderr=stderr,
    )
    servers.append(server)
    return server


def start(**settings):
    began = time.monotonic()
    server = launch(PORT, **settings)
    assert server.stdout.readline().startswith(b"listening on"), "the server didn't start"
    print(f"started in {time.monotonic() - began:.1f} s")
    return server


class Client:
    def __init__(self, role, name):
        self.socket = socket.create_connection(("127.0.0.1", PORT), timeout=60)
        self.lines = self.socket.makefile(encoding="utf-8")
        assert self.ask(f"{role} {token(name)}") == "OK"

    def ask(self, request):
        self.socket.sendall(f"{request}\r\n".encode())
        return self.lines.readline().rstrip("\n")

    def ask_all(self, requests):
        self.socket.sendall("".join(f"{request}\n" for request in requests).encode())
        return [self.lines.readline().rstrip("\n") for _ in requests]

    def download(self, request):
        status, count = self.ask(request).split()
        assert status == "OK", count
        lines = [self.lines.readline() for _ in range(int(count) + 1)]
        assert lines[-1].endswith("\n"), "the download was cut short"
        return list(csv.reader(lines[1:]))
