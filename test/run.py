#!/usr/bin/env python3
"""Runs the built server with many terminals and the largest requests, through a kill and a shutdown,
and then with a register that fills its memory.

The test runner sets PROGRAM and PORT, and starts this in an empty folder. Set CHEQUES to try a
larger register.
"""
import csv
import itertools
import os
import socket
import subprocess
import time
from concurrent.futures import ThreadPoolExecutor

PORT = int(os.environ["PORT"])
TERMINALS = [f"desk{index}" for index in range(100)]
CHEQUES_EACH = int(os.environ.get("CHEQUES", 10_000)) // len(TERMINALS)
FIRST_NUMBER = 999_999_999_999
PAYEE = "é" * 100
AMOUNT = "999999999.99"
WORDS = (
    "Nine hundred ninety-nine million nine hundred ninety-nine thousand nine hundred ninety-nine"
    " dollars and ninety-nine cents"
)
REPORTS = [("PRINTED", "printed"), ("SPOILED", "voided"), ("CANCEL", "voided"), (None, "pending")]

servers = []


def token(name):
    return f"{name}-0123456789abcdef"


def launch(port, folder="data", **settings):
    flags = ["--listen", f"127.0.0.1:{port}", "--data", folder, "--first-number", str(FIRST_NUMBER)]
    tokens = {
        "TERMINAL_TOKENS": ",".join(f"{name}:{token(name)}" for name in TERMINALS),
        "AUDITOR_TOKENS": f"auditor:{token('auditor')}",
    }
    server = subprocess.Popen(
        [os.environ["PROGRAM"], *flags],
        env={**os.environ, **tokens, **settings},
        stdout=subprocess.PIPE,
    )
    servers.append(server)
    return server


def start(**settings):
    began = time.monotonic()
    server = launch(PORT, **settings)
    assert server.stdout.readline().startswith(b"listening on"), "the server didn't start"
    print(f"started in {time.monotonic() - began:.1f} s")
    return server


class Client:
    def __init__(self, role, name):
        self.socket = socket.create_connection(("127.0.0.1", PORT), timeout=60)
        self.lines = self.socket.makefile(encoding="utf-8")
        assert self.ask(f"{role} {token(name)}") == "OK"

    def ask(self, request):
        self.socket.sendall(f"{request}\r\n".encode())
        return self.lines.readline().rstrip("\n")


def print_cheques(name):
    """Returns the number, fate and terminal of each cheque that it was given."""
    terminal = Client("TERMINAL", name)
    told = []
    for index in range(CHEQUES_EACH):
        status, number, words = terminal.ask(f"ISSUE {index:064} {AMOUNT} {PAYEE}").split(" ", 2)
        assert (status, words) == ("OK", WORDS)
        verb, fate = REPORTS[index % len(REPORTS)]
        if verb:
            assert terminal.ask(f"{verb} {number}") == f"OK {number} {fate}"
        told.append((int(number), fate, name))
    return told


def check_audit(told):
    began = time.monotonic()
    auditor = Client("AUDITOR", "auditor")
    assert auditor.ask("AUDIT") == f"OK {len(told)}"
    for expected, row in zip(told, csv.DictReader(auditor.lines)):
        assert (int(row["number"]), row["fate"], row["issued_by"]) == expected, row
        assert (row["amount"], row["payee"]) == (AMOUNT, PAYEE), row
    assert int(row["number"]) == told[-1][0], "the download was cut short"
    print(f"downloaded in {time.monotonic() - began:.1f} s")


def check_many_terminals():
    server = start()
    began = time.monotonic()
    with ThreadPoolExecutor(len(TERMINALS)) as pool:
        told = sorted(cheque for cheques in pool.map(print_cheques, TERMINALS) for cheque in cheques)
    print(f"issued {len(told)} cheques in {time.monotonic() - began:.1f} s")
    next_number = FIRST_NUMBER + len(told)
    assert [number for number, _, _ in told] == list(range(FIRST_NUMBER, next_number))

    assert launch(PORT + 1).wait(60) == 3, "a second server started on the same register"

    server.kill()
    server.wait()
    server = start()
    check_audit(told)

    server.terminate()
    assert server.wait(60) == 0, "the server didn't stop cleanly"
    server = start()
    check_audit(told)
    reply = Client("TERMINAL", TERMINALS[0]).ask("ISSUE last 0.00 Acme")
    assert reply == f"OK {next_number} Zero dollars and zero cents", reply
    server.kill()
    server.wait()


def issue_until_full(name):
    """Returns the number, fate and terminal of each cheque that it was given."""
    terminal = Client("TERMINAL", name)
    told = []
    for index in itertools.count():
        assert index < 100_000, "the memory never filled"
        reply = terminal.ask(f"ISSUE {index} {AMOUNT} {PAYEE}")
        if reply == "ERR unavailable":
            return told
        told.append((int(reply.split()[1]), "pending", name))


def check_full_memory():
    """Whatever the server has taken in, the auditor can download."""
    server = start(folder="full", STET_MEMORY="32M")
    with ThreadPoolExecutor(50) as pool:
        told = sorted(itertools.chain(*pool.map(issue_until_full, TERMINALS[:50])))
    check_audit(told)
    server.kill()
    server.wait()


try:
    check_many_terminals()
    check_full_memory()
finally:
    for each in servers:
        each.kill()
        each.wait()
