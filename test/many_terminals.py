#!/usr/bin/env python3
"""A hundred terminals send the largest requests, and all that they're told outlasts each stop.

Set CHEQUES to try a larger register.
"""
import os
import time
from concurrent.futures import ThreadPoolExecutor

from cheques import (
    ACCENTED_PAYEE, LARGEST_AMOUNT, Told, check_audit, check_books, report, work_at_once,
)
from harness import FIRST_NUMBER, PORT, TERMINALS, Server, connect_terminal, start

CHEQUES_EACH = int(os.environ.get("CHEQUES", 10_000)) // len(TERMINALS)
MAX_LINE_SIZE = 1024
WORDS = (
    "Nine hundred ninety-nine million nine hundred ninety-nine thousand nine hundred ninety-nine"
    " dollars and ninety-nine cents"
)
REPORTS = [["PRINTED"], ["SPOILED"], ["CANCEL"], []]


def print_cheques(name):
    terminal = connect_terminal(name)
    told = []
    for index in range(CHEQUES_EACH):
        reply = terminal.ask(f"ISSUE {index:064} {LARGEST_AMOUNT} {ACCENTED_PAYEE}")
        status, number, words = reply.split(" ", 2)
        assert (status, words) == ("OK", WORDS)
        told.append(Told(int(number), name))
        report(terminal, told[-1], REPORTS[index % len(REPORTS)])
        if index % 25 == 2:
            assert terminal.ask(f"SEEN {number}") == "OK"
    return told


def check_halt(last_number):
    """The longest SEEN halts the register for every terminal."""
    terminals = [connect_terminal(name) for name in TERMINALS]
    assert terminals[0].ask(f"SEEN {last_number}") == "OK"
    assert terminals[0].ask("SEEN ".ljust(MAX_LINE_SIZE, "9")) == "ERR register_behind"
    with ThreadPoolExecutor(len(terminals)) as pool:
        replies = pool.map(lambda terminal: terminal.ask("ISSUE late 0.00 Acme"), terminals)
        assert set(replies) == {"ERR register_behind"}


def check_many_terminals():
    assert Server().exit_code() == 2 and not os.path.exists("data"), "a register began unasked"
    server = start(is_new=True)
    began = time.monotonic()
    told = work_at_once(TERMINALS, print_cheques)
    print(f"issued {len(told)} cheques in {time.monotonic() - began:.1f} s")
    next_number = FIRST_NUMBER + len(told)
    assert [cheque.number for cheque in told] == list(range(FIRST_NUMBER, next_number))

    assert Server(port=PORT + 1).exit_code() == 3, "a second server started on the same register"
    assert Server(port=PORT + 1, is_new=True).exit_code() == 2, "a register in use was begun again"
    assert connect_terminal().ask("CLOSE 2026-10") == "OK 2026-10 closed"

    for stop in [Server.kill, Server.shut_down]:
        stop(server)
        server = start()
        check_audit(told, ACCENTED_PAYEE)
        check_books("2026-10", ["2026-10"])

    reply = connect_terminal().ask("ISSUE last 0.00 Acme")
    assert reply == f"OK {next_number} Zero dollars and zero cents", reply
    check_halt(next_number)
    server.kill()


check_many_terminals()
