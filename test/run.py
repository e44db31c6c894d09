#!/usr/bin/env python3
"""Runs the built server with many terminals and the largest requests, through a kill and a shutdown,
then with a register that fills its memory, and then with ten years of closes.

Set CHEQUES to try a larger register.
"""
import os
import time
from concurrent.futures import ThreadPoolExecutor

from cheques import (
    ACCENTED_PAYEE, LARGEST_AMOUNT, TEN_YEARS, Told, check_audit, check_books, issue_until_refused,
    report, work_at_once,
)
from harness import (
    FIRST_NUMBER, PORT, TERMINALS, Download, Server, connect_auditor, connect_terminal, start,
)

CHEQUES_EACH = int(os.environ.get("CHEQUES", 10_000)) // len(TERMINALS)
MAX_LINE_SIZE = 1024
WORDS = (
    "Nine hundred ninety-nine million nine hundred ninety-nine thousand nine hundred ninety-nine"
    " dollars and ninety-nine cents"
)
REPORTS = [["PRINTED"], ["SPOILED"], ["CANCEL"], []]

# The server library asks for at least eight times the size of the program.
SMALL_MEMORY = "32M"

# The size of a terminal's name, the payee, and the reports on each cheque. The first makes the most
# rows for the memory, and the last makes the longest, since each void is given a note.
ROW_SHAPES = [
    (2, "A", []),
    (6, ACCENTED_PAYEE, []),
    (255, "A" + '"' * 199, ["PRINTED", "CANCEL"]),
]

# The server fills 48 MB of this, and check_ten_years's cheques take 39 MB by themselves.
TEN_YEARS_MEMORY = "64M"


def print_cheques(name):
    terminal = connect_terminal(name)
    told = []
    for index in range(CHEQUES_EACH):
        reply = terminal.ask(f"ISSUE {index:064} {LARGEST_AMOUNT} {ACCENTED_PAYEE}")
        status, number, words = reply.split(" ", 2)
        assert (status, words) == ("OK", WORDS)
        told.append(Told(int(number), name))
        report(terminal, told[-1], REPORTS[index % len(REPORTS)])
        if index % 25 == 2:
            assert terminal.ask(f"SEEN {number}") == "OK"
    return told


def check_halt(last_number):
    """The longest SEEN halts the register for every terminal."""
    terminals = [connect_terminal(name) for name in TERMINALS]
    assert terminals[0].ask(f"SEEN {last_number}") == "OK"
    assert terminals[0].ask("SEEN ".ljust(MAX_LINE_SIZE, "9")) == "ERR register_behind"
    with ThreadPoolExecutor(len(terminals)) as pool:
        replies = pool.map(lambda terminal: terminal.ask("ISSUE late 0.00 Acme"), terminals)
        assert set(replies) == {"ERR register_behind"}


def check_many_terminals():
    assert Server().exit_code() == 2 and not os.path.exists("data"), "a register began unasked"
    server = start(is_new=True)
    began = time.monotonic()
    told = work_at_once(TERMINALS, print_cheques)
    print(f"issued {len(told)} cheques in {time.monotonic() - began:.1f} s")
    next_number = FIRST_NUMBER + len(told)
    assert [cheque.number for cheque in told] == list(range(FIRST_NUMBER, next_number))

    assert Server(port=PORT + 1).exit_code() == 3, "a second server started on the same register"
    assert Server(port=PORT + 1, is_new=True).exit_code() == 2, "a register in use was begun again"
    assert connect_terminal().ask("CLOSE 2026-10") == "OK 2026-10 closed"

    server.kill()
    server = start()
    check_audit(told, ACCENTED_PAYEE)
    check_books("2026-10", ["2026-10"])

    server.shut_down()
    server = start()
    check_audit(told, ACCENTED_PAYEE)
    check_books("2026-10", ["2026-10"])
    reply = connect_terminal().ask("ISSUE last 0.00 Acme")
    assert reply == f"OK {next_number} Zero dollars and zero cents", reply
    check_halt(next_number)
    server.kill()


def check_audits_at_once(told, payee):
    with ThreadPoolExecutor(4) as pool:
        books = pool.submit(check_books, "open", TEN_YEARS)
        list(pool.map(lambda _: check_audit(told, payee), range(3)))
        books.result()


def check_full_memory(name_size, payee, verbs):
    """Whatever the server has taken in, auditors can download, and again after any restart."""
    names = [f"{index:d>{name_size}}" for index in range(40)]
    settings = {"folder": f"full-{name_size}", "memory": SMALL_MEMORY, "terminals": names}
    server = start(is_new=True, **settings)
    connect_terminal(names[0]).ask_all([f"CLOSE {month}" for month in TEN_YEARS])
    told = issue_until_refused(payee, verbs, names)
    print(f"{len(told)} cheques filled {SMALL_MEMORY}")

    check_audits_at_once(told, payee)
    for stop in [Server.kill, Server.shut_down]:
        stop(server)
        server = start(**settings)
        check_audits_at_once(told, payee)

    terminal = connect_terminal(names[0])
    assert terminal.ask(f"SEEN {told[-1].number}") == "OK"
    assert terminal.ask(f"SEEN {told[-1].number + 1}") == "ERR register_behind"
    server.kill()


def check_ten_years():
    """Most cheques stay pending, so the statements have about sixty times as many rows in all."""
    settings = {"folder": "ten-years", "memory": TEN_YEARS_MEMORY}
    server = start(is_new=True, **settings)
    terminals = [connect_terminal(name) for name in TERMINALS[:84]]
    auditor = connect_auditor()
    books = {}
    began = time.monotonic()
    with ThreadPoolExecutor(len(terminals)) as pool:
        for index, month in enumerate(TEN_YEARS):
            orders = [f"ISSUE {month}-{order} 1.00 Acme" for order in range(10)]
            for replies in pool.map(lambda terminal: terminal.ask_all(orders), terminals):
                assert all(reply.startswith("OK ") for reply in replies), replies
            requests = [f"CANCEL {FIRST_NUMBER + 256 * index}", f"CLOSE {month}"]
            assert terminals[0].ask_all(requests)[1] == f"OK {month} closed"
            if index in (0, 60, 119):
                for request in [f"STATEMENT {month}", f"TOTALS {month}"]:
                    books[request] = Download(request, auditor).finish()
    print(f"closed ten years in {time.monotonic() - began:.1f} s")
    assert books["TOTALS 2025-12"][4] == "carried_forward,100680,100680.00\n"

    for stop in [Server.kill, Server.shut_down]:
        stop(server)
        server = start(**settings)
        auditor = connect_auditor()
        for request, lines in books.items():
            assert Download(request, auditor).finish() == lines, request
    server.kill()


check_many_terminals()
for shape in ROW_SHAPES:
    check_full_memory(*shape)
check_ten_years()
