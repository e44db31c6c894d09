#!/usr/bin/env python3
"""Runs the built server with many terminals and the largest requests, through a kill and a shutdown,
then with a register that fills its memory, and then with ten years of closes.

Set CHEQUES to try a larger register.
"""
import itertools
import os
import time
from concurrent.futures import ThreadPoolExecutor

from harness import (
    FIRST_NUMBER, PORT, TERMINALS, Download, Server, connect_auditor, connect_terminal, start,
)

CHEQUES_EACH = int(os.environ.get("CHEQUES", 10_000)) // len(TERMINALS)
MAX_LINE_SIZE = 1024
PAYEE = "é" * 100
NOTE = "N" + '"' * 199
AMOUNT = "999999999.99"
WORDS = (
    "Nine hundred ninety-nine million nine hundred ninety-nine thousand nine hundred ninety-nine"
    " dollars and ninety-nine cents"
)
REPORTS = [("PRINTED", "printed"), ("SPOILED", "voided"), ("CANCEL", "voided"), (None, "pending")]

# The server library asks for at least eight times the size of the program.
SMALL_MEMORY = "32M"

# The size of a terminal's name, the payee, and the reports on each cheque. The first makes the most
# rows for the memory, and the last makes the longest, since each void is given a note.
ROW_SHAPES = [
    (2, "A", []),
    (6, PAYEE, []),
    (255, "A" + '"' * 199, [("PRINTED", "printed"), ("CANCEL", "voided")]),
]

TEN_YEARS = [f"{year}-{month:02}" for year in range(2016, 2026) for month in range(1, 13)]

# The server fills 48 MB of this, and check_ten_years's cheques take 39 MB by themselves.
TEN_YEARS_MEMORY = "64M"


def print_cheques(name):
    """Returns the number, fate and terminal of each cheque that it was given."""
    terminal = connect_terminal(name)
    told = []
    for index in range(CHEQUES_EACH):
        status, number, words = terminal.ask(f"ISSUE {index:064} {AMOUNT} {PAYEE}").split(" ", 2)
        assert (status, words) == ("OK", WORDS)
        verb, fate = REPORTS[index % len(REPORTS)]
        if verb:
            assert terminal.ask(f"{verb} {number}") == f"OK {number} {fate}"
        if fate == "voided":
            assert terminal.ask(f"NOTE {number} {NOTE}") == f"OK {number} noted"
        if index % 25 == 2:
            assert terminal.ask(f"SEEN {number}") == "OK"
        told.append((int(number), fate, name))
    return told


def check_audit(told, payee=PAYEE, unnoted=()):
    """Each void has its own terminal's note, unless its number is in `unnoted`."""
    began = time.monotonic()
    for expected, row in zip(told, Download("AUDIT").rows(), strict=True):
        assert (int(row["number"]), row["fate"], row["issued_by"]) == expected, row
        assert (row["amount"], row["payee"]) == (AMOUNT, payee), row
        number, fate, name = expected
        has_note = fate == "voided" and number not in unnoted
        assert (row["note"], row["noted_by"]) == ((NOTE, name) if has_note else ("", "")), row
    print(f"downloaded in {time.monotonic() - began:.1f} s")


def check_books(period, months):
    """Every cheque was issued in this period, and none has changed since."""
    auditor = connect_auditor()
    cheques = Download("AUDIT", auditor)
    cheques.finish()
    began = time.monotonic()
    statement = Download(f"STATEMENT {period}", auditor).rows()
    for row, cheque in zip(statement, cheques.rows(), strict=True):
        assert row == {**cheque, "was": ""}, row
    cents = cheques.row_count * int(AMOUNT.replace(".", ""))
    issued = f"issued,{cheques.row_count},{cents // 100}.{cents % 100:02}\n"
    assert Download(f"TOTALS {period}", auditor).finish()[1] == issued
    assert [row["month"] for row in Download("MONTHS", auditor).rows()] == months
    print(f"downloaded the books in {time.monotonic() - began:.1f} s")


def check_halt(last_number):
    """The longest SEEN halts the register for every terminal."""
    terminals = [connect_terminal(name) for name in TERMINALS]
    assert terminals[0].ask(f"SEEN {last_number}") == "OK"
    assert terminals[0].ask("SEEN ".ljust(MAX_LINE_SIZE, "9")) == "ERR register_behind"
    with ThreadPoolExecutor(len(terminals)) as pool:
        replies = pool.map(lambda terminal: terminal.ask("ISSUE late 0.00 Acme"), terminals)
        assert set(replies) == {"ERR register_behind"}


def check_many_terminals():
    assert Server().exit_code() == 2 and not os.path.exists("data"), "a register began unasked"
    server = start(is_new=True)
    began = time.monotonic()
    with ThreadPoolExecutor(len(TERMINALS)) as pool:
        told = sorted(cheque for cheques in pool.map(print_cheques, TERMINALS) for cheque in cheques)
    print(f"issued {len(told)} cheques in {time.monotonic() - began:.1f} s")
    next_number = FIRST_NUMBER + len(told)
    assert [number for number, _, _ in told] == list(range(FIRST_NUMBER, next_number))

    assert Server(port=PORT + 1).exit_code() == 3, "a second server started on the same register"
    assert Server(port=PORT + 1, is_new=True).exit_code() == 2, "a register in use was begun again"
    assert connect_terminal().ask("CLOSE 2026-10") == "OK 2026-10 closed"

    server.kill()
    server = start()
    check_audit(told)
    check_books("2026-10", ["2026-10"])

    server.shut_down()
    server = start()
    check_audit(told)
    check_books("2026-10", ["2026-10"])
    reply = connect_terminal().ask("ISSUE last 0.00 Acme")
    assert reply == f"OK {next_number} Zero dollars and zero cents", reply
    check_halt(next_number)
    server.kill()


def issue_until_full(name, payee, reports, unnoted):
    """Returns the number, fate and terminal of each cheque that it was given.

    If there's no room for a void's note, it adds that number to `unnoted`.
    """
    terminal = connect_terminal(name)
    told = []
    for index in itertools.count():
        assert index < 100_000, "the memory never filled"
        reply = terminal.ask(f"ISSUE {index} {AMOUNT} {payee}")
        if reply == "ERR unavailable":
            return told
        number = int(reply.split()[1])
        told.append((number, "pending", name))
        for verb, fate in reports:
            reply = terminal.ask(f"{verb} {number}")
            if reply == "ERR unavailable":
                return told
            assert reply == f"OK {number} {fate}", reply
            told[-1] = (number, fate, name)
            if fate == "voided":
                reply = terminal.ask(f"NOTE {number} {NOTE}")
                if reply == "ERR unavailable":
                    unnoted.add(number)
                    return told
                assert reply == f"OK {number} noted", reply


def check_audits_at_once(told, payee, unnoted):
    with ThreadPoolExecutor(4) as pool:
        books = pool.submit(check_books, "open", TEN_YEARS)
        list(pool.map(lambda _: check_audit(told, payee, unnoted), range(3)))
        books.result()


def check_full_memory(name_size, payee, reports):
    """Whatever the server has taken in, auditors can download, and again after any restart."""
    names = [f"{index:d>{name_size}}" for index in range(40)]
    settings = {"folder": f"full-{name_size}", "memory": SMALL_MEMORY, "terminals": names}
    server = start(is_new=True, **settings)
    connect_terminal(names[0]).ask_all([f"CLOSE {month}" for month in TEN_YEARS])
    unnoted = set()
    with ThreadPoolExecutor(len(names)) as pool:
        each_told = pool.map(lambda name: issue_until_full(name, payee, reports, unnoted), names)
        told = sorted(itertools.chain(*each_told))
    print(f"{len(told)} cheques filled {SMALL_MEMORY}")

    check_audits_at_once(told, payee, unnoted)
    for stop in [Server.kill, Server.shut_down]:
        stop(server)
        server = start(**settings)
        check_audits_at_once(told, payee, unnoted)

    terminal = connect_terminal(names[0])
    assert terminal.ask(f"SEEN {told[-1][0]}") == "OK"
    assert terminal.ask(f"SEEN {told[-1][0] + 1}") == "ERR register_behind"
    server.kill()


def check_ten_years():
    """Most cheques stay pending, so the statements have about sixty times as many rows in all."""
    settings = {"folder": "ten-years", "memory": TEN_YEARS_MEMORY}
    server = start(is_new=True, **settings)
    terminals = [connect_terminal(name) for name in TERMINALS[:84]]
    auditor = connect_auditor()
    books = {}
    began = time.monotonic()
    with ThreadPoolExecutor(len(terminals)) as pool:
        for index, month in enumerate(TEN_YEARS):
            orders = [f"ISSUE {month}-{order} 1.00 Acme" for order in range(10)]
            for replies in pool.map(lambda terminal: terminal.ask_all(orders), terminals):
                assert all(reply.startswith("OK ") for reply in replies), replies
            requests = [f"CANCEL {FIRST_NUMBER + 256 * index}", f"CLOSE {month}"]
            assert terminals[0].ask_all(requests)[1] == f"OK {month} closed"
            if index in (0, 60, 119):
                for request in [f"STATEMENT {month}", f"TOTALS {month}"]:
                    books[request] = Download(request, auditor).finish()
    print(f"closed ten years in {time.monotonic() - began:.1f} s")
    assert books["TOTALS 2025-12"][4] == "carried_forward,100680,100680.00\n"

    for stop in [Server.kill, Server.shut_down]:
        stop(server)
        server = start(**settings)
        auditor = connect_auditor()
        for request, lines in books.items():
            assert Download(request, auditor).finish() == lines, request
    server.kill()


check_many_terminals()
for shape in ROW_SHAPES:
    check_full_memory(*shape)
check_ten_years()
