"""Fills the server's register with cheques, and checks its downloads against what was told."""
import itertools
import time
from concurrent.futures import ThreadPoolExecutor
from dataclasses import dataclass

from harness import FIRST_NUMBER, TERMINALS, Download, connect_auditor, connect_terminal

LARGEST_AMOUNT = "999999999.99"
SHORT_PAYEE = "Acme Paper Ltd"
LONGEST_PAYEE = "P" * 200
ACCENTED_PAYEE = "é" * 100
LONGEST_NOTE = "N" + '"' * 199
FATE_AFTER = {"PRINTED": "printed", "SPOILED": "voided", "CANCEL": "voided"}
TEN_YEARS = [f"{year}-{month:02}" for year in range(2016, 2026) for month in range(1, 13)]


@dataclass(order=True)
class Told:
    """What a terminal was told of one of its cheques."""

    number: int
    terminal: str
    fate: str = "pending"
    is_noted: bool = False


class Unavailable(Exception):
    """The server had no room for a request."""


def work_at_once(names, work):
    """Runs `work` for each terminal at the same time, and returns all their cheques in order."""
    with ThreadPoolExecutor(len(names)) as pool:
        return sorted(itertools.chain(*pool.map(work, names)))


def ask_for_room(terminal, request):
    reply = terminal.ask(request)
    if reply == "ERR unavailable":
        raise Unavailable(request)
    return reply


def report(terminal, cheque, verbs):
    """Sends each report on the cheque, and then a note if it's void."""
    for verb in verbs:
        reply = ask_for_room(terminal, f"{verb} {cheque.number}")
        assert reply == f"OK {cheque.number} {FATE_AFTER[verb]}", reply
        cheque.fate = FATE_AFTER[verb]
    if cheque.fate == "voided":
        reply = ask_for_room(terminal, f"NOTE {cheque.number} {LONGEST_NOTE}")
        assert reply == f"OK {cheque.number} noted", reply
        cheque.is_noted = True


def issue_until_refused(payee=LONGEST_PAYEE, verbs=(), names=TERMINALS[:16]):
    """Each terminal issues cheques and reports on them, until the memory or the disk is full."""

    def work(name):
        terminal = connect_terminal(name)
        told = []
        try:
            for index in range(100_000):
                reply = ask_for_room(terminal, f"ISSUE {index} {LARGEST_AMOUNT} {payee}")
                assert reply.startswith("OK "), reply
                told.append(Told(int(reply.split()[1]), name))
                report(terminal, told[-1], verbs)
        except Unavailable:
            return told
        raise AssertionError("no request was refused")

    return work_at_once(names, work)


def issue(count, payee, desks=16):
    """Issues this many cheques quickly, by not waiting for each reply."""

    def issue_share(desk):
        terminal = connect_terminal(TERMINALS[desk])
        orders = [f"ISSUE r{index:06} 1.00 {payee}" for index in range(desk, count, desks)]
        for at in range(0, len(orders), 100):
            replies = terminal.ask_all(orders[at : at + 100])
            assert all(reply.startswith("OK ") for reply in replies), replies

    with ThreadPoolExecutor(desks) as pool:
        list(pool.map(issue_share, range(desks)))


def check_numbers(download, count):
    numbers = [int(line.partition(",")[0]) for line in download.finish()]
    assert numbers == list(range(FIRST_NUMBER, FIRST_NUMBER + count))


def check_audit(told, payee):
    began = time.monotonic()
    for cheque, row in zip(told, Download("AUDIT").rows(), strict=True):
        assert (int(row["number"]), row["fate"]) == (cheque.number, cheque.fate), row
        assert (row["amount"], row["payee"]) == (LARGEST_AMOUNT, payee), row
        assert row["issued_by"] == cheque.terminal, row
        note = (LONGEST_NOTE, cheque.terminal) if cheque.is_noted else ("", "")
        assert (row["note"], row["noted_by"]) == note, row
    print(f"downloaded in {time.monotonic() - began:.1f} s")


def check_books(period, months):
    """Every cheque was issued in this period for the largest amount, and none has changed since."""
    auditor = connect_auditor()
    audit = Download("AUDIT", auditor)
    audit.finish()
    began = time.monotonic()
    statement = Download(f"STATEMENT {period}", auditor)
    for row, cheque in zip(statement.rows(), audit.rows(), strict=True):
        assert row == {**cheque, "was": ""}, row
    cents = audit.row_count * int(LARGEST_AMOUNT.replace(".", ""))
    issued = f"issued,{audit.row_count},{cents // 100}.{cents % 100:02}\n"
    assert Download(f"TOTALS {period}", auditor).finish()[1] == issued
    assert [row["month"] for row in Download("MONTHS", auditor).rows()] == months
    print(f"downloaded the books in {time.monotonic() - began:.1f} s")
