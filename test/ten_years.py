#!/usr/bin/env python3
"""Ten years of closes fit in little more memory than their cheques, and outlast each stop."""
import time
from concurrent.futures import ThreadPoolExecutor

from cheques import TEN_YEARS
from harness import (
    FIRST_NUMBER, TERMINALS, Download, Server, connect_auditor, connect_terminal, start,
)

# The server fills 48 MB of this, and the cheques take 39 MB by themselves.
MEMORY = "64M"


def check_ten_years():
    """Most cheques stay pending, so the statements have about sixty times as many rows in all."""
    server = start(is_new=True, memory=MEMORY)
    terminals = [connect_terminal(name) for name in TERMINALS[:84]]
    auditor = connect_auditor()
    books = {}
    began = time.monotonic()
    with ThreadPoolExecutor(len(terminals)) as pool:
        for index, month in enumerate(TEN_YEARS):
            orders = [f"ISSUE {month}-{order} 1.00 Acme" for order in range(10)]
            for replies in pool.map(lambda terminal: terminal.ask_all(orders), terminals):
                assert all(reply.startswith("OK ") for reply in replies), replies
            requests = [f"CANCEL {FIRST_NUMBER + 256 * index}", f"CLOSE {month}"]
            assert terminals[0].ask_all(requests)[1] == f"OK {month} closed"
            if index in (0, 60, 119):
                for request in [f"STATEMENT {month}", f"TOTALS {month}"]:
                    books[request] = Download(request, auditor).finish()
    print(f"closed ten years in {time.monotonic() - began:.1f} s")
    assert books["TOTALS 2025-12"][4] == "carried_forward,100680,100680.00\n"

    for stop in [Server.kill, Server.shut_down]:
        stop(server)
        server = start(memory=MEMORY)
        auditor = connect_auditor()
        for request, lines in books.items():
            assert Download(request, auditor).finish() == lines, request
    server.kill()


check_ten_years()
