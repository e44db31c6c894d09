#!/usr/bin/env python3
"""A register that has filled the memory can still be downloaded, and loads again."""
from concurrent.futures import ThreadPoolExecutor

from cheques import ACCENTED_PAYEE, TEN_YEARS, check_audit, check_books, issue_until_refused
from harness import Server, connect_terminal, start

# The server library asks for at least eight times the size of the program.
SMALL_MEMORY = "32M"

# The size of a terminal's name, the payee, and the reports on each cheque. The first makes the most
# rows for the memory, and the last makes the longest, since each void is given a note.
ROW_SHAPES = [
    (2, "A", []),
    (6, ACCENTED_PAYEE, []),
    (255, "A" + '"' * 199, ["PRINTED", "CANCEL"]),
]


def check_audits_at_once(told, payee):
    with ThreadPoolExecutor(4) as pool:
        books = pool.submit(check_books, "open", TEN_YEARS)
        list(pool.map(lambda _: check_audit(told, payee), range(3)))
        books.result()


def check_full_memory(name_size, payee, verbs):
    """Whatever the server has taken in, auditors can download, and again after any restart."""
    names = [f"{index:d>{name_size}}" for index in range(40)]
    settings = {"folder": f"full-{name_size}", "memory": SMALL_MEMORY, "terminals": names}
    server = start(is_new=True, **settings)
    connect_terminal(names[0]).ask_all([f"CLOSE {month}" for month in TEN_YEARS])
    told = issue_until_refused(payee, verbs, names)
    print(f"{len(told)} cheques filled {SMALL_MEMORY}")

    check_audits_at_once(told, payee)
    for stop in [Server.kill, Server.shut_down]:
        stop(server)
        server = start(**settings)
        check_audits_at_once(told, payee)

    terminal = connect_terminal(names[0])
    assert terminal.ask(f"SEEN {told[-1].number}") == "OK"
    assert terminal.ask(f"SEEN {told[-1].number + 1}") == "ERR register_behind"
    server.kill()


for shape in ROW_SHAPES:
    check_full_memory(*shape)
