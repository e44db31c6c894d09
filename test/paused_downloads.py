#!/usr/bin/env python3
"""A download goes on, within the memory limit, while orders are refused for lack of room."""
import shutil
import subprocess

from cheques import LONGEST_PAYEE, SHORT_PAYEE, check_numbers, issue, issue_until_refused
from harness import FIRST_NUMBER, Download, connect_terminal, start

DOWNLOADS = ["AUDIT", "STATEMENT 2026-10", "STATEMENT open", "TOTALS open", "MONTHS"]


def start_within(megabytes, **settings):
    # Its log goes to a pipe, so that a full disk doesn't refuse that too.
    return start(memory=f"{megabytes}M", stderr=subprocess.PIPE, **settings)


def stop_within(server, megabytes):
    peak = server.peak_kilobytes()
    server.kill()
    assert peak <= megabytes * 1024, f"it peaked at {peak // 1024} MB under {megabytes}M"
    print(f"peaked at {peak // 1024} MB under {megabytes}M")


def check_refused_order(folder, megabytes, count, payee, is_disk_full):
    server = start_within(megabytes, folder=folder, is_new=True)
    issue(count, payee)
    download = Download("AUDIT")
    if is_disk_full:
        server.fill_disk()
    issue_until_refused()
    check_numbers(download, count)
    stop_within(server, megabytes)


def save_register(folder, count, payee):
    """Makes a register with one closed month, and returns the rows of each of its downloads."""
    server = start(folder=folder, is_new=True)
    issue(count, payee)
    assert connect_terminal().ask("CLOSE 2026-10") == "OK 2026-10 closed"
    books = {request: Download(request).finish() for request in DOWNLOADS}
    server.shut_down()
    return books


def check_downloads_go_on(folder, books, megabytes, is_disk_full):
    """Each download shows the moment that it began, whatever is taken or undone meanwhile."""
    shutil.rmtree("copy", ignore_errors=True)
    shutil.copytree(folder, "copy")
    server = start_within(megabytes, folder="copy")
    downloads = {request: Download(request) for request in DOWNLOADS}

    last = FIRST_NUMBER + downloads["AUDIT"].row_count - 1
    terminal = connect_terminal()
    for request in [f"PRINTED {last}", f"CANCEL {last}", f"NOTE {last} Lost", "CLOSE 2026-11"]:
        if terminal.ask(request) == "ERR unavailable":
            break
    if is_disk_full:
        server.fill_disk()
    issue_until_refused()

    for request, download in downloads.items():
        assert download.finish() == books[request], request
    stop_within(server, megabytes)


check_refused_order("short", 64, 131_072, SHORT_PAYEE, is_disk_full=False)
check_refused_order("long", 128, 130_000, LONGEST_PAYEE, is_disk_full=True)

# The index of references doubles at the next order. Under one or two of these limits, whichever
# build this is, that takes too much memory and is undone.
books = save_register("doubling", 65_536, SHORT_PAYEE)
for megabytes in range(31, 38):
    check_downloads_go_on("doubling", books, megabytes, is_disk_full=False)
check_downloads_go_on("doubling", books, 40, is_disk_full=True)
