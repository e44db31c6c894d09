#!/usr/bin/env python3
"""Runs the built server at the edge of its memory limit, and with a disk that fills."""
import shutil
import subprocess

from cheques import LONGEST_PAYEE, SHORT_PAYEE, check_numbers, issue, issue_until_refused
from harness import FIRST_NUMBER, Download, Server, connect_terminal, start

DOWNLOADS = ["AUDIT", "STATEMENT 2026-10", "STATEMENT open", "TOTALS open", "MONTHS"]


def start_within(megabytes, **settings):
    # Its log goes to a pipe, so that a full disk doesn't refuse that too.
    return start(memory=f"{megabytes}M", stderr=subprocess.PIPE, **settings)


def stop_within(server, megabytes):
    peak = server.peak_kilobytes()
    server.kill()
    assert peak <= megabytes * 1024, f"it peaked at {peak // 1024} MB under {megabytes}M"
    print(f"peaked at {peak // 1024} MB under {megabytes}M")


def check_refused_order(folder, megabytes, count, payee, is_disk_full):
    """Returns how many cheques the register has."""
    server = start_within(megabytes, folder=folder, is_new=True)
    issue(count, payee)
    download = Download("AUDIT")
    if is_disk_full:
        server.fill_disk()
    more = len(issue_until_refused())
    check_numbers(download, count)
    stop_within(server, megabytes)
    return count + more


def save_register(folder, count, payee):
    """Makes a register with one closed month, and returns the rows of each of its downloads."""
    server = start(folder=folder, is_new=True)
    issue(count, payee)
    assert connect_terminal().ask("CLOSE 2026-10") == "OK 2026-10 closed"
    books = {request: Download(request).finish() for request in DOWNLOADS}
    server.shut_down()
    return books


def check_downloads_go_on(folder, books, megabytes, is_disk_full):
    """Each download shows the moment that it began, whatever is taken or undone meanwhile."""
    shutil.rmtree("copy", ignore_errors=True)
    shutil.copytree(folder, "copy")
    server = start_within(megabytes, folder="copy")
    downloads = {request: Download(request) for request in DOWNLOADS}

    last = FIRST_NUMBER + downloads["AUDIT"].row_count - 1
    terminal = connect_terminal()
    for request in [f"PRINTED {last}", f"CANCEL {last}", f"NOTE {last} Lost", "CLOSE 2026-11"]:
        if terminal.ask(request) == "ERR unavailable":
            break
    if is_disk_full:
        server.fill_disk()
    issue_until_refused()

    for request, download in downloads.items():
        assert download.finish() == books[request], request
    stop_within(server, megabytes)


def does_serve(folder, count, limit):
    """A start either stops and names its limit, or gives every download and takes a SEEN."""
    server = Server(folder, memory=limit, stderr=subprocess.PIPE)
    if not server.does_listen():
        log = server.log()
        assert server.exit_code() == 2 and "STET_MEMORY" in log, (limit, log)
        return False

    check_numbers(Download("AUDIT"), count)
    check_numbers(Download("STATEMENT open"), count)
    assert Download("TOTALS open").finish()[1].startswith(f"issued,{count},")
    assert Download("MONTHS").finish() == []
    assert connect_terminal().ask(f"SEEN {FIRST_NUMBER}") == "OK"
    server.shut_down()
    return True


def check_least_limit(megabytes, payee):
    """Fills a register under this limit, and finds the least that it starts under, to 32 KB."""
    folder = f"least-{megabytes}"
    server = start_within(megabytes, folder=folder, is_new=True)
    count = len(issue_until_refused(payee))
    server.kill()

    too_little, enough = 16 * 1024, megabytes * 1024
    assert not does_serve(folder, count, f"{too_little}K")
    assert does_serve(folder, count, f"{enough}K"), "it didn't start under the limit that it filled"
    while enough - too_little > 32:
        middle = (too_little + enough) // 2
        if does_serve(folder, count, f"{middle}K"):
            enough = middle
        else:
            too_little = middle
    print(f"{count} cheques filled {megabytes}M, and start under {enough}K")


count = check_refused_order("short", 64, 131_072, SHORT_PAYEE, is_disk_full=False)
served = [does_serve("short", count, f"{megabytes}M") for megabytes in range(32, 65, 2)]
assert served[-1], "a register didn't start under the limit that it filled"

check_refused_order("long", 128, 130_000, LONGEST_PAYEE, is_disk_full=True)

# The index of references doubles at the next order. Under one or two of these limits, whichever
# build this is, that takes too much memory and is undone.
books = save_register("doubling", 65_536, SHORT_PAYEE)
for megabytes in range(31, 38):
    check_downloads_go_on("doubling", books, megabytes, is_disk_full=False)
check_downloads_go_on("doubling", books, 40, is_disk_full=True)

# Under a limit this small, the program's own code counts too.
check_least_limit(22, "A")
check_least_limit(32, LONGEST_PAYEE)
