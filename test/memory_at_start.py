#!/usr/bin/env python3
"""Under any memory limit, a start either serves the register or says that it has too little."""
import subprocess

from cheques import LONGEST_PAYEE, SHORT_PAYEE, check_numbers, issue, issue_until_refused
from harness import FIRST_NUMBER, Download, Server, connect_terminal, start


def does_serve(folder, count, limit):
    """A start either stops and names its limit, or gives every download and takes a SEEN."""
    server = Server(folder, memory=limit, stderr=subprocess.PIPE)
    if not server.does_listen():
        log = server.log()
        assert server.exit_code() == 2 and "STET_MEMORY" in log, (limit, log)
        return False

    check_numbers(Download("AUDIT"), count)
    check_numbers(Download("STATEMENT open"), count)
    assert Download("TOTALS open").finish()[1].startswith(f"issued,{count},")
    assert Download("MONTHS").finish() == []
    assert connect_terminal().ask(f"SEEN {FIRST_NUMBER}") == "OK"
    server.shut_down()
    return True


def check_each_limit():
    """Fills a register under 64M, and starts it under every other limit from 32M to that."""
    server = start(folder="short", is_new=True, memory="64M")
    issue(131_072, SHORT_PAYEE)
    count = 131_072 + len(issue_until_refused())
    server.kill()

    served = [does_serve("short", count, f"{megabytes}M") for megabytes in range(32, 65, 2)]
    assert served[-1], "a register didn't start under the limit that it filled"


def check_least_limit(megabytes, payee):
    """Fills a register under this limit, and finds the least that it starts under, to 32 KB."""
    folder = f"least-{megabytes}"
    server = start(folder=folder, is_new=True, memory=f"{megabytes}M")
    count = len(issue_until_refused(payee))
    server.kill()

    too_little, enough = 16 * 1024, megabytes * 1024
    assert not does_serve(folder, count, f"{too_little}K")
    assert does_serve(folder, count, f"{enough}K"), "it didn't start under the limit that it filled"
    while enough - too_little > 32:
        middle = (too_little + enough) // 2
        if does_serve(folder, count, f"{middle}K"):
            enough = middle
        else:
            too_little = middle
    print(f"{count} cheques filled {megabytes}M, and start under {enough}K")


check_each_limit()

# Under a limit this small, the program's own code counts too.
check_least_limit(22, "A")
check_least_limit(32, LONGEST_PAYEE)
