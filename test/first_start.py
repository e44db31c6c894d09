#!/usr/bin/env python3
"""What a first start leaves on the disk, whether or not it goes on to serve."""
import os
import socket
import stat

from harness import PORT, Server, connect_terminal, start


def check_first_number_is_refused(number):
    assert Server("refused", is_new=True, first_number=number).exit_code() == 2
    assert not os.path.exists("refused")


def check_taken_port():
    """A first start that can't listen has still begun the register."""
    settings = {"folder": "taken", "first_number": 1001}
    with socket.create_server(("127.0.0.1", PORT + 1)):
        server = Server(is_new=True, port=PORT + 1, **settings)
        assert not server.does_listen() and server.exit_code() == 1

    assert Server(is_new=True, **settings).exit_code() == 2
    server = start(**settings)
    assert connect_terminal().ask("ISSUE a 5.00 Acme") == "OK 1001 Five dollars and zero cents"
    server.kill()


def check_files_are_private():
    os.umask(0)  # The server inherits this.
    server = start(folder="private", is_new=True)
    paths = ["private", "private/state_machine.0", "private/state_machine.1"]
    assert [stat.S_IMODE(os.stat(path).st_mode) for path in paths] == [0o700, 0o600, 0o600]
    server.kill()


check_first_number_is_refused(1_000_000_000_000)
check_first_number_is_refused(-1)
check_taken_port()
check_files_are_private()
