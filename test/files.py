#!/usr/bin/env python3
"""Checks how the built program treats its file, where that takes a real terminal or a real disk."""
import os
import signal
import socket
import subprocess
from pathlib import Path

from terminal import QUIT, Run

RING = "Rnd 1: 6 sc in a magic ring (6)"


def start_and_delete(file):
    run = Run(file)
    run.type("6 sc\r")
    run.wait_until(file.exists)
    file.unlink()
    return run


def closing_the_terminal_puts_back_a_deleted_file():
    file = Path("deleted.txt")
    run = start_and_delete(file)
    run.close_terminal()
    assert run.wait_for_exit() == -signal.SIGHUP, run.exit_code
    assert RING in file.read_text()


def make_socket(file):
    with socket.socket(socket.AF_UNIX) as listener:
        listener.bind(str(file))


def link_to_pipe(file):
    os.mkfifo(f"{file}-target")
    file.symlink_to(f"{file}-target")


NOT_FILES = {
    "pipe": os.mkfifo,
    "linked-pipe": link_to_pipe,
    "socket": make_socket,
    "folder": os.mkdir,
    "null": lambda file: file.symlink_to("/dev/null"),
    "tty": lambda file: file.symlink_to("/dev/tty"),
}


def is_refused_at_the_start(file, make):
    make(file)
    run = Run(file)
    assert run.wait_for_exit() == 1 and run.output.startswith(f"jar: {file}: "), run.output

    command = [os.environ["PROGRAM"], file]
    ended = subprocess.run(command, capture_output=True, text=True, timeout=20)
    assert ended.stdout == "" and ended.stderr.startswith(f"jar: {file}: "), ended


def is_left_alone_if_it_replaces_the_file(file, make, keys):
    run = start_and_delete(file)
    make(file)
    run.type(keys + QUIT)
    assert run.wait_for_exit() == 1 and RING in run.output, run.output
    assert file.exists() and not file.is_file()


def a_link_leads_to_its_pattern():
    link, pattern = Path("link.txt"), Path("pattern.txt")
    link.symlink_to(pattern)
    for keys in ["6 sc\r", "6 inc\r"]:
        run = Run(link)
        run.type(keys + QUIT)
        assert run.wait_for_exit() == 0, run.output
    assert link.is_symlink() and pattern.read_text().endswith(f"{RING}\nRnd 2: 6 inc (12)\n")


closing_the_terminal_puts_back_a_deleted_file()
a_link_leads_to_its_pattern()
for kind, make in NOT_FILES.items():
    is_left_alone_if_it_replaces_the_file(Path(f"{kind}-on-saving"), make, "6 inc\r")
    is_left_alone_if_it_replaces_the_file(Path(f"{kind}-on-quitting"), make, "")
    is_refused_at_the_start(Path(kind), make)
