#!/usr/bin/env python3
"""Ends the built program, $PROGRAM, in ways that a simulated machine doesn't have."""
import fcntl
import os
import pty
import select
import signal
import struct
import termios

PROGRAM = os.environ["PROGRAM"]
signal.alarm(60)  # A program that hangs fails the test.


def start_saved_plan():
    """Returns the program's id, its terminal and its file's contents, once it has saved a tree."""
    pid, terminal = pty.fork()
    if pid == 0:
        fcntl.ioctl(0, termios.TIOCSWINSZ, struct.pack("4H", 24, 80, 0, 0))
        os.execv(PROGRAM, [PROGRAM, "plan.json"])

    screen = b""
    while b"Courtyard" not in screen:
        screen += os.read(terminal, 65536)
    os.write(terminal, b"t\r")
    while not os.path.exists("plan.json"):
        if select.select([terminal], [], [], 0.05)[0]:
            os.read(terminal, 65536)
    with open("plan.json") as file:
        return pid, terminal, file.read()


def exit_code(pid):
    return os.waitstatus_to_exitcode(os.waitpid(pid, 0)[1])


# The file is deleted, and then the terminal is closed.
pid, terminal, saved = start_saved_plan()
os.remove("plan.json")
os.close(terminal)
assert exit_code(pid) == -signal.SIGHUP
with open("plan.json") as file:
    assert file.read() == saved
os.remove("plan.json")

# Something that can't be read takes the file's place.
for make, remove in [(os.mkfifo, os.remove), (os.mkdir, os.rmdir)]:
    pid, terminal, _ = start_saved_plan()
    os.remove("plan.json")
    make("plan.json")
    os.write(terminal, b"q")
    printed = b""
    while b'"kind":"tree"' not in printed:
        printed += os.read(terminal, 65536)
    assert exit_code(pid) == 1 and not os.path.isfile("plan.json")
    os.close(terminal)
    remove("plan.json")
