#!/usr/bin/env python3
"""Runs the built program, $PROGRAM, on a month of five-minute samples of 200 disks."""
import fcntl
import os
import pty
import select
import struct
import subprocess
import termios
import time

GIB = 1 << 30
DISKS = 200
TIGHT = 137  # Only this disk's peaks reach its capacity within the week.
SURGING = range(0, DISKS, 10)  # These have gained 3 GiB an hour for two days, but have room for it.

now = int(time.time())


def stamp(second):
    return time.strftime("%Y-%m-%dT%H:%M:%SZ", time.gmtime(second))


with open("samples.csv", "w") as file:
    for second in range(now - 30 * 86400, now, 300):
        used = 100 * GIB + (second - now) * GIB // 86400 + second % 86400 * 50 * GIB // 86400
        when = stamp(second)
        surge = max(second - now + 2 * 86400, 0) * 3 * GIB // 3600
        for disk in range(DISKS):
            held = used + (surge if disk in SURGING else 0)
            file.write(f"/disk{disk},{held},{(154 if disk == TIGHT else 900) * GIB},{when}\n")


def files():
    return {name: (os.stat(name).st_size, os.stat(name).st_mtime_ns) for name in os.listdir()}


before, started = files(), time.monotonic()
check = subprocess.run(
    [os.environ["PROGRAM"], "check", "."], stdin=subprocess.DEVNULL, capture_output=True, text=True
)
print(f"check: {time.monotonic() - started:.2f} s")
assert (check.returncode, check.stderr) == (3, "") and files() == before, check
assert [line.split(": ")[0] for line in check.stdout.splitlines()] == [f"/disk{TIGHT}"], check

keyboard, terminal = pty.openpty()
fcntl.ioctl(terminal, termios.TIOCSWINSZ, struct.pack("4H", 24, 80, 0, 0))
program = subprocess.Popen([os.environ["PROGRAM"], "watch", "."], stdin=terminal, stdout=terminal)
os.close(terminal)


def wait_for(text):
    started, output = time.monotonic(), b""
    while text.encode() not in output:
        assert time.monotonic() < started + 60, f"it didn't show {text}"
        if select.select([keyboard], [], [], 1)[0]:
            output += os.read(keyboard, 65536)
    print(f"{text}: {time.monotonic() - started:.2f} s")
    return output


try:
    first_screen = wait_for("quit")
    assert first_screen.index(f"/disk{TIGHT}".encode()) == first_screen.index(b"/disk")

    os.write(keyboard, b"u")
    wait_for("Unusual")
    os.write(keyboard, b"+")
    wait_for("Trying")
    with open("samples.csv", "a") as file:
        file.write(f"/late,5,5,{stamp(now)}\n")
    wait_for("late")
    os.write(keyboard, b"0\x1b[B")
    wait_for("Surge:")
    os.write(keyboard, b"p")
    wait_for("Planned:")

    os.write(keyboard, b"q")
    try:
        while os.read(keyboard, 65536):
            pass
    except OSError:
        pass  # On Linux, this is how a read says that the program has closed the terminal.
    assert program.wait() == 0
finally:
    program.kill()
