#!/usr/bin/env python3
"""Times the keys of the built program, PROGRAM, with 40 lanes of 30, 900 bodies and 100 gaps."""
import fcntl
import os
import pty
import select
import struct
import sys
import termios
import time

RIGHT, LEFT = b"\x1b[C", b"\x1b[D"
KEYS, SECONDS_PER_KEY = 100, 0.05


def write_plant():
    """Only the last lane is clear for the gaps and the arriving body, so every lane is tried."""
    scans = [(slot, "lane 40") for slot in range(1, 24)]
    scans += [(slot, "repair") for slot in range(24, 123)] + [(123, "paint")]
    scans += [(slot, f"lane {slot % 39 + 1}") for slot in range(124, 1001)]
    os.mkdir("plant")
    with open("plant/plan.csv", "w") as plan:
        plan.write("car,seats,dashboard\n")
        plan.writelines(f"K{slot},S{slot},D{slot}\n" for slot in range(1, 1001))
    with open("plant/scans.log", "w") as log:
        log.writelines(f"2027-01-07T06:00:00Z K{slot} {where}\n" for slot, where in scans)


def start_monitor():
    pid, terminal = pty.fork()
    if pid == 0:
        fcntl.ioctl(0, termios.TIOCSWINSZ, struct.pack("4H", 24, 80, 0, 0))
        os.environ["TERM"] = "xterm"
        os.execv(os.environ["PROGRAM"], ["carwatch", "plant", "--lanes", "40", "--depth", "30"])
    return pid, terminal


def wait_for(terminal, text):
    output, deadline = b"", time.monotonic() + 30
    while text.encode() not in output:
        if time.monotonic() > deadline:
            sys.exit(f"it didn't show {text}, but {output}")
        if select.select([terminal], [], [], 1)[0]:
            output += os.read(terminal, 65536)


def main():
    write_plant()
    pid, terminal = start_monitor()
    try:
        wait_for(terminal, "WAIT with 123 (K123): lane 40 would lose slot 24 and 98 more")
        waited = 0
        for key, answer in [(RIGHT, "planned"), (LEFT, "Outlook")] * (KEYS // 2):
            time.sleep(0.02)  # So that the keys meet several refreshes of the advice.
            pressed = time.monotonic()
            os.write(terminal, key)
            wait_for(terminal, answer)
            waited += time.monotonic() - pressed
    finally:
        os.close(terminal)  # This hangs up on the monitor.
        os.waitpid(pid, 0)

    if waited > KEYS * SECONDS_PER_KEY:
        sys.exit(f"{KEYS} keys took {waited:.1f} s")


main()
