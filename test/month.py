#!/usr/bin/env python3
"""Has the built program watch a month of readings on a terminal, and then rotates the log."""
import fcntl
import os
import pathlib
import pty
import re
import select
import struct
import subprocess
import sys
import termios
import time

EXAMPLES = pathlib.Path(__file__).resolve().parent.parent / "examples"
HOURS = 30 * 24


def read_output(terminal, seconds):
    output, end = b"", time.monotonic() + seconds
    while select.select([terminal], [], [], max(end - time.monotonic(), 0))[0]:
        try:
            output += os.read(terminal, 1 << 16)
        except OSError:  # The program has ended.
            break
    return re.sub(r"\x1b\[[0-9;?]*[A-Za-z]", " ", output.decode(errors="replace"))


def wait_for(terminal, pattern):
    """Asks for whole redraws until one has the pattern, and returns that with single spaces."""
    end = time.monotonic() + 60
    while time.monotonic() < end:
        os.write(terminal, b"\x0c")
        screen = re.sub(r"\s+", " ", read_output(terminal, 0.3))
        if re.search(pattern, screen):
            return screen
    sys.exit(f"never saw {pattern} in: {screen}")


def check(terminal):
    readings = HOURS * 3600 // 5
    wait_for(terminal, f"{readings:,} readings")
    screen = wait_for(terminal, r"LIVE.*readings so far")
    for name, output, condition in [("P1", 60, "good"), ("P2", 45, "WEAK"), ("P3", 80, "good, RUNBACK")]:
        row = re.search(rf"{name} ON ([\d.]+) \d+ [▁-█]+ ([^│]*?) ?│", screen)
        assert row and abs(float(row[1]) - output) < 0.02 * output, (name, screen)
        assert row[2].replace(" ,", ",") == condition, (name, screen)
    assert "STORM" in screen and "rests on earlier pump ratings" in screen, screen

    os.rename("readings.csv", "readings.old")
    wait_for(terminal, "Can't read the log")
    stamp = time.strftime("%Y-%m-%dT%H:%M:%SZ", time.gmtime())
    pathlib.Path("readings.csv").write_text(f"time,level_m,P1,P2,P3\n{stamp},4.3,1,1,1\n")
    assert "WEAK" in wait_for(terminal, r"LIVE.*OVERFLOWING.*readings so far")


with open("readings.csv", "w") as log:
    subprocess.run([sys.executable, EXAMPLES / "make_log.py", str(HOURS)], stdout=log, check=True)

terminal, far_end = pty.openpty()
fcntl.ioctl(far_end, termios.TIOCSWINSZ, struct.pack("HHHH", 24, 80, 0, 0))
command = [os.environ["PROGRAM"], "watch", EXAMPLES / "station.json", "readings.csv"]
environment = {**os.environ, "TERM": "xterm-256color", "LANG": "C.UTF-8"}
program = subprocess.Popen(command, stdin=far_end, stdout=far_end, env=environment, start_new_session=True)
os.close(far_end)
try:
    check(terminal)
    os.write(terminal, b"q")
    read_output(terminal, 10)
    assert program.wait(10) == 0
finally:
    program.kill()
