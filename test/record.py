#!/usr/bin/env python3
"""Plays the built program, PROGRAM, with its record on a real disk. It starts in an empty folder."""
import os
import pty
import select
import subprocess
import termios
from pathlib import Path

WIN = b"waaw" + b"\r" * 24


def wait_for(terminal, text):
    output = b""
    while text not in output:
        assert select.select([terminal], [], [], 20)[0], f"it didn't show {text}, but {output}"
        output += os.read(terminal, 65536)


def play(record, keys, expected):
    """Types the keys, and kills the game as soon as it shows what's expected."""
    terminal, device = pty.openpty()
    termios.tcsetwinsize(terminal, (24, 80))
    command = [os.environ["PROGRAM"], "--seed", "5", "--record", record]
    game = subprocess.Popen(command, stdin=device, stdout=device, start_new_session=True)
    try:
        if keys:
            wait_for(terminal, b"Move to start")
            os.write(terminal, keys)
        wait_for(terminal, expected)
    finally:
        game.kill()
        game.wait()


play("r", WIN, b"Good dog!")
assert Path("r").read_text() == '{"best":1,"high":10}'
play("r", b"", b"High 10")

play("nowhere/r", WIN, b"Record not saved")
assert not Path("nowhere").exists()

# A read of this pipe would wait forever.
os.mkfifo("pipe")
play("pipe", b"", b"Record not saved")
play("pipe", WIN, b"Good dog!")
assert Path("pipe").is_fifo()
