#!/usr/bin/env python3
"""Plays the built program, PROGRAM, with its record on a real disk. It starts in an empty folder."""
import os
import pty
import select
import subprocess
import termios
from contextlib import contextmanager
from pathlib import Path

WIN = b"waaw" + b"\r" * 24


def wait_for(terminal, text):
    output = b""
    while text not in output:
        assert select.select([terminal], [], [], 20)[0], f"it didn't show {text}, but {output}"
        output += os.read(terminal, 65536)


@contextmanager
def started(record):
    """Gives a running game and its terminal, and kills the game afterwards."""
    terminal, device = pty.openpty()
    termios.tcsetwinsize(terminal, (24, 80))
    command = [os.environ["PROGRAM"], "--seed", "5", "--record", record]
    game = subprocess.Popen(command, stdin=device, stdout=device, start_new_session=True)
    try:
        yield game, terminal
    finally:
        game.kill()
        game.wait()


def play(record, keys, expected):
    """Types the keys, and kills the game as soon as it shows what's expected."""
    with started(record) as (_, terminal):
        if keys:
            wait_for(terminal, b"Move to start")
            os.write(terminal, keys)
        wait_for(terminal, expected)


play("r", WIN, b"Good dog!")
assert Path("r").read_text() == '{"best":1,"high":10}'
play("r", b"", b"High 10")

play("nowhere/r", WIN, b"Record not saved")
assert not Path("nowhere").exists()

# A save that failed is tried again on leaving, by which time the folder is there.
for folder, key, status in [("quit", b"q", 0), ("interrupted", b"\x03", 130)]:
    with started(f"{folder}/r") as (game, terminal):
        wait_for(terminal, b"Move to start")
        os.write(terminal, WIN)
        wait_for(terminal, b"Record not saved")
        os.mkdir(folder)
        os.write(terminal, key)
        wait_for(terminal, b"\x1b[?1049l")  # It leaves the full screen.
        assert game.wait(20) == status
    assert Path(folder, "r").read_text() == '{"best":1,"high":10}'

# A read of this pipe would wait forever.
os.mkfifo("pipe")
play("pipe", b"", b"Record not saved")
play("pipe", WIN, b"Good dog!")
assert Path("pipe").is_fifo()
