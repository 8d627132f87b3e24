#!/usr/bin/env python3
"""Plays a week in the built program, $PROGRAM, to check its record on a real disk."""
import os
import pathlib
import pty
import signal
import subprocess
import termios

signal.alarm(60)
home = pathlib.Path("home").resolve()
home.mkdir()


def start(arguments, **streams):
    environment = {"HOME": str(home), "TERM": "xterm", "LANG": "C.UTF-8"}
    return subprocess.Popen([os.environ["PROGRAM"], *arguments], env=environment, **streams)


def skip_monday(*arguments):
    """Skips Monday to nine and quits, with no pause between the keys."""
    keyboard, terminal = pty.openpty()
    termios.tcsetwinsize(terminal, (22, 72))
    game = start(["--week", *arguments], stdin=terminal, stdout=terminal)
    os.close(terminal)
    drawn = b""
    while b"locked" not in drawn:
        drawn += os.read(keyboard, 65536)
    os.write(keyboard, b"1 pfq")
    try:
        while os.read(keyboard, 65536):
            pass
    except OSError:
        pass  # The game has closed the terminal.
    assert game.wait() == 0


skip_monday("--save", "mine.json")
assert pathlib.Path("mine.json").read_text() == '{"best_scores":[0]}' and not any(home.iterdir())
skip_monday()
assert (home / ".local/share/drips/week.json").read_text() == '{"best_scores":[0]}'

pathlib.Path("hello.txt").write_text("hello")
os.mkfifo("pipe")
for name in ["hello.txt", "pipe"]:
    game = start(["--week", "--save", name], stderr=subprocess.PIPE, text=True)
    assert name in game.communicate()[1] and game.returncode == 1
assert pathlib.Path("hello.txt").read_text() == "hello"
