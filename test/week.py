#!/usr/bin/env python3
"""Plays a week in the built program, $PROGRAM, to check its record on a real disk."""
import os
import pathlib
import pty
import re
import signal
import subprocess
import termios

signal.alarm(60)
home = pathlib.Path("home").resolve()
home.mkdir()


def start(arguments, **streams):
    environment = {"HOME": str(home), "TERM": "xterm", "LANG": "C.UTF-8"}
    return subprocess.Popen([os.environ["PROGRAM"], *arguments], env=environment, **streams)


class Game:
    """A week at its board, on a terminal of 72 by 22."""

    def __init__(self, *arguments):
        self.keyboard, terminal = pty.openpty()
        termios.tcsetwinsize(terminal, (22, 72))
        self.process = start(
            ["--week", *arguments], stdin=terminal, stdout=terminal, stderr=subprocess.PIPE, text=True
        )
        os.close(terminal)
        self.press("", "locked")

    def press(self, keys, words):
        """Types the keys, and waits for these words to be drawn."""
        os.write(self.keyboard, keys.encode())
        self.drawn = b""
        while words.encode() not in self.drawn:
            self.drawn += os.read(self.keyboard, 65536)

    def leave(self, keys):
        """Types the keys, and returns the exit code and standard error."""
        os.write(self.keyboard, keys.encode())
        try:
            while os.read(self.keyboard, 65536):
                pass
        except OSError:
            pass  # The game has closed the terminal.
        errors = self.process.communicate()[1]
        return self.process.returncode, errors


def skip_monday(*arguments):
    """Skips Monday to nine and quits, with no pause between the keys."""
    assert Game(*arguments).leave("1 pfq") == (0, "")


skip_monday("--save", "mine.json")
assert pathlib.Path("mine.json").read_text() == '{"best_scores":[0]}' and not any(home.iterdir())
skip_monday()
assert (home / ".local/share/drips/week.json").read_text() == '{"best_scores":[0]}'

pathlib.Path("hello.txt").write_text("hello")
os.mkfifo("pipe")
for name in ["hello.txt", "pipe"]:
    game = start(["--week", "--save", name], stderr=subprocess.PIPE, text=True)
    assert name in game.communicate()[1] and game.returncode == 1
assert pathlib.Path("hello.txt").read_text() == "hello"

# Leaving tries a failed save once more, and says so if that fails too.
not_saved = "drips: the record later/w.json was not saved: no such file or folder\n"
games = [Game("--save", "later/w.json") for _ in range(4)]
for game in games:
    game.press("1 pfn", "Not saved: no such file or folder.")
assert games[0].leave("q") == (1, not_saved)
assert games[1].leave("\x03") == (130, not_saved)
games[2].process.terminate()
assert games[2].leave("") == (-signal.SIGTERM, not_saved)
os.mkdir("later")
assert games[3].leave("q") == (0, "")
assert pathlib.Path("later/w.json").read_text() == '{"best_scores":[0]}'

# That last try keeps the better scores that it finds, and leaves a damaged record alone.
game = Game("--save", "last/w.json")
game.press("1 pf", "Not saved")
os.mkdir("last")
pathlib.Path("last/w.json").write_text('{"best_scores":[55,3]}')
assert game.leave("q") == (0, "")
assert pathlib.Path("last/w.json").read_text() == '{"best_scores":[55,3]}'
game = Game("--save", "w.json")
pathlib.Path("w.json").write_text("hello")
assert game.leave("1 pfq") == (1, "drips: the record w.json was not saved: the record is damaged\n")
assert pathlib.Path("w.json").read_text() == "hello"

# A record that's a link out of its folder is refused in one line, but the folder may be a link.
folder = home / ".local/share/drips"
link, real = folder / "week.json", pathlib.Path("synced/week.json").resolve()
real.parent.mkdir()
real.write_text('{"best_scores":[45]}')
link.unlink()
link.symlink_to(real)
game = start(["--week"], stderr=subprocess.PIPE, text=True)
[line] = game.communicate()[1].splitlines()
assert game.returncode == 1 and str(link) in line and "link" in line and "--save" in line
assert link.readlink() == real and real.read_text() == '{"best_scores":[45]}'
os.symlink(real, "shortcut")
games = [Game("--save", real), Game("--save", "shortcut")]
link.unlink()
folder.rmdir()
folder.symlink_to(real.parent)
for game in [*games, Game()]:
    assert re.search(rb"Monday.* 45\x1b\S+ +passed", game.drawn) and game.leave("q") == (0, "")

# A link that's made during a game fails the save, also in one line.
game = Game()
real.unlink()
real.symlink_to("../mine.json")
game.press("1 pf", "Not saved")
game.process.terminate()
exit_code, errors = game.leave("")
[line] = errors.splitlines()
assert exit_code == -signal.SIGTERM and "not saved" in line and "link" in line and real.is_symlink()

# A record that's a link to itself can't be read, and is left alone.
link.unlink()
link.symlink_to(link.name)
game = start(["--week"], stderr=subprocess.PIPE, text=True)
[line] = game.communicate()[1].splitlines()
assert game.returncode == 1 and "can't read the record" in line and str(link) in line
assert os.readlink(link) == link.name
