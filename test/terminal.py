#!/usr/bin/env python3
"""Ends the built program, $PROGRAM, in each way, and checks that the terminal is as it was."""
import fcntl
import os
import pty
import re
import select
import signal
import struct
import subprocess
import tempfile
import termios

SECONDS_TO_WAIT = 30
RECIPE = "Serves 4\nBoil"
CHANGE = " [7 plums]"
CHANGED = RECIPE + CHANGE

# A program switches a terminal's private modes by number. These two are on to begin with.
WRAPS_LINES, SHOWS_CURSOR = 7, 25
USES_OTHER_SCREEN = 1049


def modes_after(output):
    """Returns the private modes that are on once a terminal has been sent this output."""
    modes = {WRAPS_LINES, SHOWS_CURSOR}
    for numbers, switch in re.findall(rb"\x1b\[\?([\d;]+)([hl])", output):
        named = {int(number) for number in numbers.split(b";")}
        modes = modes | named if switch == b"h" else modes - named
    return modes


class Run:
    """The program, with a change typed into its recipe if `is_changed`."""

    def __init__(self, is_changed):
        self.folder = tempfile.mkdtemp(dir=".")
        with open(f"{self.folder}/soup.txt", "w") as file:
            file.write(RECIPE)

        self.keyboard, self.terminal = pty.openpty()
        fcntl.ioctl(self.terminal, termios.TIOCSWINSZ, struct.pack("4H", 24, 80, 0, 0))

        # With an unusual erase key, putting back the usual settings isn't enough.
        settings = termios.tcgetattr(self.terminal)
        settings[6][termios.VERASE] = b"\x08"
        termios.tcsetattr(self.terminal, termios.TCSANOW, settings)
        self.settings = termios.tcgetattr(self.terminal)

        self.output = b""
        self.program = subprocess.Popen(
            [os.environ["PROGRAM"], "soup.txt"],
            stdin=self.terminal,
            stdout=self.terminal,
            stderr=self.terminal,
            cwd=self.folder,
            start_new_session=True,
            preexec_fn=lambda: fcntl.ioctl(0, termios.TIOCSCTTY, 0),
        )
        self.read_until(b"Shopping")
        assert termios.tcgetattr(self.terminal) != self.settings
        assert USES_OTHER_SCREEN in modes_after(self.output)
        if is_changed:
            os.write(self.keyboard, CHANGE.encode())
            self.read_until(b"plums]")

    def read(self, seconds):
        is_ready = select.select([self.keyboard], [], [], seconds)[0]
        if is_ready:
            self.output += os.read(self.keyboard, 4096)
        return is_ready

    def read_until(self, text):
        while text not in self.output:
            assert self.read(SECONDS_TO_WAIT), f"it didn't show {text}, but {self.output}"

    def files(self):
        texts = {}
        for name in os.listdir(self.folder):
            if not name.endswith(".card.txt"):
                with open(f"{self.folder}/{name}") as file:
                    texts[name] = file.read()
        return texts

    def expect_end(self, code, files):
        for _ in range(SECONDS_TO_WAIT * 100):
            if self.program.poll() is not None:
                break
            self.read(0.01)
        assert self.program.poll() == code, self.program.poll()

        # The terminal passes output on in order, so all of the program's comes before this.
        os.write(self.terminal, b"<end>")
        self.read_until(b"<end>")

        assert termios.tcgetattr(self.terminal) == self.settings
        assert modes_after(self.output) == modes_after(b""), modes_after(self.output)
        assert re.findall(rb"\x1b\[([\d;]*)m", self.output)[-1] in (b"", b"0")
        assert self.files() == files, self.files()


UNCHANGED = {"soup.txt": RECIPE}
RESCUED = {"soup.txt": RECIPE, "soup.txt.unsaved-1": CHANGED}

for is_changed, keys, files in [
    (False, b"\x11", UNCHANGED),
    (False, b"\x03", UNCHANGED),
    (False, b"\tq", UNCHANGED),
    (True, b"\x11d", UNCHANGED),
    (True, b"\x11s", {"soup.txt": CHANGED}),
]:
    run = Run(is_changed)
    os.write(run.keyboard, keys)
    run.expect_end(0, files)

for number in [signal.SIGTERM, signal.SIGINT, signal.SIGHUP, signal.SIGQUIT]:
    for is_changed in [False, True]:
        run = Run(is_changed)
        run.program.send_signal(number)
        run.expect_end(-number, RESCUED if is_changed else UNCHANGED)

        # The message would be lost if it were printed before the screen was left.
        last_screen = run.output.rsplit(b"\x1b[?%dl" % USES_OTHER_SCREEN, 1)[1]
        assert (b"soup.txt.unsaved-1" in last_screen) == is_changed

# A terminal that's closed can't be put back, but the changes are still kept.
run = Run(is_changed=True)
os.close(run.keyboard)
assert run.program.wait(SECONDS_TO_WAIT) != 0
assert run.files() == RESCUED, run.files()
