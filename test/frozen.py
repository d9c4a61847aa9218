#!/usr/bin/env python3
# Ends the built program, PROGRAM, while its terminal takes no output, and checks that the design is
# rescued. A simulated terminal can't freeze, and Stet has no call that stops a real one's output.
import fcntl
import os
import select
import struct
import subprocess
import tempfile
import termios
import time
from concurrent.futures import ProcessPoolExecutor
from itertools import product
from pathlib import Path
from signal import SIGHUP, SIGINT, SIGTERM

PAINTED = b'[["across","upright",'


class Window:
    def __init__(self):
        self.folder = Path(tempfile.mkdtemp(dir="."))
        self.terminal, self.device = os.openpty()
        fcntl.ioctl(self.device, termios.TIOCSWINSZ, struct.pack("4H", 24, 80, 0, 0))
        self.program = subprocess.Popen(
            [os.environ["PROGRAM"], self.folder],
            stdin=self.device,
            stdout=self.device,
            stderr=self.device,
            env={**os.environ, "TERM": "xterm-256color", "COLORTERM": "truecolor"},
            start_new_session=True,
            preexec_fn=lambda: fcntl.ioctl(0, termios.TIOCSCTTY, 0),
        )

    def __enter__(self):
        return self

    def __exit__(self, *_):
        self.program.kill()

    def press(self, keys, until=b""):
        os.write(self.terminal, keys)
        self.wait_for(until)

    def wait_for(self, text):
        output = b""
        while text not in output:
            assert select.select([self.terminal], [], [], 30)[0], f"it didn't show {text}"
            output += os.read(self.terminal, 65536)

    def keep_going(self):
        pass

    def stop_output(self):
        termios.tcflow(self.device, termios.TCOOFF)

    # This is how a connection stalls. The terminal's buffer fills up in the middle of a frame.
    def stop_reading(self):
        for _ in range(9):
            self.press(b"z")
            time.sleep(0.1)

    def stop_and_suspend(self):
        self.stop_output()
        self.press(b"\x1a")
        time.sleep(0.5)

    # The first signal is the one that the program should end by.
    def end_by(self, signals):
        self.signal = signals[0]
        for signal in signals:
            self.program.send_signal(signal)
            time.sleep(7)

    def wait_for_end(self):
        exit_code = self.program.wait(30)
        assert exit_code == -self.signal, f"it ended with {exit_code}"

    def resume(self, until=b"\x1b[?1049l"):
        termios.tcflow(self.device, termios.TCOON)
        self.wait_for(until)

    def close(self):
        os.close(self.terminal)

    def files(self):
        return {path.name: path.read_bytes() for path in self.folder.glob("[!.]*")}


def saved_as_unsaved():
    with Window() as window:
        window.wait_for(b"Tile")
        window.press(b"5sunsaved\r", until=b"Saved unsaved.json")
        assert PAINTED in window.files()["unsaved.json"]
        return window.files()


def check_rescue(freeze, signals, thaw, is_painted=True):
    expected = saved_as_unsaved() if is_painted else {}
    with Window() as window:
        window.wait_for(b"Tile")
        if is_painted:
            window.press(b"5", until=b"not saved")

        freeze(window)
        window.end_by(signals)

        # The terminal may never come back, so the design has to be safe before it does.
        deadline = time.monotonic() + 30
        while window.files() != expected:
            assert time.monotonic() < deadline, f"the folder holds {list(window.files())}"
            time.sleep(0.1)

        thaw(window)
        window.wait_for_end()
        assert window.files() == expected


# If the design can't be saved, as when its folder is locked, the program has to live until it can
# print it.
def check_print(freeze, signals):
    with Window() as window:
        fcntl.flock(os.open(window.folder, os.O_RDONLY), fcntl.LOCK_EX)
        window.wait_for(b"Tile")
        window.press(b"5", until=b"not saved")
        freeze(window)
        window.end_by(signals)
        window.resume(until=PAINTED)
        window.wait_for_end()


if __name__ == "__main__":
    freezes = [Window.stop_output, Window.stop_reading, Window.stop_and_suspend]
    endings = [[SIGTERM], [SIGHUP], [SIGINT], [SIGTERM, SIGINT]]
    thaws = [Window.resume, Window.close]
    cases = [
        *product([check_rescue], freezes, endings, thaws),
        *product([check_rescue], [Window.stop_output], endings, thaws, [False]),
        *product([check_print], freezes, endings),
        (check_print, Window.keep_going, [SIGTERM]),
    ]

    with ProcessPoolExecutor(len(cases)) as pool:
        runs = [(case, pool.submit(*case)) for case in cases]

    failures = [f"{case}: {run.exception()!r}" for case, run in runs if run.exception()]
    if failures:
        raise SystemExit("\n".join(failures))
