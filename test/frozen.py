#!/usr/bin/env python3
# Ends the built program, PROGRAM, while its terminal takes no output, and checks that the design is
# rescued. A simulated terminal can't freeze, and Stet has no call that stops a real one's output.
import fcntl
import itertools
import os
import select
import struct
import subprocess
import tempfile
import termios
import time
from concurrent.futures import ProcessPoolExecutor
from pathlib import Path
from signal import SIGHUP, SIGTERM

PAINTED = b'[["across","upright",'


class Window:
    def __init__(self):
        self.folder = Path(tempfile.mkdtemp(dir="."))
        self.terminal, self.device = os.openpty()
        fcntl.ioctl(self.device, termios.TIOCSWINSZ, struct.pack("4H", 24, 80, 0, 0))
        self.program = subprocess.Popen(
            [os.environ["PROGRAM"], self.folder],
            stdin=self.device,
            stdout=self.device,
            stderr=self.device,
            env={**os.environ, "TERM": "xterm-256color", "COLORTERM": "truecolor"},
            start_new_session=True,
            preexec_fn=lambda: fcntl.ioctl(0, termios.TIOCSCTTY, 0),
        )

    def __enter__(self):
        return self

    def __exit__(self, *_):
        self.program.kill()

    def press(self, keys, until=b""):
        os.write(self.terminal, keys)
        self.wait_for(until)

    def wait_for(self, text):
        output = b""
        while text not in output:
            assert select.select([self.terminal], [], [], 30)[0], f"it didn't show {text}"
            output += os.read(self.terminal, 65536)

    def stop_output(self):
        termios.tcflow(self.device, termios.TCOOFF)

    def resume(self):
        termios.tcflow(self.device, termios.TCOON)
        self.wait_for(b"\x1b[?1049l")

    def close(self):
        os.close(self.terminal)

    def files(self):
        return {path.name: path.read_bytes() for path in self.folder.glob("[!.]*")}


def saved_as_unsaved():
    with Window() as window:
        window.wait_for(b"Tile")
        window.press(b"5sunsaved\r", until=b"Saved unsaved.json")
        assert PAINTED in window.files()["unsaved.json"]
        return window.files()


def check(signal, thaw, is_painted):
    expected = saved_as_unsaved() if is_painted else {}
    with Window() as window:
        window.wait_for(b"Tile")
        if is_painted:
            window.press(b"5", until=b"not saved")

        window.stop_output()
        window.program.send_signal(signal)
        time.sleep(7)
        thaw(window)
        assert window.program.wait(30) == -signal
        assert window.files() == expected, f"the folder holds {list(window.files())}"


if __name__ == "__main__":
    cases = list(itertools.product([SIGTERM, SIGHUP], [Window.resume, Window.close], [True, False]))
    with ProcessPoolExecutor(len(cases)) as pool:
        runs = [(case, pool.submit(check, *case)) for case in cases]

    failures = [f"{case}: {run.exception()!r}" for case, run in runs if run.exception()]
    if failures:
        raise SystemExit("\n".join(failures))
