#!/usr/bin/env python3
"""Closes the built program's terminal at awkward moments, as closing its window does."""
import fcntl
import json
import os
import pty
import signal
import struct
import termios
import time


class Window:
    def __init__(self, pictures, folder):
        self.program, self.keyboard = pty.fork()
        if self.program == 0:
            fcntl.ioctl(0, termios.TIOCSWINSZ, struct.pack("4H", 24, 80, 0, 0))
            os.execv(os.environ["PROGRAM"], ["spreads", pictures, folder])
        self.press(b"", b"quit")

    def press(self, keys, expected=b""):
        """Types the keys, and waits for the program to send the text."""
        os.write(self.keyboard, keys)
        output = b""
        while expected not in output:
            output += os.read(self.keyboard, 65536)

    def close(self):
        os.close(self.keyboard)
        self.wait_for_exit()

    def wait_for_exit(self):
        deadline = time.monotonic() + 20
        while os.waitpid(self.program, os.WNOHANG)[0] == 0:
            if time.monotonic() > deadline:
                os.kill(self.program, signal.SIGKILL)
                raise AssertionError("the program is still running")
            time.sleep(0.01)


def spreads_in(path):
    with open(path) as file:
        return json.load(file)["spreads"]


with open("pictures.csv", "w") as file:
    file.write("name,width,height,time,faces\nvows,6000,4000,2026-06-20 14:03,\n")

# Just after an edit.
window = Window("pictures.csv", "album")
window.press(b"r", b"#1")
window.close()
assert spreads_in("album/album.json") == [[{"picture": "vows"}]]

# While the album can't be saved.
window = Window("pictures.csv", "album")
with open("album/album.json", "a") as file:
    file.write("\n")
window.press(b"n", b"Not saved")
window.close()
assert spreads_in("album/album.json") == [[{"picture": "vows"}]]
assert spreads_in("album/album-unsaved-1.json") == [[{"picture": "vows"}], []]

# While a pipe is in the album's place, which would never finish being read.
window = Window("pictures.csv", "piped")
os.mkfifo("piped/album.json")
window.press(b"r", b"#1")
time.sleep(0.5)
window.close()
assert spreads_in("piped/album-unsaved-1.json") == [[{"picture": "vows"}]]
