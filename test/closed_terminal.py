#!/usr/bin/env python3
"""Closes the built program's terminal at awkward moments, as closing its window does."""
import fcntl
import json
import os
import pty
import struct
import termios


class Window:
    def __init__(self, pictures, folder):
        self.program, self.keyboard = pty.fork()
        if self.program == 0:
            fcntl.ioctl(0, termios.TIOCSWINSZ, struct.pack("4H", 24, 80, 0, 0))
            os.execv(os.environ["PROGRAM"], ["spreads", pictures, folder])
        self.press(b"", b"quit")

    def press(self, keys, expected=b""):
        """Types the keys, and waits for the program to send the text."""
        os.write(self.keyboard, keys)
        output = b""
        while expected not in output:
            output += os.read(self.keyboard, 65536)

    def close(self):
        os.close(self.keyboard)
        os.waitpid(self.program, 0)


def spreads_in(path):
    with open(path) as file:
        return json.load(file)["spreads"]


with open("pictures.csv", "w") as file:
    file.write("name,width,height,time,faces\nvows,6000,4000,2026-06-20 14:03,\n")

# Just after an edit.
window = Window("pictures.csv", "album")
window.press(b"r", b"#1")
window.close()
assert spreads_in("album/album.json") == [[{"picture": "vows"}]]

# While the album can't be saved.
window = Window("pictures.csv", "album")
with open("album/album.json", "a") as file:
    file.write("\n")
window.press(b"n", b"Not saved")
window.close()
assert spreads_in("album/album.json") == [[{"picture": "vows"}]]
assert spreads_in("album/album-unsaved-1.json") == [[{"picture": "vows"}], []]
