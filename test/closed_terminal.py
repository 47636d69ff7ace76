#!/usr/bin/env python3
"""Closes the built program's terminal at awkward moments, as closing its window does."""
import fcntl
import json
import os
import pty
import signal
import struct
import termios
import time
from itertools import product


class Window:
    def __init__(self, pictures, folder):
        self.program, self.keyboard = pty.fork()
        if self.program == 0:
            fcntl.ioctl(0, termios.TIOCSWINSZ, struct.pack("4H", 24, 80, 0, 0))
            os.execv(os.environ["PROGRAM"], ["spreads", pictures, folder])
        self.press(b"", b"quit")

    def press(self, keys, expected=b""):
        """Types the keys, and waits for the program to send the text."""
        os.write(self.keyboard, keys)
        output = b""
        while expected not in output:
            output += os.read(self.keyboard, 65536)

    def close(self):
        os.close(self.keyboard)
        self.wait_for_exit()

    def terminate(self):
        os.kill(self.program, signal.SIGTERM)
        self.wait_for_exit()
        os.close(self.keyboard)

    def wait_for_exit(self):
        deadline = time.monotonic() + 20
        while os.waitpid(self.program, os.WNOHANG)[0] == 0:
            if time.monotonic() > deadline:
                os.kill(self.program, signal.SIGKILL)
                raise AssertionError("the program is still running")
            time.sleep(0.01)


def spreads_in(path):
    with open(path) as file:
        return json.load(file)["spreads"]


def tamper(folder):
    with open(f"{folder}/album.json", "a") as file:
        file.write("\n")


def mosaic(rows, columns, first="g0.jpg"):
    """The saved steps of a spread of guests' portraits."""
    steps = []
    for y in range(rows):
        for x in range(columns):
            steps += [{"picture": f"g{y * columns + x}.jpg"}] + ["across"] * (x > 0)
        steps += ["down"] * (y > 0)
    return [{"picture": first}] + steps[1:]


def open_mosaic(folder, rows, columns, page, gap):
    setup = dict(page_width=page, page_height=page, margin=150, gap=gap, fold=100, dpi=300)
    os.mkdir(folder)
    with open(f"{folder}/album.json", "w") as file:
        json.dump({"setup": setup, "spreads": [mosaic(rows, columns)]}, file)
    return Window("guests.csv", folder)


with open("guests.csv", "w") as file:
    file.write("name,width,height,time,faces\n")
    for n in range(600):
        file.write(f"g{n}.jpg,4000,4000,2026-06-20 18:00,1200 800 1600 2000\n")

with open("pictures.csv", "w") as file:
    file.write("name,width,height,time,faces\nvows,6000,4000,2026-06-20 14:03,\n")

# Just after an edit.
window = Window("pictures.csv", "album")
window.press(b"r", b"#1")
window.close()
assert spreads_in("album/album.json") == [[{"picture": "vows"}]]

# While the album can't be saved.
window = Window("pictures.csv", "album")
tamper("album")
window.press(b"n", b"Not saved")
window.close()
assert spreads_in("album/album.json") == [[{"picture": "vows"}]]
assert spreads_in("album/album-unsaved-1.json") == [[{"picture": "vows"}], []]

# While a pipe is in the album's place, which would never finish being read.
window = Window("pictures.csv", "piped")
os.mkfifo("piped/album.json")
window.press(b"r", b"#1")
time.sleep(0.5)
window.close()
assert spreads_in("piped/album-unsaved-1.json") == [[{"picture": "vows"}]]

# During a search for swaps that began before the last edit was saved.
for close, is_tampered in product([Window.terminate, Window.close], [False, True]):
    folder = f"guests-{close.__name__}-{is_tampered}"
    window = open_mosaic(folder, 10, 21, 3000, 40)
    if is_tampered:
        tamper(folder)
    window.press(b"c", b"210.jpg")
    time.sleep(0.1)
    window.press(b"s")
    time.sleep(2)
    close(window)

    changed = mosaic(10, 21, first="g210.jpg")
    assert spreads_in(f"{folder}/album.json") == [mosaic(10, 21) if is_tampered else changed]
    assert not is_tampered or spreads_in(f"{folder}/album-unsaved-1.json") == [changed]

# A search of over a minute is given up at once. The Enter that was meant for its first suggestion
# mustn't then dock a picture.
for close in [Window.terminate, Window.close]:
    folder = f"crowd-{close.__name__}"
    window = open_mosaic(folder, 14, 29, 3560, 20)
    window.press(b"cs\r")
    time.sleep(1)
    window.press(b"\r")
    close(window)
    assert spreads_in(f"{folder}/album.json") == [mosaic(14, 29, first="g406.jpg")]

# While the terminal takes no output, which holds the program up until it's closed.
window = Window("pictures.csv", "stalled")
window.press(b"r", b"#1")
time.sleep(0.5)
tamper("stalled")
window.press(b"n", b"Not saved")
for _ in range(200):
    window.press(b"\x0c")  # Each Ctrl-L redraws the whole screen.
    time.sleep(0.005)
os.kill(window.program, signal.SIGTERM)
time.sleep(15)
window.close()
assert spreads_in("stalled/album-unsaved-1.json") == [[{"picture": "vows"}], []]
