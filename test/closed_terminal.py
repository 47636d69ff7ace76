#!/usr/bin/env python3
"""Closes the built program's terminal just after an edit, as closing its window does."""
import fcntl
import json
import os
import pty
import struct
import termios

with open("pictures.csv", "w") as file:
    file.write("name,width,height,time,faces\nvows,6000,4000,2026-06-20 14:03,\n")

program, keyboard = pty.fork()
if program == 0:
    fcntl.ioctl(0, termios.TIOCSWINSZ, struct.pack("4H", 24, 80, 0, 0))
    os.execv(os.environ["PROGRAM"], ["spreads", "pictures.csv", "album"])


def wait_for(text):
    output = b""
    while text not in output:
        output += os.read(keyboard, 65536)


wait_for(b"quit")
os.write(keyboard, b"r")
wait_for(b"#1")
os.close(keyboard)
os.waitpid(program, 0)

with open("album/album.json") as saved:
    assert json.load(saved)["spreads"] == [[{"picture": "vows"}]]
