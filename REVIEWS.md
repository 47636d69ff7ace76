# Reviews

## 2027-01-09, at 1a6b692
Tried, in the built program on a terminal: 600 random runs of keys against a separate model of the
rules, at sizes from a few cells to 200 × 60, with the exports checked in exact fractions; 200 changes
for a picture of the same proportions, and back; suggestions on 550 spreads with a face in the fold;
about 45 odd lists; odd setups; damaged, replaced, moved and linked files; two copies at once;
signals and Ctrl-Z; and 100,000 pictures, 500 spreads and a row of 3,000. Two bugs were found. Both
need a mosaic of guests' portraits, which this makes (no frame is under 20 mm):

    import json, os
    rows, columns, page, gap = 10, 21, 3000, 40
    with open("guests.csv", "w") as file:
        file.write("name,width,height,time,faces\n")
        for n in range(600):
            file.write(f"g{n}.jpg,4000,4000,2026-06-20 18:00,1200 800 1600 2000\n")
    steps = []
    for y in range(rows):
        for x in range(columns):
            steps += [{"picture": f"g{y * columns + x}.jpg"}] + ["across"] * (x > 0)
        steps += ["down"] * (y > 0)
    setup = dict(page_width=page, page_height=page, margin=150, gap=gap, fold=100, dpi=300)
    os.mkdir("guests")
    with open("guests/album.json", "w") as file:
        json.dump({"setup": setup, "spreads": [steps]}, file)

### Bugs
1. **An edit is lost if the program is closed during a long search for swaps.**
   - Input: open `guests.csv guests`. Press `c`, and `s` within about 0.2 s (0.1 and 0.15 s were
     tried). The screen shows g210.jpg in place of g0.jpg, and then stops responding. Two seconds
     later, close the terminal or send SIGTERM.
   - Right: `album.json` has g210.jpg, or the album is printed and she's told (rule 7 in NOTES.md).
   - Seen: the program ended five seconds later, and `album.json` still had g0.jpg. After SIGTERM it
     said "stopped: the grace period after a signal ran out", with no album and no word of the lost
     edit. With 0.4 s between the keys, or with 55 pictures, the edit was saved.
2. **`s` freezes the screen for over a minute on a large mosaic.**
   - Input: the same with `14, 29, 3560, 20`, which is 406 portraits on 356 mm pages. Press `s`, as
     the screen says to.
   - Right: an answer in seconds, as every other key gives on that spread.
   - Seen: 73 s, with no sign of work, and Ctrl-C waited until it was over. The first suggestion was
     just to split the spread. 55 portraits took 0.7 s, 105 took 2.5 s, 210 took 11 s, and two
     spreads of about 300 took 29 s and 52 s.

### For the owner to decide
- **If saving is failing and the window is closed, the unsaved edits are gone.** The screen did say
  "Not saved", but the album is only ever printed to the terminal, which is no longer there. Seen by
  changing `album.json` from outside, docking three pictures and closing the window. Should it be
  written to a second file?
- **Two swaps that would clear the fold aren't always offered.** List only vows.jpg,
  bride-mirror.jpg and first-dance.jpg from the sample, and press ↓ `r` ↑ `r` `g` `r` `s`. Only
  splitting is offered, though the order bride-mirror, first-dance, vows is clear, and each of the
  two swaps to it moves a picture with a face in the fold. Of 123 small spreads with no unused
  pictures where splitting came first, 14 had such a pair. No single swap of two pictures was missed.
- **`frames.csv` doesn't flag a frame that's too small,** as NOTES.md says. One of a few millimeters
  goes to the printer with both flags false, so only the photographer's screen can catch it.
