# Reviews

## 2027-01-09, at 1a6b692
Tried, in the built program on a terminal: 600 random runs of keys against a separate model of the
rules, at sizes from a few cells to 200 × 60, with the exports checked in exact fractions; 200 changes
for a picture of the same proportions, and back; suggestions on 550 spreads with a face in the fold;
about 45 odd lists; odd setups; damaged, replaced, moved and linked files; two copies at once;
signals and Ctrl-Z; and 100,000 pictures, 500 spreads and a row of 3,000. Two bugs were found. Both
need a mosaic of guests' portraits, which this makes (no frame is under 20 mm):

    import json, os
    rows, columns, page, gap = 10, 21, 3000, 40
    with open("guests.csv", "w") as file:
        file.write("name,width,height,time,faces\n")
        for n in range(600):
            file.write(f"g{n}.jpg,4000,4000,2026-06-20 18:00,1200 800 1600 2000\n")
    steps = []
    for y in range(rows):
        for x in range(columns):
            steps += [{"picture": f"g{y * columns + x}.jpg"}] + ["across"] * (x > 0)
        steps += ["down"] * (y > 0)
    setup = dict(page_width=page, page_height=page, margin=150, gap=gap, fold=100, dpi=300)
    os.mkdir("guests")
    with open("guests/album.json", "w") as file:
        json.dump({"setup": setup, "spreads": [steps]}, file)

### Bugs
1. **An edit is lost if the program is closed during a long search for swaps.**
   - Input: open `guests.csv guests`. Press `c`, and `s` within about 0.2 s (0.1 and 0.15 s were
     tried). The screen shows g210.jpg in place of g0.jpg, and then stops responding. Two seconds
     later, close the terminal or send SIGTERM.
   - Right: `album.json` has g210.jpg, or the album is printed and she's told (rule 7 in NOTES.md).
   - Seen: the program ended five seconds later, and `album.json` still had g0.jpg. After SIGTERM it
     said "stopped: the grace period after a signal ran out", with no album and no word of the lost
     edit. With 0.4 s between the keys, or with 55 pictures, the edit was saved.
2. **`s` freezes the screen for over a minute on a large mosaic.**
   - Input: the same with `14, 29, 3560, 20`, which is 406 portraits on 356 mm pages. Press `s`, as
     the screen says to.
   - Right: an answer in seconds, as every other key gives on that spread.
   - Seen: 73 s, with no sign of work, and Ctrl-C waited until it was over. The first suggestion was
     just to split the spread. 55 portraits took 0.7 s, 105 took 2.5 s, 210 took 11 s, and two
     spreads of about 300 took 29 s and 52 s.

### For the owner to decide
- **If saving is failing and the window is closed, the unsaved edits are gone.** The screen did say
  "Not saved", but the album is only ever printed to the terminal, which is no longer there. Seen by
  changing `album.json` from outside, docking three pictures and closing the window. Should it be
  written to a second file?
- **Two swaps that would clear the fold aren't always offered.** List only vows.jpg,
  bride-mirror.jpg and first-dance.jpg from the sample, and press ↓ `r` ↑ `r` `g` `r` `s`. Only
  splitting is offered, though the order bride-mirror, first-dance, vows is clear, and each of the
  two swaps to it moves a picture with a face in the fold. Of 123 small spreads with no unused
  pictures where splitting came first, 14 had such a pair. No single swap of two pictures was missed.
- **`frames.csv` doesn't flag a frame that's too small,** as NOTES.md says. One of a few millimeters
  goes to the printer with both flags false, so only the photographer's screen can catch it.

## 2027-01-09, at ecb7fcc
A second look at the same code, so the review above still stands. Tried, in the built program on a
terminal: about 30 other keys and terminal replies, pastes, and keys that arrive in pieces or 20,000
at once; resizing between keys, in the setup and in a preview; a terminal that stops taking output;
20,000 edits and their undoing; 30 lists with odd quotes, line endings, names and years; a list that
changes between sessions; odd, linked and nested folders; linked export files; an open folder that's
renamed; `s` with 100,000 unused pictures; and printing a large album that can't be saved. Four bugs
were found. None loses an album, and each uses the sample list unless it gives its own.

### Bugs
1. **`e` overwrites the export of another album that a second copy has open.**
   - Input: open the folder `a`, and press `r`. Leave it open, and rename `a` to `smith`. In a second
     window, open a new `a`, and press ↓ eight times, then `r r r t e`. Press `e` in the first window.
   - Right: `a/frames.csv` still has vows, kiss and confetti, since only one copy can have a folder
     open (NOTES.md). The first window exports to its own folder, or refuses as its save does.
   - Seen: "Exported 1 frame. 16 unused.", and `a/frames.csv` had only the first album's dress.jpg.
     `smith` had no export. Neither window showed a warning, so the printer could be sent the wrong
     album. The second said that its export was out of date only when it was closed.
2. **An export through links leaves the new frames beside the old list of unused pictures.**
   - Input: press `r r e q`. Move `frames.csv` and `unused.txt` into `a/printer`, and leave a symbolic
     link to each in `a`. Reopen the album, and press `r e q`.
   - Right: both files in `a/printer` are from one export (NOTES.md), or the export is refused, as it
     is when the links lead out of the album's folder.
   - Seen: "Exported 3 frames. 14 unused.", and exit code 0. `printer/frames.csv` was new, but
     `printer/unused.txt` was old, so bride-mirror.jpg was in both. The link `a/unused.txt` had been
     replaced by a plain file.
3. **On a short screen, the out-of-date line hides the only warning of a picture that's too small.**
   - Input: at 40 × 12, list only `strip.jpg,40000,1000,2026-06-20 14:18:22,` and press `e r`.
   - Right: "Under 20 mm: #1" (rule 9), as it says after `r` alone, and at 80 × 24.
   - Seen: two blank rows and an ellipsis, with no `!` and no spread to check in the header.
4. **A space around a quoted cell stops the list from loading.**
   - Input: the row `vows.jpg, 6000, 4000, 2026-06-20 14:18:22, "1500 900 600 700"`.
   - Right: it loads, since spaces around a cell are ignored (NOTES.md). It does without the quotes,
     and without the spaces.
   - Seen: "an unquoted cell contains a quote, on line 2 (put the whole cell in quotes, …)", and exit
     code 1. A space after the closing quote is refused too.

### For the owner to decide
- **Long names can't be told apart at 80 × 24.** With names like
  `2026-06-20_Smith-Jones_Wedding_0412.jpg`, every unused row reads `2026-06-20_Sm…`, and the caption
  cuts off the file's number too. The photographs aren't shown, so she can't tell which shot of a
  burst she's choosing. Should the end of a name be kept?
- **Printing an album that can't be saved may not rescue it, even with the window open.** It takes
  about four lines a picture. Of 560 pictures, tmux's default scrollback kept 466, and lost the
  setup. All of 480 were kept. This is another reason for the second file that's asked about above.
- **`D` deletes a spread without asking or saying so, and a slow connection can press it.** When ←
  arrived with 60 ms after its first byte, it was read as `[` and `D`, and the spread before was
  deleted. `u` brings it back, but only if she notices before quitting. Likewise Esc and `b`, which
  some terminals send for Alt-←, docks a picture.
- **Undoing or deleting changes which picture is chosen.** Press `r r` and ↓ seven times to choose
  kiss.jpg. After `u` it's vows.jpg, and after `D` instead it's aisle.jpg. The list shows this, but
  `u` and then another docking key brings in a picture that she didn't choose.
- **Some lists from a spreadsheet or a script are refused whole,** with the line: one that ends in
  rows of only commas, has an hour such as `9:03:22`, or has `8x10"` unquoted in an extra column.
