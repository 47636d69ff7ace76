# Wedding Album Spreads

This is a full-screen terminal program for laying out a wedding album. You say which photographs go
beside or below one another, and it sizes them to fit the pages, with equal gaps and no cropping. It
warns you of faces that would be lost in the binding, and exports exact frames for the printer. It
works from a list of your pictures, and never reads the photographs themselves.

The screen and this page use a few words of their own:

- A **spread** is a pair of facing pages. An album is a series of spreads.
- The **fold** is the strip down the middle of a spread that disappears into the binding.
- To **dock** a picture is to put it beside, above or below something that's already on the spread.
  The two become a **group**, which is resized as one, and you can dock against a group too.
- A spread is either **whole**, with one group across both pages, or **split**, with a group on each
  page and nothing in the fold.
- A picture's **frame** is the rectangle that it's printed in.

## Try it

Run these commands in a terminal of 80 × 24. They make a new folder each time, so you always start
with an empty album.

    stet build
    album=$(mktemp -d)
    tmp/main sample/wedding.csv "$album"

Press ↓ eight times to choose vows.jpg from the unused pictures on the left. Then press `r` three
times, to dock it and the next two in a row. The screen now looks like this:

```
Spread 1 of 1, whole  300 × 300 mm pages, 300 dpi            Spreads to check: 1
╭ Unused: 14 ─────────╮  ╭─────────────────────────┬─────────────────────────╮
│ 1 ▮ dress.jpg       │  │                         ░                         │
│ 2 ▬ rings.jpg       │  │                         ░                         │
│ 3 ▮ …ide-mirror.jpg │  │                         ░                         │
│ 4 ▬ bridesmaids.jpg │  │                         ░                         │
│ 5 ▮ groom-tie.jpg   │  │ ┌#9 vows.jpg───┐┌!10 kiss.jpg───┐╔#11 confetti.…╗ │
│ 6 ■ bouquet.jpg     │  │ │   ☺      ☺   ││      ✗░✗      │║     ☺        ║ │
│ 7 ▬ church.jpg      │  │ │              ││       ░       │║    ☺         ║ │
│ 8 ▮ aisle.jpg       │  │ │              ││       ░       │║              ║ │
│12 ▬ …ndma-phone.jpg │  │ └──────────────┘└───────────────┘╚══════════════╝ │
│13 ▬ family.jpg      │  │                         ░                         │
│14 ▬ orchard.jpg     │  │                         ░                         │
│15 ▮ cake.jpg        │  │                         ░                         │
│16 ▬ first-dance.jpg │  │                         ░                         │
│17 ▬ sparklers.jpg   │  ╰─────────────────────────┴─────────────────────────╯
│─────────────────────│ #11: 187.3 × 124.9 mm, 813 dpi, confetti.jpg
│2026-06-20 15:12     │ Face in the fold: #10. Press s for swaps.
│1600×1200, 1 face    │
╰─────────────────────╯

↑↓ choose  l r a b dock left/right/above/below
←→ select  g group  x remove  c change  t split/join  Tab other page  m move
[ ] turn  n D new/delete  u U undo/redo  s swaps  p setup  e export  q quit
```

In the drawing, ░ is the fold, ☺ is a face and ✗ is a face in the fold. The double border shows what
is selected. The kiss would be lost in the binding, so press `s` to see the swaps that would save
it, and Enter to take the first. Then press `e` to export and `q` to quit. This shows what the
printer gets:

    cat "$album/frames.csv"

## Making your own album

### List the pictures

The program's first argument is a CSV file with a row for each picture. Sizes are in pixels. A face
is written as `x y width height`, from the top left of the upright picture, and a semicolon
separates faces.

    name,width,height,time,faces
    rings.jpg,6000,4000,2026-06-20 10:11:40,
    vows.jpg,6000,4000,2026-06-20 14:18:22,1500 900 600 700; 3900 850 600 700

The second argument is the album's folder, which is made if it isn't there. The album is saved in it
as `album.json` a moment after each edit. To carry on later, give the same folder again.

### Lay out the spreads

Most keys act on the *chosen* picture, which is in the unused list, or on the *selection*, which is
a picture, a group or a blank page of the spread.

| Key | What it does |
|-|-|
| ↑ ↓, Page Up, Page Down | Choose an unused picture. |
| `l` `r` `a` `b` | Dock it left of, right of, above or below the selection. Enter is the same as `r`. |
| ← → | Select a picture on the spread, on either page. |
| `g` | Select the group around it, and then the next one out. |
| `x` | Take the selection off the spread. To move a picture, dock it again. |
| `c` | Change the selected picture for the chosen one, and press it again to change back. If its shape differs, the group is resized. |
| `t` | Split the spread into two pages, or make it whole again. |
| Tab | Select the other page of a split spread. If it's blank, docking starts its group. |
| `m` | Move the selection to the other page, on the side nearer the fold. |
| `s` | Preview the swaps that clear the fold, and splitting the spread. Enter takes one, and Esc leaves them. |
| `[` `]` | Turn to the previous spread or the next. |
| `n`, `D` | Add a spread of the same kind, or delete this one. |
| `u`, `U` | Undo or redo. |
| `p` | Open the setup, which has the page size, margin, gap, fold and print resolution. |
| `e`, `q` | Export, or quit. |

A picture can have three flaws: a face in the fold, too few pixels for the print resolution, or a
side under 20 mm. A `!` marks each flawed picture, and the warnings under the drawing name it. The
top line lists the spreads that have any.

### Export for the printer

Press `e` to write two more files in the album's folder:

- `frames.csv` has a row for each placed picture. It gives the picture's spread, its frame in
  millimeters from the top left of the left page, the spread's size, its dpi, and two flags,
  `low_resolution` and `face_in_fold`.
- `unused.txt` names the unused pictures.

If those no longer match the album, the screen says that the export is out of date, and the program
says so again when you quit.

## If the album can't be saved

If something else changes `album.json` while the album is open, the program won't save over it. It
won't export either, since the files there may be another album's. If `album.json` has simply gone
when you quit, it's saved again.

If the album still can't be saved when you quit, it's printed, and kept in the folder as
`album-unsaved-N.json`, with the lowest N that's free. Rename that file to `album.json` to carry on
from it. The program never changes or deletes such a file, and names the highest whenever it opens
the folder.

## Limits

- Work is lost if the window closes while nothing can be written in the folder.
- After a signal such as SIGTERM, the program waits for a terminal that takes no output, until it
  does or is closed.
- Swaps on hundreds of pictures can take over a minute.
- The export's files shouldn't be links.
- A quoted cell in the list can't have spaces outside its quotes.
- Below 40 × 12, a warning may be hidden. The setup dialog can also cover one while it's open.
- On a very narrow screen, the setup shows only part of a value. At 40 columns, 300 reads as 30.
- The drawing rounds to whole cells, so a very small picture can seem to be in the margin.

## What's proved, and what's only tested

What's *proved* has been checked by the compiler for every input. What's *only tested* has been
tried on examples and on generated inputs. These commands run both checks:

    stet prove --thorough
    stet test --thorough --scripts

Two gaps apply throughout:

- The keys and the screen are only tested. That covers whether each key takes effect, on which side,
  page and picture, what's selected afterward, and what's drawn and said.
- The proofs are about work that finishes, so they don't rule out a crash, a long wait, or being
  stopped in one.

### Layout

**Proved,** for every spread that the program can hold:
- It has one frame for each docked picture, with that picture's proportions to within one layout
  unit (0.1 mm) on its shorter side.
- Docked pictures and groups line up at their edges, exactly one gap apart, and none overlap. The
  outermost group is centered inside the margins, and reaches two opposite ones.
- On a split spread that holds for each page, which also keeps the margin from the edge of the fold.
  No part of a picture is in the fold or outside its own page's area, under any setup.
- Solving the sizes finds no room only if no such layout fits, with every side at least a unit and
  less than half a unit from its picture's exact shape. A blank page always fits.

### Edits

**Proved:**
- Docking adds just the one picture, and removing a picture or a group takes off just that, unless
  it changes nothing.
- A change takes out just the one selected picture, and docks the chosen one as that was docked. The
  old one is then chosen, and changing again straight away gives back exactly the same album.
- On a split spread, docking, removing and changing move no frame on the page that isn't selected.
- Splitting, joining and moving to the other page leave the spread with just the pictures that it
  had, and the first two keep their order.
- All of those leave the other spreads as they were, and so do adding and deleting a spread. A new
  setup keeps every docking and each spread's kind.
- Every edit keeps the album that it replaces. Undo and redo move one step through those albums
  without losing any, and a new edit ends redo.

**Only tested:**
- Splitting, joining and moving group the pictures in the right way.
- A change for a picture of the same proportions moves no frame.
- The setup is the one that you typed.

### The list and the unused pictures

**Proved:**
- Each picture gets a name and a number of its own.
- The unused pictures are exactly the listed ones that are on no spread, in order.

**Checked on every edit,** by a check that's proved right:
- No picture is in the album twice.

**Only tested:**
- The rest of the list is read correctly.

### Warnings

**Proved:**
- A picture counts as having a face in the fold exactly when part of a marked face is printed there.
- It counts as below the resolution exactly when its frame needs more pixels than it has.
- It counts as too small exactly when a side is under 20 mm.

**Only tested:**
- No message hides a warning at 40 × 12 or larger.

### Swaps

**Proved:**
- A suggestion leaves no face in the fold, keeps the setup, and is just what the swaps that it names
  make of the current spread.
- It repeats no picture, brings in only unused ones, and drops none that it doesn't name.
- Accepting it puts that spread in the album, and changes no other.

**Only tested:**
- The right suggestions are found, in the right order and words. A way to clear the fold with
  several swaps can be missed.
- No key changes the spread during a preview.

### The export

**Proved:**
- There's one row for each frame, with that frame's exact numbers, and with the size and the flags
  that the album's setup gives.
- Closing checks the folder's export afresh against the open album, and gives a message if it finds
  it out of date, unless an export has already failed.

**Only tested:**
- The rows and the unused names are written as text and saved, and an export that fails is reported.
- The two files are read and compared correctly, and the message says that they're out of date.

### Saving and closing

**Proved:**
- A change to the setup or to any spread counts as unsaved until a write succeeds.
- Only a save or an export replaces or removes a file, and only after a fresh read has found the
  album's file missing, or holding what counts as this run's own. Another program could still put an
  album there between the read and the write.
- Closing saves the album. It skips the save only if it finds the file as this run last read or
  wrote it, with no edit since, or if the album is new and was never edited.
- If that save fails, closing prints something, and writes a file under a new name, unless the disk
  refuses for some reason other than the name being taken.

**Only tested,** by tests that include crashes, power failures and failing disks:
- The album is saved as you work, and its file reopens as the same album, even if it's from before
  there were split spreads.
- The fresh read is of the right file, and tells this run's own from one that came from elsewhere.
- What's printed or kept is your album. The new file's name, the notice of it, the message and the
  exit code are right.
- A signal doesn't cut closing short.

### Tests of the built program

Two scripts run the built program. One lays out 61 spreads from 10,000 pictures, and checks the
export in exact fractions under two setups, both whole and split, and after changing a picture on
each. The other closes the terminal, or sends SIGTERM: just after an edit, while the album can't be
saved, during a search for swaps, and while the terminal takes no output.
