# Wedding Album Spreads

A full-screen terminal program for laying out photographs on facing pages. Dock each picture beside
or below another picture or group, and the whole group resizes to fit, without cropping. It offers
swaps when a face falls in the fold, and exports exact frames for the printer. A spread is either
whole, with one group across both pages, or split, with a group on each.

```
╭──────────────────────────┬──────────────────────────╮
│ ┌#9 vows.jpg────┐┌!10 kiss.jpg───┐╔#11 confetti.j…╗ │
│ │    ☺     ☺    ││      ✗░✗      │║     ☺☺        ║ │
│ │               ││       ░       │║               ║ │
│ └───────────────┘└───────────────┘╚═══════════════╝ │
╰──────────────────────────┴──────────────────────────╯
Face in the fold: #10. Press s for swaps.
```

## Running it

    stet build
    tmp/main sample/wedding.csv tmp/album

Press ↓ eight times and `r` three times to get the spread above. Then `s` and Enter take the kiss out
of the fold, or `t` does so by splitting the spread, and `e` exports.

The first argument lists the pictures. A face is `x y width height`, in pixels from the top left of
the upright picture, and a semicolon separates faces. The photographs themselves aren't read.

    name,width,height,time,faces
    rings.jpg,6000,4000,2026-06-20 10:11:40,
    vows.jpg,6000,4000,2026-06-20 14:18:22,1500 900 600 700; 3900 850 600 700

The second is a folder. The album is saved there as `album.json` a moment after each edit, and
reopens from it. If that file has gone when you quit, it's saved again. If that fails, or something
else has changed the file, the album is printed, and kept in `album-unsaved-N.json` with the lowest N
that's free. Rename that to `album.json` to carry on from it. The program never changes or deletes
such a file, and names the highest whenever it opens the folder.

An export writes two more files there:

- `frames.csv` has a row for each placed picture: its spread, its frame in millimeters from the top
  left of the left page, the spread's size, its dpi, and `low_resolution` and `face_in_fold` flags.
- `unused.txt` names the unused pictures.

If those no longer match the album, the screen says that the export is out of date, and that's said
again when you quit. While something else has changed `album.json`, an export fails and touches
neither file, since they may be another album's.

| Key | What it does |
|-|-|
| ↑ ↓, Page Up, Page Down | Choose an unused picture |
| `l` `r` `a` `b` | Dock it left of, right of, above or below the selection. Enter is the same as `r` |
| ← → | Select a picture on the spread, on either page |
| `g` | Select the group around it, and then the next one out |
| `x` | Take the selection off the spread. To move a picture, dock it again |
| `c` | Change the selected picture for the chosen one, and again to change back. If its shape differs, the group is resized |
| `t` | Split the spread into two pages, or make it whole again |
| Tab | Select the other page of a split spread. If it's blank, docking starts its group |
| `m` | Move the selection to the other page, on the side nearer the fold |
| `s` | Preview swaps that clear the fold, and splitting the spread |
| `[` `]`, `n`, `D` | Turn the page, add a spread of the same kind, delete this spread |
| `u`, `U` | Undo, redo |
| `p` | Set the page size, margin, gap, fold and print resolution |
| `e`, `q` | Export, quit |

On the pages, ░ is the fold, ☺ is a face and ✗ is a face in the fold. A `!` marks a picture that has
one of those, is below the print resolution, or has a side under 20 mm. The warnings under the
drawing name them.

## Limits

- Work is lost if the window closes while nothing can be written in the folder.
- Swaps on hundreds of pictures can take over a minute.
- The export's files shouldn't be links.
- A quoted cell can't have spaces outside its quotes.
- Below 40 × 12, a warning may be hidden. The setup dialog can also cover one while it's open.
- The drawing rounds to whole cells, so a very small picture can seem to be in the margin.

## What's proved, and what isn't

Two gaps apply throughout. The keys and the screen are only tested: that each key takes effect, on
which side, page and picture, what's selected afterward, and what's drawn and said. And the proofs
are about work that finishes, so they don't rule out a crash, a long wait, or being stopped in one.

**Layout.** Proved, for every spread that the program can hold:

- It has one frame for each docked picture, with that picture's proportions to within one layout
  unit (0.1 mm) on its shorter side.
- Docked pictures and groups line up at their edges, exactly one gap apart, and none overlap. The
  outermost group is centered inside the margins, and reaches two opposite ones.
- On a split spread that holds for each page, which also keeps the margin from the edge of the fold.
  No part of a picture is in the fold or outside its own page's area, under any setup.
- The solver finds no room only if no such layout fits, with every side at least a unit and less
  than half a unit from its picture's exact shape. A blank page always fits.
- Docking adds just the one picture, and removing a picture or a group takes off just that, unless
  it changes nothing. On a split spread, neither moves a frame on the page that isn't selected.
- Splitting, joining and moving to the other page leave the spread with just the pictures that it
  had, and the first two keep their order.

How splitting, joining and moving group the pictures is only tested.

**Changing a picture.** It's proved that a change takes out just the one selected picture and docks
the chosen one as it was docked, that the old one is then chosen, and that no frame moves on the
other page of a split spread. It's also proved that changing again straight away gives back exactly
the same album. That a picture of the same proportions moves no frame is only tested.

**Warnings.** It's proved that a picture counts as having a face in the fold exactly when part of a
marked face is printed there, as below the resolution exactly when its frame needs more pixels than
it has, and as too small exactly when a side is under 20 mm. That no message hides a warning at
40 × 12 or larger is only tested.

**Swaps.** It's proved that a suggestion leaves no face in the fold, keeps the setup, and is just
what the swaps that it names make of the current spread. It repeats no picture, brings in only
unused ones, and drops none that it doesn't name. Accepting it puts that spread in the album, and
changes no other. Which suggestions are found, their order and their wording are only tested, and a
way to clear the fold with several swaps can be missed. That no key changes the spread during a
preview is also only tested.

**Unused pictures.** It's proved that they're exactly the listed pictures that are on no spread, in
order. That no picture is in the album twice is checked on every edit, by a check that's proved
right.

**Export.** It's proved that there's one row for each frame, with that frame's exact numbers, and
with the size and the flags that the album's setup gives. Writing those rows and the unused names as
text, saving the files, and reporting an export that fails, are only tested.

It's proved that only a save or an export replaces or removes a file, and only after a fresh read has
found the album's file missing, or holding what counts as this run's own. That it reads the right
file is only tested, and another program could still put an album there between the read and the
write.

It's also proved that closing checks the folder's export afresh against the open album, and gives a
message if it finds it out of date, unless an export has already failed. Reading and comparing the
two files, and what the message says, are only tested.

**Undo.** It's proved that every edit keeps the album that it replaces, and that undo and redo move
one step through those albums without losing any. A new edit ends redo. Docking, removing, changing,
splitting, joining, moving, adding and deleting leave the other spreads as they were, and a new
setup keeps every docking and each spread's kind. That the setup is the one you typed is only
tested.

**Saving.** It's proved that a change to the setup or to any spread counts as unsaved until a write
succeeds. It's also proved that closing saves the album. If that fails, it prints something, and
writes a file under a new name, unless the disk refuses for some reason other than the name being
taken. It skips the save only if it finds the file as this run last read or wrote it, with no edit
since, or if the album is new and was never edited.

The rest is only tested, with crashes, power failures and failing disks: that what's printed or kept
is your album, the new file's name and the notice of it, that a file reopens as the same album,
saving as you work, telling this run's own file from one that came from elsewhere, that a signal
doesn't cut closing short, and the message and exit code. So is opening an album from before there
were split spreads.

Reading the list is only tested, except that each picture is proved to get a name and a number of
its own.

Two scripts run the built program. One lays out 61 spreads from 10,000 pictures, and checks the
export in exact fractions under two setups, both whole and split, and after changing a picture on
each. The other closes the terminal, or sends SIGTERM: just after an edit, while the album can't be
saved, during a search for swaps, and while the terminal takes no output.
