# Wedding Album Spreads

A full-screen terminal program for laying out photographs on facing pages. Dock each picture beside
or below another picture or group, and the whole group resizes to fit, without cropping. It offers
swaps when a face falls in the fold, and exports exact frames for the printer.

```
╭──────────────────────────┬──────────────────────────╮
│ ┌#9 vows.jpg────┐┌!10 kiss.jpg───┐╔#11 confetti.j…╗ │
│ │    ☺     ☺    ││      ✗░✗      │║     ☺☺        ║ │
│ │               ││       ░       │║               ║ │
│ └───────────────┘└───────────────┘╚═══════════════╝ │
╰──────────────────────────┴──────────────────────────╯
Face in the fold: #10. Press s for swaps.
```

## Running it

    stet build
    tmp/main sample/wedding.csv tmp/album

Press ↓ eight times and `r` three times to get the spread above. Then `s` and Enter take the kiss out
of the fold, and `e` exports.

The first argument lists the pictures. A face is `x y width height`, in pixels from the top left of
the upright picture, and a semicolon separates faces. The photographs themselves aren't read.

    name,width,height,time,faces
    rings.jpg,6000,4000,2026-06-20 10:11:40,
    vows.jpg,6000,4000,2026-06-20 14:18:22,1500 900 600 700; 3900 850 600 700

The second is a folder. The album is saved there as `album.json` a moment after each edit, and
reopens from it. An export writes two more files there:

- `frames.csv` has a row for each placed picture: its spread, its frame in millimeters from the top
  left of the left page, the spread's size, its dpi, and `low_resolution` and `face_in_fold` flags.
- `unused.txt` names the unused pictures.

| Key | What it does |
|-|-|
| ↑ ↓, Page Up, Page Down | Choose an unused picture |
| `l` `r` `a` `b` | Dock it left of, right of, above or below the selection. Enter is the same as `r` |
| ← → | Select a picture on the spread |
| `g` | Select the group around it, and then the next one out |
| `x` | Take the selection off the spread. To move a picture, dock it again |
| `s` | Preview swaps that clear the fold |
| `[` `]`, `n`, `D` | Turn the page, add a spread, delete this spread |
| `u`, `U` | Undo, redo |
| `p` | Set the page size, margin, gap, fold and print resolution |
| `e`, `q` | Export, quit |

On the pages, ░ is the fold, ☺ is a face and ✗ is a face in the fold. A `!` marks a picture that has
one of those or is below the print resolution.

## What's proved, and what isn't

Proved, for every spread that the program can hold:

- Each frame has its picture's proportions to within one layout unit (0.1 mm).
- Docked pictures and groups line up at their edges, exactly one gap apart, and none overlap. The
  whole group is centered inside the margins, and reaches two opposite ones.
- A picture counts as having a face in the fold exactly when part of a marked face prints there, and
  a suggested swap's spread has no such face.
- A picture counts as below the resolution exactly when its frame needs more pixels than it has.
- The unused pictures are exactly those that are on no spread.

Checked on every edit: no picture is in the album twice.

Only tested: that ordinary pictures aren't refused while there's room, finding swaps, reading the list, what each key
does, undo, saving and reopening (with crashes and power failures), and that the screen and the
exported files show the frames and flags above. A script lays out 61 spreads from 10,000 pictures in
the built program, and checks its export in exact fractions.
