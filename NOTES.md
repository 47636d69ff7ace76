# Notes

## Rules that must always hold
1. No picture is cropped or stretched: it keeps its proportions to within one layout unit.
2. Edges line up, every gap in a group is the same width, and the group is as large as the margins
   allow.
3. On a split spread, no part of any frame is in the fold or outside its own page's area, under any
   setup. Docking, removing or changing a picture on one page never moves a frame on the other.
4. Every picture is either in the album once or in the list of unused pictures. Splitting, joining
   and moving never lose or repeat one.
5. A change takes out just the selected picture, and brings in just the chosen one. Pressing `c`
   again gives back exactly the album that I had.
6. Every picture that has a face in the fold, is enlarged past the chosen print resolution, or has a
   side under 20 mm is pointed out, and no other is called too small. One that's enlarged too far
   is flagged in the export too.
7. At 40 × 12 or larger, no other message hides a warning, though the setup dialog may cover it.
   Each warning that applies shows at least its words and its first picture's number.
8. A suggested swap never leaves a face in the fold.
9. The printer gets exactly the frames that were laid out.
10. I never leave with an export that differs from my album without being told.
11. An export never replaces the export of another album that's saved in the folder.
12. The album reopens as I left it, and I can undo any edit until I quit.
13. However I close, if the folder can be written in, the album that I had is in a file there. If
    that isn't `album.json`, it's also printed, and I'm told.

## Other rules

### The list of pictures
- Pictures are numbered by time, and a tie keeps the list's order. Times are the camera's, with no
  zone, and the date may have colons as in EXIF.
- One bad row, or a repeated name, stops the whole list from loading. So does a missing or repeated
  heading of the five, even with no rows. Extra columns are ignored, and so are spaces around a cell
  that isn't quoted.

### Laying out
- One setup covers the album. It starts as 300 × 300 mm pages, a 15 mm margin, a 4 mm gap, 10 mm of
  each page lost in the fold, and 300 dpi. A page's side can be up to 2 m, since solving takes time
  in proportion to it. There's no bleed.
- An edit or a setup is refused if the pictures and gaps can't fit with every side at least 0.1 mm.
  That includes what `m` would leave behind. A setup may leave a blank page no room at all.
- Splitting puts the left or upper half of the outermost group on the left page, and the other half
  on the right. A lone picture goes on the right. Joining puts the left group beside the right, even
  if they were one above the other before.
- `m` docks the selection beside the other page's entire group.
- After `c`, no frame moves if the two pictures have the same proportions. Otherwise the group is
  laid out afresh, and the screen says so if that moves a frame by even 0.1 mm.
- `c` asks for one picture if a group or a blank page or spread is selected, even if none is unused.
- A new album starts whole, and so does one whose only spread is deleted.

### The selection
- `c` selects the picture that it brings in, and what `m` moves stays selected. `x` leaves the
  selection on its page, even if that's now blank.
- Splitting and joining select the old selection's first picture.
- Turning to a spread, undoing, redoing and a new setup select the spread's first picture, whichever
  page it's on, or the left page if both are blank. So does joining while a blank page is selected.
- `g` goes no further than the page's group. From a blank page, → selects the spread's first picture
  and ← its last.

### Warnings and swaps
- A face that only touches the edge of the fold isn't in it. With a fold of 0 mm, one that crosses
  the crease is.
- The export's notice counts the frames that have each flaw.
- A swap moves a picture that has a face in the fold. It trades places with another on the spread,
  or the halves of a group around it are flipped, or one of the 50 unused pictures nearest in time
  stands in for it. Other swaps aren't tried. If one swap can't clear the whole fold, a suggestion
  is several that are made together.
- Suggestions that keep the same pictures come first, and then those with fewer below the
  resolution.
- Splitting the spread is suggested if that fits, and does just what `t` does. It comes last of
  those that keep the same pictures, and is never one of several swaps.

### When the screen is too small
- A name that doesn't fit loses its beginning to an ellipsis in the unused list and the caption, and
  its end in the drawing. The words before it never give way to it, so a narrow caption may have
  none of the name. The header's list of spreads to check is cut short at one line.
- On a short screen, the drawing gives its rows to the warnings, which wrap. A warning is cut short
  with an ellipsis only if it would need half the screen, or if the three don't fit together, when
  the longest give way. Below them, the key hints give way first, though their keys still work, and
  then the longer of the notice and a failed export is cut short. Each message keeps at least a row.

### Opening, saving and closing
- The saved album knows pictures by name, and has each spread's kind, even a blank one's. One from
  before there were split spreads opens with all of them whole. It won't open, and is left alone, if
  it's damaged or uses a picture that's no longer listed.
- Only one copy of the program can have a folder open. If it's renamed, that copy goes on using the
  old name, which another can then open too.
- `album.json` is foreign if it can't be read, or isn't byte for byte what this window last read or
  wrote, even if it's a copy of an earlier save. Every save, export and closing checks that, and
  fails for the same reason, without touching it or the export. A missing file isn't foreign, so
  they work again once it's been moved away.
- If the album can't be saved, the screen says so, and it counts as unsaved even if the edit is
  undone. A new album that was never edited writes nothing, but an edit that was undone counts.
- Closing takes as long as it needs to keep the album, and ignores signals while it saves. If it
  can't save `album.json`, the exit code is 1. Closing the window, or a signal such as SIGTERM,
  stops a search for swaps and drops any keys typed after `s`. `q` and Ctrl-C wait for the search.
- Unsaved work goes in the folder that has the given name at closing, which isn't made again if it
  has gone. Anything named `album-unsaved-N.json` takes up that N and counts for the notice,
  whatever it holds, unless N has a leading zero. The notice lasts until the first key.

### The export
- Only `e` makes an export. It replaces the last one, whatever the warnings say.
- In `frames.csv`, a split spread has its left page's rows first, and is blank only if both pages
  are. A blank spread keeps its number but has no rows, so one at the end leaves no trace.
- The export is out of date if the folder has a `frames.csv`, and it or `unused.txt` isn't what `e`
  would write now. That includes a missing `unused.txt`, and either file if it can't be read. What
  something else does to them is noticed at opening and at closing. Being out of date isn't a
  failure, so it has no exit code of its own.
- If an export fails, the screen says so until another succeeds. If none has by the end, that's said
  again, and the exit code is 1. These take the place of saying that it's out of date.
- An export that fails or is cut short may leave no `unused.txt`, but never one from another export
  than `frames.csv`. That doesn't hold if they're links: the file that `frames.csv` leads to is
  updated, but a linked `unused.txt` is replaced by a plain file.
