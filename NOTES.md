# Notes

## Open questions
- **May the setup dialog cover the warnings on a short screen?** At 40 × 12 it needs eleven rows. For
  now it's taken as a form that you opened, and not as a message (rule 16), so it covers them until
  it's closed.

## Rules that must always hold
1. No picture is cropped or stretched: it keeps its proportions to within one layout unit.
2. Edges line up, every gap in a group is the same width, and the group is as large as the margins
   allow.
3. A face in the fold is pointed out, and a suggested swap never leaves one there.
4. Any picture that's enlarged past the chosen print resolution is flagged, on the screen and in the
   export.
5. Every picture is either in the album once or in the list of unused pictures.
6. The printer gets exactly the frames that were laid out.
7. The album reopens as I left it, and I can undo any edit until I quit. However I close, if the
   folder can be written in, the album that I had is in a file there. If that isn't `album.json`,
   it's also printed, and I'm told. If the window closes while nothing can be written in the folder,
   what wasn't saved is lost.
8. I never leave with an export that differs from my album without being told.
9. Every picture under 20 mm is pointed out, and no other is called too small.
10. On a split spread, no part of any picture is in the fold or outside its own page's area, under
    any setup. That's so of the frames, but not always of the drawing, which rounds them.
11. Docking or removing on one page never moves a frame on the other.
12. Splitting, joining and moving never lose or repeat a picture.
13. A change takes out just the selected picture, and brings in just the chosen one.
14. After a change, pressing `c` again gives back exactly the album that I had.
15. An export never replaces the export of another album that's saved in the folder.
16. At 40 × 12 or larger, no other message hides a warning. Each that applies shows at least its
    words and its first picture's number. On a smaller screen, a warning of rule 3, 4 or 9 may be
    hidden.

## Other rules
- A layout unit is 0.1 mm.
- Proportions are measured on a frame's shorter side, which is within one unit of what its longer
  side calls for. So a 9000 × 1000 panorama may get 570.0 × 63.3 mm.
- A whole spread holds one group, which is centered across both pages. A split one has a group on
  each page, centered in that page's area, and either page may be blank. There's no bleed.
- A page's area keeps the margin from its three outer edges, and from the edge of the fold. A setup
  may leave it no room at all, and a blank page still fits.
- Splitting puts the left or upper half of the outermost group on the left page, and the other half
  on the right. A lone picture goes on the right. Joining puts the left group beside the right, even
  if they were one above the other before. Either then selects the old selection's first picture.
- `m` docks the selection beside the other page's entire group, on the side nearer the fold, and it
  stays selected. It's refused if it won't fit there, or if what it leaves behind won't.
- `x` leaves the selection on its page, even if that's now blank, and `g` goes no further than the
  page's group. From a blank page, → selects the spread's first picture and ← its last.
- Turning to a spread, undoing, redoing and a new setup select the spread's first picture, whichever
  page it's on, or the left page if both are blank. So does joining while a blank page is selected.
- A new spread is of the same kind as the current one. A new album starts whole, and so does one
  whose only spread is deleted.
- One setup covers the album. It starts as 300 × 300 mm pages, a 15 mm margin, a 4 mm gap, 10 mm of
  each page lost in the fold, and 300 dpi. A page's side can be up to 2 m, since solving takes time
  in proportion to it.
- Docking makes a group of two: the new picture, and what it was docked against.
- `c` docks the chosen picture just as the selected one was, and selects it. The old one is then the
  chosen one. If they have the same proportions, no frame moves. Otherwise the group is laid out
  afresh, as it would be on reopening, and the screen says so if that moves a frame by even 0.1 mm.
  The other page of a split spread never moves, and no warning stops a change.
- `c` asks for one picture if a group or a blank page or spread is selected, even if none is unused.
- An edit or a setup is refused if the pictures and gaps can't fit with every side at least 0.1 mm.
- A frame is too small if its shorter side is under 20 mm, and exactly 20 mm is fine. It's pointed
  out on the screen as one below the resolution is, and the export's notice counts it. It isn't
  refused, `frames.csv` doesn't flag it, and it doesn't affect the order of suggestions.
- A face that only touches the edge of the fold isn't in it. With a fold of 0 mm, one that crosses
  the crease is.
- A suggestion clears the whole fold. If one swap can't, it's several that are made together.
- A swap moves a picture that has a face in the fold. It trades places with another on the spread,
  or the halves of a group around it are flipped, or one of the 50 unused pictures nearest in time
  stands in for it. Other swaps aren't tried.
- Suggestions that keep the same pictures come first, and then those with fewer below the resolution.
- Splitting the spread is also suggested, if that fits, and does just what `t` does. It comes last of
  those that keep the same pictures, and is never one of several swaps.
- Pictures are numbered by time, and a tie keeps the list's order. Times are the camera's, with no
  zone, and the date may have colons as in EXIF.
- One bad row, or a repeated name, stops the whole list from loading. So does a missing or repeated
  heading of the five, even with no rows. Extra columns are ignored, and so are spaces around a cell,
  but a quoted cell with a space outside its quotes is a bad row.
- The saved album knows pictures by name. It won't open, and is left alone, if it's damaged or uses
  one that's no longer listed.
- The saved album has each spread's kind, even a blank one's. One from before there were split
  spreads opens with all of them whole.
- Only one copy of the program can have a folder open. If it's renamed, that copy goes on using the
  old name, which another can then open too.
- If something else changes `album.json` while it's open, the next save leaves that file alone and
  fails, even if it's a copy of an earlier save. Saving carries on once it's been moved away.
- Closing always checks `album.json`. If it's missing, it's saved again. If it has changed by even a
  byte, or can't be read, that's a failed save. A new album that was never edited writes
  nothing, but an edit that was undone counts.
- If the album can't be saved, the screen says so. If it still can't at the end, it's kept in
  another file and printed, and the exit code is 1. After a failed save, the album counts as unsaved
  even if the edit is undone.
- Unsaved work goes in the folder that has the given name at closing, which isn't made again if it
  has gone. Anything named `album-unsaved-N.json` takes up that N and counts for the notice, whatever
  it holds, unless N has a leading zero. The notice lasts until the first key.
- Closing the window, or a signal such as SIGTERM, stops a search for swaps and drops any keys typed
  after `s`. `q` and Ctrl-C are keys, so they wait for the search.
- After a signal, the program takes as long as it needs to keep the album. If the terminal takes no
  output, that's until it does or is closed. A signal during the save at closing is ignored.
- In the unused list and the caption, a name that doesn't fit loses its beginning to an ellipsis. The
  words before it never give way to it, so a narrow caption may have none of the name. A label in
  the drawing loses its end.
- A long warning wraps, and takes its room from the drawing. It's cut short with an ellipsis only if
  it would need half the screen, or if the three warnings don't fit together, when the longest give
  way. The spread is then still one to check, and the export counts every frame. The header's list
  of spreads to check is cut short at one line.
- If the screen is too short for everything, the key hints give way, though their keys still work.
  Then the longer of the notice and a failed export is cut short. Each message keeps at least a row.
- The printer takes a CSV of frames, in millimeters. A split spread has its left page's rows first,
  and is blank only if both pages are. A blank spread keeps its number but has no rows, so one at
  the end of the album leaves no trace.
- An export fails, with the save's reason and neither file touched, while `album.json` can't be read
  or isn't byte for byte what this window last read or wrote. A missing one doesn't stop it.
- Warnings don't stop an export. It replaces the last one, and only `e` makes one.
- The export is out of date if the folder has a `frames.csv`, and it or `unused.txt` isn't what `e`
  would write now. That includes a missing `unused.txt`, and either file if it can't be read. The
  screen says so for as long as that lasts, and so does standard error at the end, which doesn't
  change the exit code.
- What something else does to those two files is noticed at opening and at closing.
- An export that fails or is cut short may leave no `unused.txt`, but never one from another export
  than `frames.csv`. That doesn't hold if they're links: the file that `frames.csv` leads to is
  updated, but a linked `unused.txt` is replaced by a plain file.
- If an export fails, the screen says so until another succeeds. If none has by the end, that's said
  again, and the exit code is 1. These take the place of saying that it's out of date.
