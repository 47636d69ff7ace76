# Notes

## Open questions
- **How should a spread with more small pictures than a warning can name point them all out?** Here
  "Under 20 mm" is cut short as the other warnings are. At 80 × 24 it names about 80 pictures with
  four-digit numbers, and each warning names about 50 if all three are long. A neighbor can also
  cover a speck's `!`. The spread is still one to check, the export counts every one, and a larger
  terminal names more.

## Rules that must always hold
1. No picture is cropped or stretched: it keeps its proportions to within one layout unit.
2. Edges line up, every gap in a group is the same width, and the group is as large as the margins
   allow.
3. A face in the fold is always pointed out, and a suggested swap never leaves one there.
4. Any picture that's enlarged past the chosen print resolution is flagged, on the screen and in the
   export.
5. Every picture is either in the album once or in the list of unused pictures.
6. The printer gets exactly the frames that were laid out.
7. My work is never lost: the album reopens as I left it, and I can undo any edit until I quit. When
   the program closes, the album that I had open is in `album.json`, or it's printed and I'm told.
8. I never leave with an export that differs from my album without being told.
9. Every picture under 20 mm is pointed out, and no other is called too small.

## Other rules
- A layout unit is 0.1 mm.
- Proportions are measured on a frame's shorter side, which is within one unit of what its longer
  side calls for. So a 9000 × 1000 panorama may get 570.0 × 63.3 mm.
- A spread holds one group, which is centered across both pages. There's no bleed.
- One setup covers the album. It starts as 300 × 300 mm pages, a 15 mm margin, a 4 mm gap, 10 mm of
  each page lost in the fold, and 300 dpi. A page's side can be up to 2 m, since solving takes time
  in proportion to it.
- Docking makes a group of two: the new picture, and what it was docked against.
- An edit or a setup is refused if the pictures and gaps can't fit with every side at least 0.1 mm.
- A frame is too small if its shorter side is under 20 mm, and exactly 20 mm is fine. It's pointed
  out on the screen as one below the resolution is, and the export's notice counts it. It isn't
  refused, `frames.csv` doesn't flag it, and it doesn't affect the order of suggestions.
- A face that only touches the edge of the fold isn't in it. With a fold of 0 mm, one that crosses
  the crease is.
- A suggestion clears the whole fold. If one swap can't, it's several that are made together.
- A swap moves a picture that has a face in the fold. It trades places with another on the spread,
  or the halves of a group around it are flipped, or one of the 50 unused pictures nearest in time
  stands in for it. Other swaps aren't tried.
- Suggestions that keep the same pictures come first, and then those with fewer below the resolution.
- Pictures are numbered by time, and a tie keeps the list's order. Times are the camera's, with no
  zone, and the date may have colons as in EXIF.
- One bad row, or a repeated name, stops the whole list from loading. So does a missing or repeated
  heading of the five, even with no rows. Extra columns are ignored, and so are spaces around a cell.
- The saved album knows pictures by name. It won't open, and is left alone, if it's damaged or uses
  one that's no longer listed.
- Only one copy of the program can have a folder open.
- If something else changes `album.json` while it's open, the next save leaves that file alone and
  fails, even if it's a copy of an earlier save. Saving carries on once it's been moved away.
- Closing always checks `album.json`. If it's missing, it's saved again. If it has changed by even a
  byte, or can't be read, that's a failed save. A new album that was never edited writes
  nothing, but an edit that was undone counts.
- If the album can't be saved, the screen says so. If it still can't at the end, it's printed, and
  the exit code is 1. After a failed save, the album counts as unsaved even if the edit is undone.
- A long warning wraps, and takes its room from the drawing. It's cut short with an ellipsis only if
  it would need half the screen, or if the three warnings don't fit together, when the longest give
  way. The header's list of spreads to check is cut short at one line.
- The printer takes a CSV of frames, in millimeters. A blank spread keeps its number but has no
  rows, so one at the end of the album leaves no trace.
- Warnings don't stop an export. It replaces the last one, and only `e` makes one.
- The export is out of date if the folder has a `frames.csv`, and it or `unused.txt` isn't what `e`
  would write now. That includes a missing `unused.txt`, and either file if it can't be read. The
  screen says so for as long as that lasts, and so does standard error at the end, which doesn't
  change the exit code.
- What something else does to those two files is noticed at opening and at closing.
- An export that fails or is cut short may leave no `unused.txt`, but never one from another export
  than `frames.csv`.
- If an export fails, the screen says so until another succeeds. If none has by the end, that's said
  again, and the exit code is 1. These take the place of saying that it's out of date.
