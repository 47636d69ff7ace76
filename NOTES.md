# Notes

## Open questions
- **How large is a layout unit?** The spec doesn't say. Here it's 0.1 mm, which is about a pixel at
  254 dpi, and in which whole and half inches are exact.
- **Which side is "within one layout unit"?** Here a frame is a rectangle of the picture's exact
  shape with each side rounded to a whole unit. So its shorter side is within one unit of what its
  longer side calls for. The reverse can't always hold while edges line up: a 9000 × 1000 panorama
  gets 570.0 × 63.3 mm, which is three units wider than its height calls for.
- **May a swap leave a face that was already in the fold?** Here it may not. If one swap can't clear
  the fold, a suggestion is several swaps that are made together.
- **How hard should it look for a swap?** Here it tries only those under "Other rules". So it finds
  none if the one picture that would do is the 51st nearest in time, or if two pictures with no face
  in the fold would have to trade places. Trying more would be slower, and the screen waits for the
  search: under a second for 45 pictures on a spread, and 9 s for 180.
- **How small may a picture get?** Here it's 0.1 mm, with no warning. Docking nine pictures right and
  below in turn makes the last two 2.6 × 1.8 mm, and a suggested swap can shrink one too. A least
  size could be flagged or refused.
- **What does the printer take?** Here it's a CSV of frames, in millimeters. It has no row for a
  blank spread, so one at the end of the album leaves no trace.
- **Should an export that's out of date be pointed out?** Here it isn't, so she has to press `e`
  after her last edit. The program could warn when she quits, or export again.
- **Should quitting save an album that's already been saved?** Here it doesn't. So if `album.json` is
  deleted or replaced after the last edit, it stays that way, and nothing is said.

## Rules that must always hold
1. No picture is cropped or stretched: it keeps its proportions to within one layout unit.
2. Edges line up, every gap in a group is the same width, and the group is as large as the margins
   allow.
3. A face in the fold is always pointed out, and a suggested swap never leaves one there.
4. Any picture that's enlarged past the chosen print resolution is flagged, on the screen and in the
   export.
5. Every picture is either in the album once or in the list of unused pictures.
6. The printer gets exactly the frames that were laid out.
7. My work is never lost: the album reopens as I left it, and I can undo any edit until I quit.

## Other rules
- A spread holds one group, which is centered across both pages. There's no bleed.
- One setup covers the album. It starts as 300 × 300 mm pages, a 15 mm margin, a 4 mm gap, 10 mm of
  each page lost in the fold, and 300 dpi. A page's side can be up to 2 m, since solving takes time
  in proportion to it.
- Docking makes a group of two: the new picture, and what it was docked against.
- An edit or a setup is refused if the pictures and gaps can't fit with every side at least 0.1 mm.
- A face that only touches the edge of the fold isn't in it. With a fold of 0 mm, one that crosses
  the crease is.
- A swap moves a picture that has a face in the fold. It trades places with another on the spread,
  or the halves of a group around it are flipped, or one of the 50 unused pictures nearest in time
  stands in for it. Other swaps aren't tried.
- Suggestions that keep the same pictures come first, and then those with fewer below the resolution.
- Pictures are numbered by time, and a tie keeps the list's order. Times are the camera's, with no
  zone, and the date may have colons as in EXIF.
- One bad row, or a repeated name, stops the whole list from loading. So does a missing or repeated
  heading of the five, even with no rows. Extra columns are ignored, and so are spaces around a cell.
- The saved album knows pictures by name. It won't open, and is left alone, if it's damaged or uses
  one that's no longer listed.
- Only one copy of the program can have a folder open.
- If something else changes `album.json` while it's open, the next save leaves that file alone and
  fails. Saving carries on once the file has been moved away.
- If the album can't be saved, the screen says so. If it still can't at the end, it's printed, and
  the exit code is 1. After a failed save, the album counts as unsaved even if the edit is undone.
- A long warning wraps, and takes its room from the drawing. It's cut short with an ellipsis only if
  it would need half the screen. The header's list of spreads to check is cut short at one line.
- Warnings don't stop an export. It replaces the last one, and later edits don't update it. A blank
  spread keeps its number but has no rows.
- An export that fails or is cut short may leave no `unused.txt`, but never one from another export
  than `frames.csv`.
- If an export fails, the screen says so until another succeeds. If none has by the end, that's said
  again, and the exit code is 1.
