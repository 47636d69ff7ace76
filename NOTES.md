# Notes

## Open questions
- **How large is a layout unit?** The spec doesn't say. Here it's 0.1 mm, which is about a pixel at
  254 dpi, and in which whole and half inches are exact.
- **Which side is "within one layout unit"?** Here a frame is a rectangle of the picture's exact
  shape with each side rounded to a whole unit. So its shorter side is within one unit of what its
  longer side calls for. The reverse can't always hold for a panorama while edges line up.
- **May a swap leave a face that was already in the fold?** Here it may not. If one swap can't clear
  the fold, a suggestion is several swaps that are made together.
- **What does the printer take?** Here it's a CSV of frames, in millimeters.

## Rules that must always hold
1. No picture is cropped or stretched: it keeps its proportions to within one layout unit.
2. Edges line up, every gap in a group is the same width, and the group is as large as the margins
   allow.
3. A face in the fold is always pointed out, and a suggested swap never leaves one there.
4. Any picture that's enlarged past the chosen print resolution is flagged, on the screen and in the
   export.
5. Every picture is either in the album once or in the list of unused pictures.
6. The printer gets exactly the frames that were laid out.
7. My work is never lost: the album reopens as I left it, and I can undo any edit until I quit.
