// What's exported: the frames for the printer, and the list of unused pictures.
import csv
import ./album { Album }
import ./flaws { Flaw, has_face_in_fold, is_low_resolution, lacks_pixels, loses_a_face, print_dpi }
import ./layout { Frame, Millimeters }
import ./setup { Setup }

// Lengths are from the top left corner of the left page. A layout unit is a tenth of a millimeter,
// so nothing is rounded here.
data Row {
  spread: Int,
  picture: Text,
  x_mm: Millimeters,
  y_mm: Millimeters,
  width_mm: Millimeters,
  height_mm: Millimeters,
  spread_width_mm: Millimeters,
  spread_height_mm: Millimeters,
  dpi: Int,
  low_resolution: Bool,
  face_in_fold: Bool,
}

Row is csv.Csv

pub fn frames_csv(album: Album) -> Text {
  // A writer for people would put a quote mark before some names, which have to match the files.
  var writer = csv.Writer.for_programs(',')
  writer.write_header<Row>()
  for row in rows(album) {
    writer.write_record(row) catch _ { panic("every field of a Row fits in a cell") }
  }

  writer.take_text()
}

fn rows(album: Album) -> List<Row> {
  // There's one row for each frame, in order, and no others.
  claim result.size == first_row(album, album.spreads.size)
  claim every index, spread in album.spreads {
    every position, frame in spread.frames {
      describes(result[first_row(album, index) + position], index, frame, album.setup)
    }
  }

  var found = List<Row>()
  for index, spread in album.spreads {
    found.append(spread.frames.map(frame => row_for(index, frame, album.setup)))
  }

  found
}

fn row_for(index: Size, frame: Frame, setup: Setup) -> Row {
  Row {
    spread: index + 1,
    picture: frame.picture.name,
    x_mm: Millimeters.units(frame.rect.x),
    y_mm: Millimeters.units(frame.rect.y),
    width_mm: Millimeters.units(frame.rect.width),
    height_mm: Millimeters.units(frame.rect.height),
    spread_width_mm: Millimeters.units(setup.spread_width()),
    spread_height_mm: Millimeters.units(setup.page_height),
    dpi: print_dpi(frame),
    low_resolution: is_low_resolution(frame, setup),
    face_in_fold: has_face_in_fold(frame, setup),
  }
}

// Where the rows of the spread at this index begin.
spec fn first_row(album: Album, index: Int) -> Int {
  require 0 <= index <= album.spreads.size

  album.spreads[..index].sum(spread => spread.frames.size)
}

spec fn describes(row: Row, index: Int, frame: Frame, setup: Setup) -> Bool {
  row.spread == index + 1
    and row.picture == frame.picture.name
    and row.x_mm.units == frame.rect.x
    and row.y_mm.units == frame.rect.y
    and row.width_mm.units == frame.rect.width
    and row.height_mm.units == frame.rect.height
    and row.spread_width_mm.units == 2 * setup.page_width
    and row.spread_height_mm.units == setup.page_height
    and not lacks_pixels(frame, row.dpi)
    and lacks_pixels(frame, row.dpi + 1)
    and row.low_resolution == lacks_pixels(frame, setup.dpi)
    and row.face_in_fold == loses_a_face(frame, setup)
}

pub fn unused_list(album: Album) -> Text {
  album.unused().map(picture => "{picture.name}\n").join("")
}

// Says what was exported, and what the printer shouldn't be sent without a second look.
pub fn summary(album: Album) -> Text {
  frames = album.spreads.sum(spread => spread.frames.size)
  var parts: List<Text> = [frames.with_noun("frame", "frames")]
  for flaw in Flaw.all {
    count = album.spreads.sum(spread => spread.value.positions_with(flaw).size)
    if count > 0 { parts.push(flaw.tally(count, album.setup)) }
  }

  blank = album.spreads.count(spread => spread.frames.is_empty())
  if blank > 0 { parts.push(blank.with_noun("blank spread", "blank spreads")) }
  "Exported {parts.join(", ")}. {album.unused().size} unused."
}
