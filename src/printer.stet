// What's exported: the frames for the printer, and the list of unused pictures.
import csv
import ./album { Album }
import ./layout { Millimeters }
import ./spread { has_face_in_fold, is_low_resolution, print_dpi }

// Lengths are from the top left corner of the left page. A layout unit is a tenth of a millimeter,
// so nothing is rounded here.
data Row {
  spread: Int,
  picture: Text,
  x_mm: Millimeters,
  y_mm: Millimeters,
  width_mm: Millimeters,
  height_mm: Millimeters,
  spread_width_mm: Millimeters,
  spread_height_mm: Millimeters,
  dpi: Int,
  low_resolution: Bool,
  face_in_fold: Bool,
}

Row is csv.Csv

pub fn frames_csv(album: Album) -> Text {
  // A writer for people would put a quote mark before some names, which have to match the files.
  var writer = csv.Writer.for_programs(',')
  writer.write_header<Row>()
  for index, spread in album.spreads {
    for frame in spread.frames {
      row = Row {
        spread: index + 1,
        picture: frame.picture.name,
        x_mm: Millimeters.units(frame.rect.x),
        y_mm: Millimeters.units(frame.rect.y),
        width_mm: Millimeters.units(frame.rect.width),
        height_mm: Millimeters.units(frame.rect.height),
        spread_width_mm: Millimeters.units(album.setup.spread_width()),
        spread_height_mm: Millimeters.units(album.setup.page_height),
        dpi: print_dpi(frame),
        low_resolution: is_low_resolution(frame, album.setup),
        face_in_fold: has_face_in_fold(frame, album.setup),
      }

      writer.write_record(row) catch _ { panic("every field of a Row fits in a cell") }
    }
  }

  writer.take_text()
}

pub fn unused_list(album: Album) -> Text {
  album.unused().map(picture => "{picture.name}\n").join("")
}

// Says what was exported, and what the printer shouldn't be sent without a second look.
pub fn summary(album: Album) -> Text {
  frames = album.spreads.sum(spread => spread.frames.size)
  folded = album.spreads.sum(spread => spread.value.folded().size)
  coarse = album.spreads.sum(spread => spread.value.low_resolution_count())
  blank = album.spreads.count(spread => spread.frames.is_empty())

  var parts: List<Text> = [frames.with_noun("frame", "frames")]
  if folded > 0 { parts.push("{folded} with a face in the fold") }
  if coarse > 0 { parts.push("{coarse} below {album.setup.dpi} dpi") }
  if blank > 0 { parts.push(blank.with_noun("blank spread", "blank spreads")) }
  "Exported {parts.join(", ")}. {album.unused().size} unused."
}
