// Whether the export in the album's folder is still what exporting would write.
import ./album { Album }
import ./printer

// What frames.csv and unused.txt hold, or none for one that's missing or can't be read.
pub data Files { frames: List<u8>?, unused: List<u8>? }

// The screen asks several times for each key, so the answer is kept until the album changes.
pub type LastExport {
  // This is none if there's no frames.csv.
  pub readonly files: Frozen<Files>?,
  pub readonly album: Album,
  pub readonly is_out_of_date: Bool,
}
  claim @is_out_of_date == (@files is some(found) and not found.value.are_for(@album))

fn Files.are_for(self, album: Album) -> Bool {
  @frames == printer.frames_csv(album).into_bytes()
    and @unused == printer.unused_list(album).into_bytes()
}

pub fn LastExport.new(files: Frozen<Files>?, album: Album) -> LastExport {
  claim result.files == files and result.album == album

  is_out_of_date = files is some(found) and not found.value.are_for(album)
  LastExport { files, album, is_out_of_date }
}

pub fn LastExport.compare_with(edit self, album: Album) {
  claim @files == old @files and @album == album

  if album != @album { self = LastExport.new(@files, album) }
}
