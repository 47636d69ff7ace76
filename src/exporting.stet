// Writes frames.csv and unused.txt, and reads them back.
import io
import ./album { Album }
import ./album_file { AlbumFile, FileReplaced }
import ./failure { Failure }
import ./last_export { Files, LastExport }
import ./printer

fn frames_path(folder: Path) -> Path { "{folder}/frames.csv" }
fn unused_path(folder: Path) -> Path { "{folder}/unused.txt" }

// Refuses while album.json isn't this run's own, since the export there may be another album's.
pub fn export(album: Album, edit file: AlbumFile, list: Path, folder: Path) {
  {
    file.forget_all_but(file.read_own(folder))
    write_files(album, list, folder)
  } catch e {
    fail match e {
      Failure(refusal) => refusal
      FileReplaced(reason) => Failure { message: "The export failed: {reason}" }
      io.Error(reason) => Failure { message: "The export failed: {reason}" }
    }
  }
}

fn write_files(album: Album, list: Path, folder: Path) {
  (frames, unused) = (frames_path(folder), unused_path(folder))
  if io.is_same_file(list, frames) or io.is_same_file(list, unused) {
    fail Failure { message: "Not exported: that would overwrite the list of pictures." }
  }

  // If this is cut short, the last export's unused pictures mustn't be left beside the new frames.
  io.remove(unused)
  io.save(frames, printer.frames_csv(album))
  io.save(unused, printer.unused_list(album))
}

// An export that can't be read can't be trusted, but that needn't stop the work.
pub fn read_export(folder: Path, album: Album) -> LastExport {
  (frames, unused) = (frames_path(folder), unused_path(folder))
  is_missing = (io.stat(frames) is none) catch _ { false }
  if is_missing { return LastExport.new(none, album) }

  files = Files { frames: read_if_possible(frames), unused: read_if_possible(unused) }
  LastExport.new(Frozen.of(files), album)
}

// Reading a pipe would wait forever.
fn read_if_possible(path: Path) -> List<u8>? {
  {
    if io.stat(path)?.kind == :file { io.read(path) } else { none }
  } catch _ {
    none
  }
}
