// What's done once the screen has closed, however that came about.
import io
import sockets
import ./album { Album }
import ./album_file { AlbumFile }
import ./app { App }
import ./exporting { read_export }
import ./failure { Failure }
import ./saved
import ./unsaved

// Saves the album. If that fails, it's rescued to another file and printed.
pub fn keep_album(app: App, edit file: AlbumFile, folder: Path) {
  claim succeeds == file.has_saved(app.album)
  claim if succeeds and not (old file).has_saved(app.album) { AlbumFile.save returned _ }
  claim if fails { Console.print called }

  // The terminal may be gone, so an album that isn't saved goes in a new file, unless the disk
  // refuses that too. A name that's taken is no excuse.
  claim if fails {
    io.save_new returned _ or any io.save_new(_, _, _) failed e { e.reason != :exists }
  }

  // An earlier save is never taken on trust: it's found in the file, or there's no work to lose.
  claim if succeeds {
    io.save returned _
      or any album_file.read_contents(_) returned some(found) { file.own_contents == [found] }
      or (file.own_contents.is_empty() and not app.was_edited())
  }

  // The screen no longer catches these, and a second Ctrl-C would cut the save short.
  sockets.ignore_signals([:int, :term, :hup, :quit], () => {
    // The save then replaces a missing file, or says what else is wrong with it.
    file.recheck(app.was_edited(), folder)
    file.save(app.album, folder) catch e { fail rescue(app.album, folder, "{e}") }
  }) catch reported {
    Console.print(saved.encode(app.album))
    fail reported
  }
}

// Tries to write a file of unsaved work, and returns what to report of the failed save.
fn rescue(album: Album, folder: Path, reason: LogLine) -> Failure {
  name = unsaved.write(album, folder) catch _ {
    return Failure { message: "can't save the album, so it's printed above: {reason}" }
  }

  Failure { message: "can't save the album, so it's printed above and kept in {name}: {reason}" }
}

// Fails if the last export did, and otherwise says if it's out of date.
pub fn check_export(album: Album, export_failure: Failure?, folder: Path) {
  claim fails == (export_failure is not none)

  // Something else may have changed the files, so an earlier look at them won't do.
  claim fails
    or Log.line called
    or any read_export(_, _) returned found { found.album == album and not found.is_out_of_date }

  // The screen may have closed before this could be read.
  if export_failure is some(unread) { fail unread }
  if read_export(folder, album).is_out_of_date { Log.line("spreads: the export is out of date") }
}
