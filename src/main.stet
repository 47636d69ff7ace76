// spreads PICTURES FOLDER
//
// Lays out a wedding album on the terminal. The album is saved in FOLDER as it changes, and if one
// is already there, the work carries on from it.
import cli
import io
import ./album_file { AlbumFile }
import ./app { App }
import ./closing
import ./exporting
import ./failure { Failure }
import ./pictures
import ./screen_loop { State }
import ./unsaved

// Lays out the pictures in the CSV file PICTURES on facing pages, and keeps the album in FOLDER.
// The file's columns are name, width, height, time and faces, as in
// vows.jpg,6000,4000,2026-06-20 14:03:22,2100 900 500 600; 3300 950 480 580
// where each face is its x, y, width and height in pixels.
// An export writes frames.csv and unused.txt in FOLDER.
data Options { list: cli.File, folder: cli.File }

Options is cli.Cli { list as "PICTURES", folder as "FOLDER" }

// The folder's name may have passed to another album. So nothing there is replaced or removed
// without a fresh look at whose album.json it has, and there's no other way to change a file.
claim before io.save(_, _) inside AlbumFile.save, exporting.export { AlbumFile.read_own returned _ }
claim before io.remove(_, _) inside exporting.export { AlbumFile.read_own returned _ }

claim never uses files except [
  files.read,
  io.save,
  io.remove,
  io.save_new,
  io.make_folders,
  io.lock,
]

fn main() -> u8 {
  options = cli.read<Options>("spreads") catch e { return cli.report(e) }
  run(options.list.path(), options.folder.path()) catch failure { report(failure) }
}

// Returns the exit code.
fn run(list: Path, folder: Path) -> u8 {
  // However the screen's loop ends, the album is saved or else kept, and its export is checked.
  claim after screen_loop.run(ended, _, _) returned _ { is_closed(ended) }
  claim after screen_loop.run(ended, _, _) failed _ { is_closed(ended) }

  listed = pictures.parse(io.read_text(list)) catch e {
    fail Failure { message: "can't read the list of pictures: {e}" }
  }

  _lock = lock_folder(folder)
  var state = open_folder(folder, listed) catch e {
    fail Failure { message: "can't open the saved album: {e}" }
  }

  var failures = List<Failure>()
  ending = screen_loop.run(edit state, list, folder) catch e {
    failures.push(Failure { message: "can't use the terminal: {e}" })
    :interrupted
  }

  closing.keep_album(state.app, edit state.album_file, folder) catch e { failures.push(e) }
  closing.check_export(state.app.album, state.export_failure, folder) catch e { failures.push(e) }
  for failure in failures { _ = report(failure) }
  if not failures.is_empty() { return 1 }

  match ending {
    :quit => 0
    :interrupted => 130  // as a shell reports Ctrl-C
  }
}

spec fn is_closed(state: State) -> Bool {
  closing.keep_album(state.app, _, _) called
    and closing.check_export(state.app.album, state.export_failure, _) called
}

// Two copies of the program would save over each other's work.
fn lock_folder(folder: Path) -> io.Lock {
  {
    io.make_folders(folder)
    io.lock("{folder}/", 0s)
  } catch e {
    if e.reason is :busy {
      fail Failure { message: "that album is already open somewhere else" }
    }

    fail Failure { message: "can't use the album's folder: {e}" }
  }
}

fn open_folder(folder: Path, listed: [pictures.Shared]) -> State {
  (album, file) = album_file.open(folder, listed)
  var app = App.new(album)
  if unsaved.find_highest(folder) is some(name) { app.tell("Unsaved work was kept in {name}.") }
  State { app, album_file: file, last_export: exporting.read_export(folder, album) }
}

fn report(failure: Failure) -> u8 { io.report(1, "spreads: {failure.message}") }
