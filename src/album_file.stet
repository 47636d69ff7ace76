// Keeps the album in album.json, and never saves over a file that something else has put there.
import io
import ./album { Album }
import ./pictures { Shared }
import ./saved

// What this run knows of the file.
pub type AlbumFile {
  // The album that reopening the folder would give, or none if that isn't known.
  saved: Album?,
  // What the file may hold, unless something else has written to it. A save that fails may or may
  // not have replaced it, so there can be several.
  pub readonly own_contents: List<List<u8>>,
}
  // Once a save has succeeded, a copy of an earlier one is no longer this run's own file.
  claim @saved is none or @own_contents.size <= 1

pub type FileReplaced {}

pub FileReplaced is Shown {
  fn text(self) -> LogLine { "something else changed album.json, so move that file away" }
}

fn album_path(folder: Path) -> Path { "{folder}/album.json" }

fn read_contents(folder: Path) -> List<u8>? {
  path = album_path(folder)
  if io.stat(path)?.kind == :pipe { fail io.error(path, :not_file) }  // It would wait forever.
  io.read(path) catch io.Error { reason: :missing, .. } { return none }
}

// Returns the folder's album, or a new one if it has none.
pub fn open(folder: Path, listed: [Shared]) -> (Album, AlbumFile) {
  found = read_contents(folder)
  album = if found is some(contents) { saved.decode(contents, listed) } else { Album.new(listed) }
  (album, AlbumFile { saved: album, own_contents: found.map(contents => [contents]) else [] })
}

pub fn AlbumFile.has_saved(self, album: Album) -> Bool {
  claim result
    == (@saved is some(last) and last.setup == album.setup and last.spreads == album.spreads)

  // Each spread has the setup in it.
  @saved is some(last) and last.spreads == album.spreads
}

// Returns what the file holds now, or none if it's missing, and fails if that isn't this run's own.
// The lock doesn't stop someone from restoring a backup, or putting another folder at this path.
pub fn AlbumFile.read_own(self, folder: Path) -> List<u8>? {
  claim succeeds == any read_contents(_) returned found {
    if found is some(contents) { @own_contents.has(contents) }
  }

  found = try read_contents(folder)
  if not @own_contents.has(found) { fail FileReplaced {} }
  found
}

// Finding the file settles which of this run's saves it holds, so the others no longer count as its
// own. A missing file settles nothing, since it may come back, as when a drive is plugged in.
pub fn AlbumFile.forget_all_but(edit self, found: List<u8>?) {
  if found is some(contents) { @own_contents = [contents] }
}

pub fn AlbumFile.save(edit self, album: Album, folder: Path) {
  claim succeeds == @has_saved(album)
  claim if succeeds and not (old self).has_saved(album) { io.save returned _ }
  claim every io.save(_, written) returned _ { @own_contents == [written] }
  claim before io.save(_, written) { written == saved.encode(album).bytes }
  claim before io.save(_, _) { AlbumFile.read_own returned _ }

  if @has_saved(album) { return }

  // A save that fails may still have replaced the file, so even an undo has to be saved after it.
  @saved = none
  @forget_all_but(@read_own(folder))
  contents = saved.encode(album).into_bytes()
  @own_contents.push_unique(contents)
  io.save(album_path(folder), contents)
  (@saved, @own_contents) = (album, [contents])
}

// Stops counting the album as saved, unless the file is still as this run last read or wrote it.
// Only a new album that was never edited can do without one.
pub fn AlbumFile.recheck(edit self, was_edited: Bool, folder: Path) {
  can_be_missing = @own_contents.is_empty() and not was_edited
  is_intact = (@read_own(folder) is not none or can_be_missing) catch _ { false }
  if not is_intact { @saved = none }
}
