// Writes the export's two files, with no look at album.json.
pub fn export_unchecked(album: Album) { write_files(album, "pictures.csv", "album") }
