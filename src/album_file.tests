// A file that has this album saved in it, or else one whose last save failed.
pub fn with_saved(album: Album?) -> AlbumFile { AlbumFile { saved: album, own_contents: [] } }
