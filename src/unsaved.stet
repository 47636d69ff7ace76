// The files that keep an album if it can't be saved at closing.
import io
import ./album { Album }
import ./saved

const prefix = "album-unsaved-"
const suffix = ".json"

type FileNumber = Int where it >= 1

fn name(number: FileNumber) -> Text { "{prefix}{number}{suffix}" }

// Writes the album under the first name that's free, and returns that name.
pub fn write(album: Album, folder: Path) -> Text {
  claim before io.save_new(_, written, _) { written == saved.encode(album).bytes }

  contents = saved.encode(album)
  var number = 1
  loop {
    tried = name(number)
    io.save_new("{folder}/{tried}", contents) catch io.Error { reason: :exists, .. } {
      number += 1
      continue
    }

    return tried
  }
}

// A folder that can't be listed needn't stop the work.
pub fn find_highest(folder: Path) -> Text? {
  highest(io.list_names(folder) catch _ { return none })
}

// Of the names that are of this kind, returns the one with the highest number.
fn highest(names: [Text]) -> Text? {
  // The number may be too large for an Int, but a longer one is always higher.
  names.filter(each => is_name(each)).max_by(each => (each.size, each[..]))
}

fn is_name(text: Str) -> Bool {
  digits = text.strip_prefix(prefix)?.strip_suffix(suffix) else return false
  digits.get(0) is some('1'..='9') and digits.bytes.all(byte => byte.is_digit())
}
