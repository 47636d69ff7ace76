// The names of the files that keep an album if it can't be saved at closing.
const prefix = "album-unsaved-"
const suffix = ".json"

pub type FileNumber = Int where it >= 1

pub fn name(number: FileNumber) -> Text { "{prefix}{number}{suffix}" }

// Of the names that are of this kind, returns the one with the highest number.
pub fn highest(names: [Text]) -> Text? {
  // The number may be too large for an Int, but a longer one is always higher.
  names.filter(each => is_name(each)).max_by(each => (each.size, each[..]))
}

fn is_name(text: Str) -> Bool {
  digits = text.strip_prefix(prefix)?.strip_suffix(suffix) else return false
  digits.get(0) is some('1'..='9') and digits.bytes.all(byte => byte.is_digit())
}
