// What can be wrong with a picture where it's printed, and the words for that.
import ./layout { Frame, Units, millimeters, units_per_inch }
import ./pictures { Face }
import ./setup { Setup }

// A frame with a shorter side than this is too small to be worth printing.
const least_side: Units = 200

// The screen and the export's notice give them in this order.
pub type Flaw = face_in_fold | low_resolution | too_small

pub fn has_flaw(frame: Frame, setup: Setup, flaw: Flaw) -> Bool {
  claim result == is_flawed_by(frame, setup, flaw)

  match flaw {
    :face_in_fold => has_face_in_fold(frame, setup)
    :low_resolution => is_low_resolution(frame, setup)
    :too_small => is_too_small(frame)
  }
}

pub spec fn is_flawed_by(frame: Frame, setup: Setup, flaw: Flaw) -> Bool {
  match flaw {
    :face_in_fold => loses_a_face(frame, setup)
    :low_resolution => lacks_pixels(frame, setup.dpi)
    :too_small => not covers_20_mm(frame)
  }
}

// The warning under the drawing, for the pictures that `labels` names.
pub fn Flaw.warning(self, labels: Str, setup: Setup) -> Text {
  match self {
    :face_in_fold => "Face in the fold: {labels}. Press s for swaps."
    :low_resolution => "Below {setup.dpi} dpi: {labels}"
    :too_small => "Under {millimeters(least_side)} mm: {labels}"
  }
}

// What the export's notice says if this many pictures have it.
pub fn Flaw.tally(self, count: Int, setup: Setup) -> Text {
  match self {
    :face_in_fold => "{count} with a face in the fold"
    :low_resolution => "{count} below {setup.dpi} dpi"
    :too_small => "{count} under {millimeters(least_side)} mm"
  }
}

pub fn has_face_in_fold(frame: Frame, setup: Setup) -> Bool {
  claim result == loses_a_face(frame, setup)

  frame.picture.faces.any(face => is_in_fold(face, frame, setup))
}

// Any overlap counts. The test is made in the picture's pixels, times the frame's width so that
// nothing is rounded.
pub fn is_in_fold(face: Face, frame: Frame, setup: Setup) -> Bool {
  claim result == not is_clear(face, frame, setup)

  fold_start = (setup.page_width - setup.fold - frame.rect.x) * frame.picture.width
  fold_end = (setup.page_width + setup.fold - frame.rect.x) * frame.picture.width
  face.x * frame.rect.width < fold_end and (face.x + face.width) * frame.rect.width > fold_start
}

// The whole face is printed on the visible part of one page.
pub spec fn is_clear(face: Face, frame: Frame, setup: Setup) -> Bool {
  scale = frame.picture.width
  left = frame.rect.x * scale + face.x * frame.rect.width
  right = left + face.width * frame.rect.width
  right <= (setup.page_width - setup.fold) * scale
    or left >= (setup.page_width + setup.fold) * scale
}

pub spec fn loses_a_face(frame: Frame, setup: Setup) -> Bool {
  any face in frame.picture.faces { not is_clear(face, frame, setup) }
}

// The pixels per inch at which a frame prints, in the direction that has fewer, and rounded down.
pub fn print_dpi(frame: Frame) -> Int {
  require frame.rect.width > 0 and frame.rect.height > 0
  claim not lacks_pixels(frame, result) and lacks_pixels(frame, result + 1)

  min(
    frame.picture.width * units_per_inch / frame.rect.width,
    frame.picture.height * units_per_inch / frame.rect.height,
  )
}

pub fn is_low_resolution(frame: Frame, setup: Setup) -> Bool {
  claim result == lacks_pixels(frame, setup.dpi)

  print_dpi(frame) < setup.dpi
}

// At this resolution, a side needs more pixels than it has. An inch is 25.4 mm.
pub spec fn lacks_pixels(frame: Frame, dpi: Int) -> Bool {
  frame.rect.width * dpi > frame.picture.width * 254
    or frame.rect.height * dpi > frame.picture.height * 254
}

fn is_too_small(frame: Frame) -> Bool {
  claim result == not covers_20_mm(frame)

  min(frame.rect.width, frame.rect.height) < least_side
}

// A square of 20 mm, at ten units to a millimeter, would fit inside it.
spec fn covers_20_mm(frame: Frame) -> Bool {
  frame.rect.width >= 20 * 10 and frame.rect.height >= 20 * 10
}
