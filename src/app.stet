// The state of the interface, and what the user can do to it. There are no ports here.
import ./album { Album }
import ./arrangement { Arrangement, Part, Side }
import ./setup_form { Form }
import ./spread { Spread }
import ./swaps { Suggestion }

pub type App {
  pub readonly album: Album,
  // The index of the spread that's on the screen.
  pub readonly current: Size = 0,
  selection: Selection = Selection {},
  // The row of the unused pictures that will be docked next.
  pub cursor: Size = 0,
  // What became of the last key, if that isn't plain to see.
  pub notice: Text = "",
  pub mode: Mode = :arranging,
  // Whoever has the files exports the album, and clears this.
  pub wants_export: Bool = false,
  past: List<Frozen<Edit>> = [],
  undone: List<Frozen<Edit>> = [],
} where current < album.spreads.size

pub type Mode = arranging | swapping(Offer) | setting_up(Form)

// The suggestions for the current spread, and the one that's being previewed.
pub data Offer { suggestions: Frozen<List<Suggestion>>, choice: Size = 0 }

pub fn Offer.previewed(self) -> read Spread { @suggestions.value[@choice].spread }

// A picture's position on the spread, and how many groups outward from it the selection reaches.
type Selection { position: Size = 0, level: Size = 0 }

type Edit { before: Version, after: Version }
type Version { album: Album, current: Size }

pub fn App.new(take album: Album) -> App { App { album } }

pub fn App.spread(self) -> read Spread { @album.spreads[@current].value }

// This is none on a blank spread.
pub fn App.selected(self) -> Part? {
  docked = try @spread().arrangement
  docked.parts_around(@selection.position)[@selection.level]
}

// Goes round to the other end of the spread after the last picture.
pub fn App.move_selection(edit self, step: Int) {
  part = @selected() else return
  from = if step > 0 { part.end - 1 } else { part.start }
  @selection = Selection { position: (from + step).floor_mod(@spread().frames.size) }
}

// Selects the next group outward, or after the whole spread, the picture again.
pub fn App.widen_selection(edit self) {
  docked = @spread().arrangement else return
  @selection.level = (@selection.level + 1) % docked.parts_around(@selection.position).size
}

// Moves the picture under the cursor onto the spread.
pub fn App.dock(edit self, side: Side) {
  unused = @album.unused()
  picture = unused.get(@cursor) else return @tell("Every picture is already in the album.")
  docked = if (@spread().arrangement, @selected()) is (some(before), some(part)) {
    before.docked(part, side, picture)
  } else {
    Arrangement.single(picture)
  }

  spread = Spread.solve(@album.setup, docked)
    else return @tell("There's no room for #{picture.number} there.")
  @put_spread(spread)
  position = spread.frames.find_where(frame => frame.picture == picture) else panic("it was docked")
  @selection = Selection { position }
}

// Returns the selected pictures to the unused ones, with the cursor on the first, so that docking
// it again moves it.
pub fn App.remove(edit self) {
  (some(docked), some(part)) = (@spread().arrangement, @selected()) else return
  removed = @spread().frames[part.start].picture
  spread = Spread.solve(@album.setup, docked.without(part))
    else return @tell("The other pictures wouldn't fit without that.")
  @put_spread(spread)
  @selection = Selection { position: max(part.start - 1, 0) }
  @cursor = @album.unused().find(removed) else panic("it's no longer on a spread")
}

pub fn App.offer_swaps(edit self) {
  if @spread().folded().is_empty() { return @tell("No face is in the fold.") }

  suggestions = swaps.suggest(@spread(), @album.unused())
  if suggestions.is_empty() {
    return @tell("No swap was found that clears the fold. Try docking or removing a picture.")
  }

  @mode = :swapping(Offer { suggestions: Frozen.of(suggestions) })
}

pub fn App.accept_swap(edit self) {
  :swapping(offer) = replace(edit @mode, :arranging) else return
  @put_spread(offer.previewed())
}

pub fn App.open_setup(edit self) { @mode = :setting_up(Form.new(@album.setup)) }

// The form stays open if it's refused.
pub fn App.accept_setup(edit self) {
  :setting_up(form) = @mode else return
  setup = form.parse() catch invalid { return @tell(invalid.message) }
  album = @album.with_setup(setup) catch refusal {
    return @tell("The pictures on spread {refusal.index + 1} wouldn't fit.")
  }

  @mode = :arranging
  @apply(album, @current)
}

// Stops at the first spread and the last.
pub fn App.turn_page(edit self, step: Int) {
  if not (0 <= @current + step < @album.spreads.size) { return }
  @current += step
  @selection = Selection {}
}

pub fn App.add_spread(edit self) {
  next = @current + 1
  @apply(@album.spliced(next, next, [Spread.blank(@album.setup)]), next)
}

pub fn App.delete_spread(edit self) {
  album = @album.spliced(@current, @current + 1, [])
  @apply(album, min(@current, album.spreads.size - 1))
}

fn App.put_spread(edit self, spread: Spread) {
  @apply(@album.spliced(@current, @current + 1, [spread]), @current)
}

// Every edit comes through here, so that it can be undone.
fn App.apply(edit self, take album: Album, current: Size) {
  if album.spreads == @album.spreads { return }

  after = Version { album, current }
  @past.push(Frozen.of(Edit { before: Version { album: @album, current: @current }, after }))
  @undone.clear()
  @restore(after)
}

pub fn App.undo(edit self) {
  last = @past.pop() else return @tell("There's nothing to undo.")
  @restore(last.before)
  @undone.push(last)
}

pub fn App.redo(edit self) {
  next = @undone.pop() else return @tell("There's nothing to redo.")
  @restore(next.after)
  @past.push(next)
}

fn App.restore(edit self, version: Version) {
  (@album, @current) = (version.album, version.current)
  @selection = Selection {}
}

pub fn App.tell(edit self, message: Str) { @notice = message }
