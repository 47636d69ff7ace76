// The state of the interface, and what the user can do to it. There are no ports here.
part app_rules

import ./album { Album }
import ./arrangement { Arrangement, Part, Side, have_same_shape, pictures_of }
import ./grouping { Page, pictures_in }
import ./pictures { Shared }
import ./setup_form { Form }
import ./spread { Spread, keeps_other_page }
import ./swaps { Suggestion, follows_from }

const not_split = "This spread is whole. Press t to split it into two pages."
const no_room_without = "The other pictures wouldn't fit without that."
const none_unused = "Every picture is already in the album."
const not_one_picture = "Select one picture to change."

fn no_room_for(picture: Shared) -> Text { "There's no room for #{picture.number} there." }

pub type App {
  pub readonly album: Album,
  // The index of the spread that's being worked on.
  pub readonly current: Size = 0,
  selection: Selection,
  // The row of the unused pictures that will be docked next.
  pub cursor: Size = 0,
  // What became of the last key, if that isn't plain to see.
  pub notice: Text = "",
  pub mode: Mode = :arranging,
  // Whoever has the files exports the album, and clears this.
  pub wants_export: Bool = false,
  past: List<Frozen<Edit>> = [],
  undone: List<Frozen<Edit>> = [],
} where current < album.spreads.size
  claim lead_up_to(@past, @album) and lead_on_from(@undone, @album)

  // Whatever changes the album keeps the one that it replaced, and forgets no earlier one.
  claim every method except [undo, redo] {
    if @album == old @album {
      @past == old @past and @undone == old @undone
    } else {
      earlier_albums(@past) == earlier_albums(old @past) + [old @album] and @undone.is_empty()
    }
  }

pub type Mode = arranging | swapping(Offer) | setting_up(Form)

// The suggestions for the current spread, and the one that's being previewed.
pub data Offer { suggestions: Frozen<List<Suggestion>>, choice: Size = 0 }

pub fn Offer.previewed(self) -> read Spread { @suggestions.value[@choice].spread }

// A page, a picture's position in its group, and how many groups outward from that picture the
// selection reaches. If the page is blank, it's the page itself that's selected.
type Selection { page: Page, position: Size = 0, level: Size = 0 }

// Selects the picture at this position on the spread, or the left page if both are blank.
fn Selection.at(spread: Spread, position: Size) -> Selection {
  page = spread.grouping.page_at(position)
  Selection { page, position: position - spread.grouping.start_of(page) }
}

fn Selection.first(spread: Spread) -> Selection { Selection.at(spread, 0) }

fn Selection.of(spread: Spread, picture: Shared) -> Selection {
  position = spread.frames.find_where(frame => frame.picture == picture)
  Selection.at(spread, position else panic("it's on the spread"))
}

type Edit { before: Version, after: Version }
type Version { album: Album, current: Size }

pub fn App.new(take album: Album) -> App {
  selection = Selection.first(album.spreads[0].value)
  App { album, selection }
}

pub fn App.spread(self) -> read Spread { @album.spreads[@current].value }

// The spread that's drawn: a suggestion while one is previewed, and otherwise the current one.
pub fn App.displayed(self) -> read Spread {
  if @mode is :swapping(offer) { offer.previewed() } else { @spread() }
}

// An edit that has been undone still counts.
pub fn App.was_edited(self) -> Bool { not (@past.is_empty() and @undone.is_empty()) }

// The group that the selection is in, or none on a blank page.
fn App.group(self) -> read Arrangement? { @spread().grouping.group_on(@selection.page) }

// The selected pictures, by their positions in that group, which is how an Arrangement takes them.
fn App.selected_in_group(self) -> Part? {
  docked = try @group()
  docked.parts_around(@selection.position)[@selection.level]
}

// The same pictures, by their positions among the spread's frames, where the left page's come
// first. Both of these are none on a blank page.
pub fn App.selected_on_spread(self) -> Part? {
  (try @selected_in_group()).shifted(@spread().grouping.start_of(@selection.page))
}

// The page that's selected in place of a picture, if it's a blank one of a split spread.
pub fn App.selected_page(self) -> Page? {
  if @spread().grouping.is_split() and @group() is none { @selection.page } else { none }
}

pub fn App.select_other_page(edit self) {
  if not @spread().grouping.is_split() { return @tell(not_split) }
  @selection = Selection { page: @selection.page.other() }
}

// Goes round to the other end of the spread after the last picture.
pub fn App.move_selection(edit self, step: Int) {
  count = @spread().frames.size
  if count == 0 { return }

  // From a blank page, this steps off an end of the other page's group, and so comes round to it.
  part = @selected_on_spread() else Part { start: 0, end: count }
  from = if step > 0 { part.end - 1 } else { part.start }
  @selection = Selection.at(@spread(), (from + step).floor_mod(count))
}

// Selects the next group outward, or after the outermost, the picture again.
pub fn App.widen_selection(edit self) {
  docked = @group() else return
  @selection.level = (@selection.level + 1) % docked.parts_around(@selection.position).size
}

// Moves the picture under the cursor onto the spread.
pub fn App.dock(edit self, side: Side) {
  claim @album == old @album or has_put(old self, @spread(), self)
  claim @album == old @album
    or any position in 0..@shown().size { @shown().without(position) == (old self).shown() }
  claim keeps_other_page((old self).spread(), old @selection.page, @spread())

  unused = @album.unused()
  picture = unused.get(@cursor) else return @tell(none_unused)
  docked = if (@group(), @selected_in_group()) is (some(before), some(part)) {
    before.docked(part, side, picture)
  } else {
    Arrangement.single(picture)
  }

  spread = @spread().with_group(@selection.page, docked) else return @tell(no_room_for(picture))
  spec at = @spread().grouping.start_of(@selection.page)
    + if @selected_in_group() is some(part) {
      if side.comes_first { part.start } else { part.end }
    } else {
      0
    }

  prove pictures_in(spread.grouping).without(at) == @shown()
  @put_spread(spread, Selection.of(spread, picture))
}

// Returns the selected pictures to the unused ones, with the cursor on the first, so that docking
// it again moves it.
pub fn App.remove(edit self) {
  claim @album == old @album or has_put(old self, @spread(), self)
  spec shown = (old @shown())
  claim @album == old @album
    or ((old self).selected_on_spread() is some(taken)
      and @shown() == shown[..taken.start] + shown[taken.end..])
  claim keeps_other_page((old self).spread(), old @selection.page, @spread())

  (some(docked), some(in_group), some(on_spread)) =
    (@group(), @selected_in_group(), @selected_on_spread()) else return
  page = @selection.page
  removed = @spread().frames[on_spread.start].picture
  spread = @spread().with_group(page, docked.without(in_group)) else return @tell(no_room_without)
  @put_spread(spread, Selection { page, position: max(in_group.start - 1, 0) })
  @cursor = @album.unused().find(removed) else panic("it's no longer on a spread")
}

// Puts the picture under the cursor in the selected one's place, and the cursor on the one that it
// replaced, so that doing it again changes them back.
pub fn App.change_picture(edit self) {
  claim if (old self).with_chosen() is some(spread) {
    has_put(old self, spread, self)
  } else {
    @album == old @album
  }

  claim @album == old @album or has_traded(old self, self)
  claim @selection == old @selection
  claim keeps_other_page((old self).spread(), old @selection.page, @spread())

  (some(docked), some(part)) = (@group(), @selected_in_group()) else return @tell(not_one_picture)
  if part.size() > 1 { return @tell(not_one_picture) }

  unused = @album.unused()
  incoming = unused.get(@cursor) else return @tell(none_unused)
  outgoing = docked.pictures()[part.start]

  // A picture of another shape can't have the same frame without being cropped or stretched.
  spread = @spread().with_group(@selection.page, docked.with_picture(part.start, incoming))
    else return @tell(no_room_for(incoming))
  if spread.frames.map(frame => frame.rect) != @spread().frames.map(frame => frame.rect) {
    @tell("#{incoming.number} has a different shape, so the layout was resized to fit.")
  }

  @put_spread(spread, @selection)
  @cursor = @album.unused().find(outgoing) else panic("it's no longer on a spread")
}

pub fn App.split_or_join(edit self) {
  claim @album == old @album or has_put(old self, @spread(), self)
  claim @shown() == (old self).shown()

  grouping = @spread().grouping
  spread = Spread.solve(@album.setup, grouping.toggled()) else return @tell(
    if grouping.is_split() {
      "There's no room for the two pages' pictures as one group."
    } else {
      "There's no room for these pictures on separate pages."
    }
  )

  @put_regrouped(spread)
}

pub fn App.move_to_other_page(edit self) {
  claim @album == old @album or has_put(old self, @spread(), self)
  claim is_permutation(@shown(), (old self).shown())

  grouping = @spread().grouping
  if not grouping.is_split() { return @tell(not_split) }

  (some(docked), some(part)) = (@group(), @selected_in_group()) else return
  (from, to) = (@selection.page, @selection.page.other())
  if @spread().with_group(from, docked.without(part)) is none { return @tell(no_room_without) }

  spread = Spread.solve(@album.setup, grouping.moved(from, part))
    else return @tell("There's no room for that on the {to.name} page.")

  // The part keeps its shape, so it's as many groups outward from the same picture as it was.
  (picture, level) = (docked.pictures()[@selection.position], @selection.level)
  @put_spread(spread, Selection { ..Selection.of(spread, picture), level })
}

pub fn App.offer_swaps(edit self) {
  claim @album == old @album and @current == old @current
  claim if old @mode is :arranging and @mode is :swapping(offer) {
    every offered in offer.suggestions.value {
      follows_from(@spread(), @album.unused(), offered.swaps, offered.spread)
    }
  }

  if not @spread().has(:face_in_fold) { return @tell("No face is in the fold.") }

  suggestions = swaps.suggest(@spread(), @album.unused())
  if suggestions.is_empty() {
    return @tell("No swap was found that clears the fold. Try docking or removing a picture.")
  }

  @mode = :swapping(Offer { suggestions: Frozen.of(suggestions) })
}

pub fn App.accept_swap(edit self) {
  claim if old @mode is :swapping(offer) { has_put(old self, offer.previewed(), self) }

  :swapping(offer) = replace(edit @mode, :arranging) else return
  spread = offer.previewed()
  if spread.grouping.is_split() { @put_regrouped(spread) } else { @put_spread(spread) }
}

pub fn App.open_setup(edit self) { @mode = :setting_up(Form.new(@album.setup)) }

// The form stays open if it's refused.
pub fn App.accept_setup(edit self) {
  claim @album.spreads.map(spread => spread.grouping)
    == (old @album.spreads).map(spread => spread.grouping)

  :setting_up(form) = @mode else return
  setup = form.parse() catch invalid { return @tell(invalid.message) }
  album = @album.with_setup(setup) catch refusal {
    return @tell("The pictures on spread {refusal.index + 1} wouldn't fit.")
  }

  @mode = :arranging
  @apply(album, @current)
}

// Stops at the first spread and the last.
pub fn App.turn_page(edit self, step: Int) {
  if not (0 <= @current + step < @album.spreads.size) { return }
  @current += step
  @selection = Selection.first(@spread())
}

pub fn App.add_spread(edit self) {
  claim @current == old @current + 1 and @spread().frames.is_empty()
  claim @spread().grouping.is_split() == (old self).spread().grouping.is_split()
  claim @album.spreads.without(@current) == old @album.spreads

  next = @current + 1
  blank = Spread.blank(@album.setup, @spread().grouping.is_split())
  @apply(@album.spliced(next, next, [blank]), next)
}

pub fn App.delete_spread(edit self) {
  claim if old @album.spreads.size > 1 {
    @album.spreads == (old @album.spreads).without(old @current)
  }

  album = @album.spliced(@current, @current + 1, [])
  @apply(album, min(@current, album.spreads.size - 1))
}

fn App.put_spread(edit self, spread: Spread, selection: Selection? = none) {
  claim has_put(old self, spread, self) and @album.pictures == old @album.pictures
  claim if selection is some(given) { @selection == given or self == old self }

  @apply(@album.spliced(@current, @current + 1, [spread]), @current, selection)
}

// Splitting and joining keep the pictures' order, so the first selected one keeps its position.
fn App.put_regrouped(edit self, spread: Spread) {
  claim has_put(old self, spread, self)

  position = @selected_on_spread()?.start else 0
  @put_spread(spread, Selection.at(spread, position))
}

// Every edit comes through here, so that it can be undone. If it gives no selection, the spread's
// first picture is selected.
fn App.apply(edit self, take album: Album, current: Size, selection: Selection? = none) {
  claim @album.spreads == old album.spreads and @album.setup == old album.setup

  if album.spreads == @album.spreads { return }

  after = Version { album, current }
  @past.push(Frozen.of(Edit { before: Version { album: @album, current: @current }, after }))
  @undone.clear()
  (@album, @current) = (after.album, after.current)
  @selection = selection else Selection.first(@spread())
}

pub fn App.undo(edit self) {
  claim @versions() == (old self).versions()
  claim @past.size == max(old @past.size - 1, 0)

  last = @past.pop() else return @tell("There's nothing to undo.")
  (@album, @current) = (last.before.album, last.before.current)
  @undone.push(last)
  @selection = Selection.first(@spread())
}

pub fn App.redo(edit self) {
  claim @versions() == (old self).versions()
  claim @undone.size == max(old @undone.size - 1, 0)

  next = @undone.pop() else return @tell("There's nothing to redo.")
  (@album, @current) = (next.after.album, next.after.current)
  @past.push(next)
  @selection = Selection.first(@spread())
}

pub fn App.tell(edit self, message: Str) { @notice = message }
