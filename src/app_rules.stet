// What keeps every edit undoable, for claims. None of this runs.
part of app

// Each edit began with the album that the one before it left, and the last one left this album.
spec fn lead_up_to(past: [Frozen<Edit>], album: Album) -> Bool {
  every at, step in past {
    step.after.album == if at + 1 < past.size { past[at + 1].before.album } else { album }
  }
}

// The same for the edits that were undone, the last of which is the next to be redone.
spec fn lead_on_from(undone: [Frozen<Edit>], album: Album) -> Bool {
  every at, step in undone {
    step.before.album == if at + 1 < undone.size { undone[at + 1].after.album } else { album }
  }
}

// The albums that undo goes back through, the oldest first.
spec fn earlier_albums(past: [Frozen<Edit>]) -> [Album] { past.map(step => step.before.album) }

// Every album that undo and redo can reach, in the order they were made.
spec fn App.versions(self) -> [Album] {
  earlier_albums(@past) + [@album] + @undone.reversed().map(step => step.after.album)
}

// The current spread is now this one, and the others are as they were.
spec fn has_put(before: App, spread: Spread, after: App) -> Bool {
  after.current == before.current
    and after.album.spreads == before.album.spreads.with_item_at(before.current, Frozen.of(spread))
}

// The pictures on the current spread.
spec fn App.shown(self) -> [Shared] { pictures_in(@album.spreads[@current].grouping) }

// One picture was selected, and the chosen one has taken its place. The old one is now chosen.
spec fn has_traded(before: App, after: App) -> Bool {
  taken = before.selected_on_spread() else return false
  chosen = before.album.unused().get(before.cursor) else return false
  taken.size() == 1
    and after.shown() == before.shown().with_item_at(taken.start, chosen)
    and after.album.unused().get(after.cursor) == before.shown()[taken.start]
}

// The spread with the chosen picture docked as the selected one is, if there are both and it fits.
spec fn App.with_chosen(self) -> Spread? {
  docked = try @group()
  chosen = try @album.unused().get(@cursor)
  if @selection.level > 0 { return none }
  @spread().with_group(@selection.page, docked.with_picture(@selection.position, chosen))
}

// After a change, another gives back exactly the same album. Nothing calls this.
pub fn changes_back(take app: App) -> Bool {
  claim result

  spec start = app
  before = app.album
  app.change_picture()
  if app.album == before { return true }

  // The second change puts the old picture in a group of the same shape. These steps save a search.
  spec (page, position) = (start.selection.page, start.selection.position)
  prove start.with_chosen() == app.spread()
  prove start.selection.level == 0
  prove start.group() is some(docked)
    and app.group() is some(changed)
    and have_same_shape(docked, changed)
  prove start.group() is some(docked)
    and app.album.unused().get(app.cursor) == pictures_of(docked)[position]
  prove start.group() is some(docked)
    and app.group() is some(changed)
    and pictures_of(changed).with_item_at(position, pictures_of(docked)[position])
      == pictures_of(docked)
  prove app.spread().grouping.with_group(page, start.group()) == start.spread().grouping
  app.change_picture()
  app.album == before
}
