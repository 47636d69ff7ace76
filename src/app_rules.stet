// What keeps every edit undoable, for claims. None of this runs.
part of app

// Each edit began with the album that the one before it left, and the last one left this album.
spec fn lead_up_to(past: [Frozen<Edit>], album: Album) -> Bool {
  every at, step in past {
    step.after.album == if at + 1 < past.size { past[at + 1].before.album } else { album }
  }
}

// The same for the edits that were undone, the last of which is the next to be redone.
spec fn lead_on_from(undone: [Frozen<Edit>], album: Album) -> Bool {
  every at, step in undone {
    step.before.album == if at + 1 < undone.size { undone[at + 1].after.album } else { album }
  }
}

// The albums that undo goes back through, the oldest first.
spec fn earlier_albums(past: [Frozen<Edit>]) -> [Album] { past.map(step => step.before.album) }

// Every album that undo and redo can reach, in the order they were made.
spec fn App.versions(self) -> [Album] {
  earlier_albums(@past) + [@album] + @undone.reversed().map(step => step.after.album)
}

// The current spread is now this one, and the others are as they were.
spec fn has_put(before: App, spread: Spread, after: App) -> Bool {
  after.current == before.current
    and after.album.spreads == before.album.spreads.with_item_at(before.current, Frozen.of(spread))
}

// The pictures on the current spread.
spec fn App.shown(self) -> [Shared] { pictures_in(@album.spreads[@current].grouping) }

// One picture was selected, and the chosen one has taken its place. The old one is now chosen.
spec fn has_traded(before: App, after: App) -> Bool {
  taken = before.selected() else return false
  chosen = before.album.unused().get(before.cursor) else return false
  taken.size() == 1
    and after.shown() == before.shown().with_item_at(taken.start, chosen)
    and after.album.unused().get(after.cursor) == before.shown()[taken.start]
}
