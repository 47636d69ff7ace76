import ./arrangement { Arrangement }
import ./pictures { Picture }
import ./samples {
  Docking, album_of, dock_if_room, face_at, landscape, over, picture, solved, solved_pages,
}
import ./spread { Spread }

fn sample() -> Album {
  small = Frozen.of(Picture { ..picture(1, 1200, 1200).value, name: "-Ann, \"Bo\".jpg" })
  centered = picture(3, 6000, 4000, [face_at(2800)])
  album = Album.new([small, landscape(2), centered, landscape(4)])
  album.spliced(0, 1, [
    solved(:single(small)),
    Spread.blank(album.setup),
    solved(:single(centered)),
  ])
}

test "each frame is a row, with its warnings" {
  expect frames_csv(sample()).lines() == [
    "spread,picture,x_mm,y_mm,width_mm,height_mm,spread_width_mm,spread_height_mm,dpi,"
      + "low_resolution,face_in_fold",
    `1,"-Ann, ""Bo"".jpg",165.0,15.0,270.0,270.0,600.0,300.0,112,true,false`,
    "3,p3,97.5,15.0,405.0,270.0,600.0,300.0,376,false,true",
  ]
}

// Each picture's flags here are the opposite of what the starting setup would give that frame.
test "the export follows the album's own setup" {
  setup = Setup { page_width: 2500, page_height: 2000, margin: 100, gap: 50, fold: 300, dpi: 500 }
  near_crease = picture(1, 4500, 3000, [face_at(2450)])
  far_out = picture(2, 9000, 3000, [face_at(5300)])
  album = Album.new([near_crease, far_out])
    .spliced(0, 1, [solved(:single(near_crease)), solved(:single(far_out))])
    .with_setup(setup)
  expect frames_csv(album).lines()[1..] == [
    "1,p1,115.0,10.0,270.0,180.0,500.0,200.0,423,true,true",
    "2,p2,10.0,20.0,480.0,160.0,500.0,200.0,476,true,false",
  ]
  expect summary(album)
    == "Exported 2 frames, 1 with a face in the fold, 2 below 500 dpi. 0 unused."
}

test "a split spread has its left page's rows first, and is blank only if both pages are" {
  listed = [picture(1, 1500, 1000), landscape(2), picture(3, 26_000, 1000)]
  album = Album.new(listed).spliced(0, 1, [
    solved_pages(:single(listed[1]), :single(listed[0])),
    solved_pages(none, none),
    solved_pages(none, :single(listed[2])),
  ])
  expect frames_csv(album).lines()[1..] == [
    "1,p2,15.0,63.3,260.0,173.4,600.0,300.0,585,false,false",
    "1,p1,325.0,63.3,260.0,173.4,600.0,300.0,146,true,false",
    "3,p3,325.0,145.0,260.0,10.0,600.0,300.0,2540,false,false",
  ]
  expect summary(album)
    == "Exported 3 frames, 1 below 300 dpi, 1 under 20 mm, 1 blank spread. 0 unused."
}

test "the unused pictures are listed in the order of the day" {
  expect unused_list(sample()) == "p2\np4\n"
  expect unused_list(album_of(1, [:single(landscape(1))])) == ""
}

test "the summary counts what needs a second look" {
  expect summary(sample())
    == "Exported 2 frames, 1 with a face in the fold, 1 below 300 dpi, 1 blank spread. 2 unused."
  expect summary(album_of(1, [:single(landscape(1))])) == "Exported 1 frame. 0 unused."
}

test "the summary counts pictures, and not the spreads that they're on" {
  flawed = List.filled_by(3, index => picture(index + 1, 1500, 1500, [face_at(550)]))
  spreads = [solved(over(:single(flawed[0]), :single(flawed[1]))), solved(:single(flawed[2]))]
  expect summary(Album.new(flawed).spliced(0, 1, spreads))
    == "Exported 3 frames, 3 with a face in the fold, 3 below 300 dpi. 0 unused."
}

test "frames under 20 mm are counted on every spread, after those below the resolution" {
  strips = [picture(1, 3000, 100), picture(2, 30_000, 1000), picture(3, 30_000, 1000)]
  album = Album.new(strips).spliced(0, 0, [
    solved(:single(strips[0])),
    solved(over(:single(strips[1]), :single(strips[2]))),
  ])
  expect summary(album)
    == "Exported 3 frames, 1 below 300 dpi, 3 under 20 mm, 1 blank spread. 0 unused."
}

test "the exported numbers are exactly the frames" (dockings: List<Docking>) {
  var docked = Arrangement.single(landscape(1))
  for index, docking in dockings.first_items(8) {
    docked = dock_if_room(docked, docking, landscape(index + 2))
  }

  album = album_of(9, [docked])
  exported = csv.rows(frames_csv(album), ',')[1..]
    .map(cells => (cells[1], cells[2..6].map(cell => cell.replace(".", "").to_int() else -1)))
  expect exported == album.spreads[0].frames.map(frame => {
    sides: List<Int> = [frame.rect.x, frame.rect.y, frame.rect.width, frame.rect.height]
    (frame.picture.name, sides)
  })
}
