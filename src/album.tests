import ./samples { album_of, beside, landscape, over, solved }

fn unused_numbers(album: Album) -> List<Size> { album.unused().map(picture => picture.number) }

fn two_spreads() -> Album {
  album_of(5, [:single(landscape(4)), over(:single(landscape(3)), :single(landscape(1)))])
}

test "a new album has one blank spread, and nothing is used" {
  album = Album.new([landscape(1), landscape(2)])
  expect album.spreads.size == 1 and unused_numbers(album) == [1, 2]
}

test "pictures become unused again when their spread goes" {
  expect unused_numbers(two_spreads()) == [2, 5]
  expect unused_numbers(two_spreads().spliced(1, 2, [])) == [1, 2, 3, 5]
  expect two_spreads().spliced(0, 2, []).spreads.map(spread => spread.frames.size) == [0]
}

test "a picture can't be used twice, on one spread or on two" {
  once = Frozen.of(solved(:single(landscape(1))))
  twice = Frozen.of(solved(beside(:single(landscape(1)), :single(landscape(1)))))
  expect uses_each_once([once]) and not uses_each_once([once, once]) and not uses_each_once([twice])
}

test "a new setup resizes every spread" {
  smaller = two_spreads().with_setup(Setup { page_height: 2000, margin: 0, gap: 100 })
  expect smaller.spreads.flat_map(spread => spread.frames.map(frame => frame.rect.height))
    == [2000, 950, 950]
}

test "a setup that leaves a spread no room is refused" {
  expect two_spreads().with_setup(Setup { gap: 2700 }) fails DoesNotFit { index: 1 }
}
