// Opening the saved album, and saving it while the program runs. closing.tests has the last save.
import server/scenarios { power_loss, read_file, remove_file, wait, write_file }
import ./fake_machine { last_screen, saved_album }
import ./keys { clear, ctrl_c, down }
import ./main
import ./samples { album_with, placed_names, three_pictures, wedding }
import ./scenes {
  frames_after, launch, press, printed, printed_album, save_after, screen, warns_after,
  warns_on_quitting, with_list, with_wedding,
}
import ./setup { Setup }

// A file that has this album saved in it, or else one whose last save failed.
pub fn with_saved(album: Album?) -> AlbumFile { AlbumFile { saved: album, own_contents: [] } }

// Opening

test "a saved album that can't be read is left alone" with fake_machine {
  run_as_written()
  contents = each("shopping list", `{"setup":{},"spreads":[[{"picture":"cake"}]]}`)
  io.make_folders("album")
  io.save("album/album.json", contents)
  expect main.main() == 1 and Log.lines.any(line => line.contains("can't open the saved album"))
  expect io.read_text("album/album.json") == contents
}

test "a saved album that can't be reached isn't taken for a new one" with fake_machine {
  run_as_written()
  io.make_folders("album/album.json")
  Stdin.after(1s, "q")
  expect main.main() == 1 and Log.lines.any(line => line.contains("can't open the saved album"))
}

test "an album that's only looked at isn't written again" with fake_machine {
  run_as_written()
  contents = `{"setup":{},"spreads":[[{"picture":"vows"}]]}`
  Fs.files["album/album.json"] = copy contents.bytes
  Stdin.after(1s, "q")
  expect main.main() == 0 and io.read_text("album/album.json") == contents
}

test "split spreads reopen as split, even a blank one" with scenarios {
  with_wedding(() => {
    program = launch()
    expect frames_after(program, "{down.repeat(11)}trn")
      == ["grandma-phone.jpg 15.0 52.5 260.0 195.0"]
    expect (read_file("album/frames.csv") else "").ends_with(",156,true,false\r\n")
    press(program, "", "Exported 1 frame, 1 below 300 dpi, 1 blank spread. 16 unused.")
    expect not warns_on_quitting(program)

    reopened = launch()
    press(reopened, "", "Spread 1 of 2, split")
    press(reopened, "", "Below 300 dpi: #12")
    press(reopened, "]", "Spread 2 of 2, split")
    expect not warns_after(reopened, "") and not warns_on_quitting(reopened)
  })
}

// This is what the program wrote after r r r e q, before there were split spreads.
fn files_from_before_splits() -> List<(Text, Text)> {
  album = """
    \{
      "setup": \{
        "page_width": 3000,
        "page_height": 3000,
        "margin": 150,
        "gap": 40,
        "fold": 100,
        "dpi": 300
      },
      "spreads": [
        [
          \{
            "picture": "dress.jpg"
          },
          \{
            "picture": "rings.jpg"
          },
          \{
            "picture": "bride-mirror.jpg"
          },
          "across",
          "across"
        ]
      ]
    }

    """
  frames = [
    "spread,picture,x_mm,y_mm,width_mm,height_mm,spread_width_mm,spread_height_mm,dpi,"
      + "low_resolution,face_in_fold",
    "1,dress.jpg,15.0,50.8,132.3,198.4,600.0,300.0,767,false,false",
    "1,rings.jpg,151.3,50.8,297.5,198.4,600.0,300.0,512,false,false",
    "1,bride-mirror.jpg,452.8,50.8,132.2,198.4,600.0,300.0,768,false,false",
  ]
  unused = """
    bridesmaids.jpg
    groom-tie.jpg
    bouquet.jpg
    church.jpg
    aisle.jpg
    vows.jpg
    kiss.jpg
    confetti.jpg
    grandma-phone.jpg
    family.jpg
    orchard.jpg
    cake.jpg
    first-dance.jpg
    sparklers.jpg

    """
  [
    ("album/album.json", album),
    ("album/frames.csv", frames.map(row => "{row}\r\n").join("")),
    ("album/unused.txt", unused),
  ]
}

test "an album from before split spreads opens whole, and is left as it was" with scenarios {
  with_wedding(() => {
    for (path, contents) in files_from_before_splits() { write_file(path, contents) }
    program = launch()
    press(program, "", "Spread 1 of 1, whole")
    press(program, "", "#1: 132.3 × 198.4 mm")
    for key in ["\t", "m"] {
      expect not warns_after(program, key) and screen(program).contains("Press t to split")
    }

    expect not warns_on_quitting(program)
    for (path, contents) in files_from_before_splits() { expect read_file(path) == contents }
  })
}

// A thorough run also damages both of these files.
test "the sample list opens with a saved album, whose fold a swap clears" with fake_machine {
  run_as_written()
  Fs.files["pictures.csv"] = copy wedding
  Fs.files["album/album.json"] = copy """
    \{"setup": \{"page_width":3000, "page_height":3000, "margin":150, "gap":40, "fold":100, "dpi":300},
     "spreads": [
       [\{"picture":"vows.jpg"}, \{"picture":"kiss.jpg"}, \{"picture":"confetti.jpg"}, "across", "across"],
       [\{"picture":"dress.jpg"}, \{"picture":"rings.jpg"}, "down"], []]}
    """.bytes
  Stdin.after(1s, "s\re")
  Stdin.after(2s, ctrl_c)
  expect main.main() == 130
    and last_screen().contains("Exported 5 frames, 1 blank spread. 12 unused.")
  expect placed_names(saved_album()) == "kiss.jpg vows.jpg confetti.jpg dress.jpg rings.jpg"
}

// Saving as the album changes

test "a change of any one part of the setup is saved" with fake_machine {
  run_as_written()
  (field, expected) = each(
    (0, Setup { page_width: 700 }),
    (1, Setup { page_height: 700 }),
    (2, Setup { margin: 700 }),
    (3, Setup { gap: 700 }),
    (4, Setup { fold: 700 }),
    (5, Setup { dpi: 70 }),
  )

  // The album is blank, or else its picture has been saved by the time that the setup changes.
  Stdin.after(1s, each("g", "r"))
  Stdin.after(2s, "p{"\t".repeat(field)}{clear}70\rq")
  expect main.main() == 0 and saved_album().setup == expected
}

test "a blank spread that's added is saved" with fake_machine {
  run_as_written()
  Stdin.after(1s, "nq")
  expect main.main() == 0 and saved_album().spreads.size == 2
}

test "a new album is written only if it was edited, even by an edit that's undone"
    with fake_machine {
  run_as_written()
  (keys, written) = each(("q", ""), ("gup\rq", ""), ("ruq", "album.json"))
  Stdin.after(1s, keys)
  expect main.main() == 0 and io.list_names("album").join(" ") == written
  expect Log.lines.is_empty() and not Stdout.out.contains(`"spreads"`)
}

test "edits outlast a power failure, without quitting" with scenarios {
  with_list(three_pictures, () => {
    press(launch(), "rbnr", "Spread 2 of 2")
    wait(300ms)
    power_loss()

    reopened = launch()
    press(reopened, "", "Unused: 0")
    press(reopened, "]", "#3 cake")
  })
}

test "an edit is saved while a dialog is open" with scenarios {
  with_list(three_pictures, () => {
    press(launch(), "rp{clear}250\rp", "250 × 300 mm pages")
    wait(300ms)
    power_loss()

    reopened = launch()
    press(reopened, "", "250 × 300 mm pages")
    press(reopened, "", "#1 vows")
  })
}

test "a crash at any moment leaves an album that opens" with scenarios {
  with_list(three_pictures, () => {
    first = launch()
    first.type_text("rq")
    expect first.wait_for_exit(1s) == 0

    simulate(() => {
      second = launch()
      second.type_text("bq")
      _ = second.wait_for_exit(1m)
    })

    contents = read_file("album/album.json") else panic("the album is gone")
    unused =
      saved.decode(contents, pictures.parse(three_pictures)).unused().map(picture => picture.name)
    expect unused == ["cake"] or unused == ["kiss", "cake"]
  })
}

// A save that fails

test "a save that fails is tried again, and then the warning goes" with fake_machine {
  run_as_written()
  io.make_folders("album")
  Fs.failing_changes = [1]
  Stdin.after(1s, "r")
  Stdin.after(2s, "q")
  expect main.main() == 0 and placed_names(saved_album()) == "vows"
  expect Stdout.out.contains("Not saved") and not last_screen().contains("Not saved")
}

test "an undo is saved, wherever the save of its edit failed" with fake_machine {
  run_as_written()
  io.make_folders("album")
  Fs.failing_changes = [each(1..=5)]  // Starting up makes one change, and a save makes five.
  Stdin.after(1s, "r")
  Stdin.after(1300ms, "uq")  // This is after the first try at saving, and before the second.
  expect main.main() == 0 and Stdout.out.contains("Not saved")
  expect placed_names(saved_album()) == ""
}

test "saving carries on when the album's drive comes back" with scenarios {
  with_list(three_pictures, () => {
    program = launch()
    press(program, "r", "Unused: 2")
    wait(300ms)

    // While a drive is away, its files are missing and nothing can be written.
    on_drive = read_file("album/album.json") else panic("it was saved")
    remove_file("album/album.json")
    scenarios.set_disk_fault(:full)
    press(program, "b", "Not saved")
    scenarios.set_disk_fault(:ok)
    write_file("album/album.json", on_drive)

    program.type_text("q")
    expect program.wait_for_exit(1s) == 0
    expect (read_file("album/album.json") else "").contains("kiss")
  })
}

// A file that isn't this run's own

test "an album that's put in the folder while it's open isn't saved over" with scenarios {
  with_list(three_pictures, () => {
    program = launch()
    press(program, "r", "Unused: 2")
    wait(300ms)
    write_file("album/album.json", album_with("cake"))
    program.type_text("bq")
    exit_code = program.wait_for_exit(1s)

    expect read_file("album/album.json") == album_with("cake")
    expect exit_code == 1 and printed(program).contains(`"picture": "kiss"`)
  })
}

test "the next edit isn't saved over a copy of the save before last" with scenarios {
  with_wedding(() => {
    program = launch()
    older = save_after(program, "r", "Unused: 16")
    _ = save_after(program, "r", "Unused: 15")
    write_file("album/album.json", older)
    expect save_after(program, "r", "Unused: 14") == older
    press(program, "", "Not saved")
  })
}

type Event =
  | add_spread
  | save_spread
  | pause
  | replace_file
  | restore_copy(u8)
  | remove_file
  | fill_disk
  | free_disk

test "whatever happens to the file, neither its album nor the open one is lost" (
  events: List<Event>,
  is_reopened: Bool,
  docks_last: Bool,
  is_interrupted: Bool,
) with scenarios {
  with_list(three_pictures, () => {
    if is_reopened {
      write_file("album/album.json", `{"setup":{},"spreads":[[]]}`)
    }

    program = launch()
    press(program, "", "Unused: 3")

    // `copies` has each album that the program has had in the file, the latest last.
    var spreads = 1, copies = List<Text>(), from_elsewhere: Text? = none
    for index, event in events.first_items(8) {
      found = read_file("album/album.json")
      if found is some(own) and found != from_elsewhere { copies.push_unique(own) }

      match event {
        :add_spread | :save_spread => {
          spreads += 1
          press(program, "n", "Spread {spreads} of")
          if event is :save_spread { wait(300ms) }
        }
        :pause => wait(300ms)
        :replace_file => {
          contents = album_with("cake") + " ".repeat(index)
          write_file("album/album.json", contents)
          from_elsewhere = contents
        }
        :restore_copy(choice) => if not copies.is_empty() {
          contents = copies[choice % copies.size]
          write_file("album/album.json", contents)
          from_elsewhere = if contents == copies.last() { none } else { contents }
        }
        :remove_file => {
          if found is not none { remove_file("album/album.json") }
          from_elsewhere = none
        }
        :fill_disk => scenarios.set_disk_fault(:full, optional: true)
        :free_disk => scenarios.set_disk_fault(:ok)
      }
    }

    scenarios.set_disk_fault(:ok)
    if docks_last { program.type_text("r") }
    program.type_text(if is_interrupted { ctrl_c } else { "q" })
    exit_code = program.wait_for_exit(1s)

    in_file = read_file("album/album.json")
    if from_elsewhere is not none {
      expect exit_code == 1 and in_file == from_elsewhere
    } else {
      expect exit_code == if is_interrupted { 130 } else { 0 }
      expect printed_album(program) is none
      if not is_reopened and spreads == 1 and not docks_last {
        expect in_file is none
        return
      }
    }

    kept = if from_elsewhere is none { in_file } else { printed_album(program) }
    album = saved.decode(kept else panic("the album is gone"), pictures.parse(three_pictures))
    expect album.spreads.size == spreads
    expect album.unused().size == if docks_last { 2 } else { 3 }
  })
}
