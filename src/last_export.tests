// An export that no longer matches the album is pointed out, on the screen and at closing.
import io
import server/scenarios { read_file, remove_file, write_file }
import ./exporting { export_unchecked, read_export }
import ./fake_machine { last_screen, saved_album }
import ./keys { Command, ctrl_c, down }
import ./main
import ./pictures
import ./samples { three_pictures, wedding }
import ./saved
import ./scenes { launch, warns_after, warns_on_quitting, with_list, with_wedding }

const out_of_date = "spreads: the export is out of date"

test "with no export, nothing is said of one" with scenarios {
  with_wedding(() => {
    program = launch()
    expect not warns_after(program, "r") and not warns_on_quitting(program)
    expect read_file("album/frames.csv") is none
  })
}

test "a swap after an export is pointed out until it's undone or exported" with scenarios {
  with_wedding(() => {
    program = launch()
    expect not warns_after(program, down.repeat(8) + "rrre")
    expect not warns_after(program, "s") and warns_after(program, "\r")
    expect not warns_after(program, "u") and warns_after(program, "U")
    expect warns_on_quitting(program)
    expect (read_file("album/frames.csv") else "").contains("kiss.jpg,206.4,")

    reopened = launch()
    expect warns_after(reopened, "") and warns_after(reopened, "p")
    expect warns_after(reopened, "\r") and not warns_after(reopened, "e")
    expect not warns_on_quitting(reopened)
  })
}

test "a last blank spread leaves the export as it was, but a new picture doesn't" with scenarios {
  with_wedding(() => {
    program = launch()
    expect not warns_after(program, "ren") and not warns_on_quitting(program)

    write_file("pictures.csv", concat([wedding, "late.jpg,6000,4000,2026-06-21 00:10,\n"]))
    reopened = launch()
    expect warns_after(reopened, "") and warns_on_quitting(reopened)
  })
}

test "an export that's incomplete or can't be read is out of date, and the album still opens"
    with fake_machine {
  run_as_written()
  io.make_folders("album")
  export_unchecked(saved_album())
  name = each("frames.csv", "unused.txt")
  match each(0..4) {
    0 => Fs.denied = ["album/{name}"]
    1 => Fs.files["album/{name}"] = [0xff]
    2 => io.remove("album/unused.txt")
    else => {
      io.remove("album/{name}")
      io.make_folders("album/{name}")
    }
  }

  Stdin.after(1s, "q")
  expect main.main() == 0 and last_screen().contains("The export is out of date. Press e.")
  expect Log.lines == [out_of_date]
}

test "a missing unused.txt counts even if it would be empty" with fake_machine {
  run_as_written()
  Stdin.after(1s, "req")
  expect main.main() == 0 and Log.lines.is_empty()
  io.remove("album/unused.txt")
  expect read_export("album", saved_album()).is_out_of_date
}

test "an edit just before the end makes the export out of date, however the program is ended"
    with fake_machine {
  run_as_written()
  Stdin.after(1s, "e")
  Stdin.after(2s, "r" + each("q", ctrl_c, ""))
  Signals.after(2010ms, each(:term, :hup))
  _ = main.main()
  expect Log.lines == [out_of_date] and io.read_text("album/unused.txt") == "vows\n"
}

test "a failed save doesn't hide an export that's out of date" with fake_machine {
  run_as_written()
  io.make_folders("album")
  export_unchecked(saved_album())
  Fs.free_bytes = 0
  Stdin.after(1s, "rq")
  expect main.main() == 1 and Log.lines.has(out_of_date)
}

type Step = Command
  where it is :dock_right | :remove | :change | :split_or_join | :add_spread | :delete_spread
    | :turn_back | :undo | :redo | :set_dpi | :set_fold | :export

// Works this out from the folder alone.
fn is_export_out_of_date() -> Bool {
  frames = read_file("album/frames.csv") else return false
  contents = read_file("album/album.json") else `{"setup":{},"spreads":[]}`
  album = saved.decode(contents, pictures.parse(three_pictures))
  frames != printer.frames_csv(album) or read_file("album/unused.txt") != printer.unused_list(album)
}

type Meddling = nothing | change_frames | change_unused | remove_frames | remove_unused

test "whatever is done, an export is called out of date just when it differs from the album" (
  is_exported: Bool,
  steps: List<Step>,
  meddling: Meddling,
) with scenarios {
  with_list(three_pictures, () => {
    program = launch()
    expect not warns_after(program, if is_exported { "re" } else { "" })
    for step in steps.first_items(8) {
      before = read_file("album/frames.csv")
      warns = warns_after(program, step.keys)
      expect warns == is_export_out_of_date()
      expect if step is :export { not warns } else { read_file("album/frames.csv") == before }
    }

    match meddling {
      :nothing => {}
      :change_frames => write_file("album/frames.csv", "spread\n")
      :change_unused => write_file("album/unused.txt", "kiss\n")
      :remove_frames => remove_file("album/frames.csv")
      :remove_unused => remove_file("album/unused.txt")
    }

    expect warns_on_quitting(program) == is_export_out_of_date()
    expect warns_after(launch(), "") == is_export_out_of_date()
  })
}
