// Every way of closing puts the terminal back, and leaves the album in a file.
import server/scenarios { HostProcess, read_file, remove_file, wait, write_file }
import ./fake_machine { saved_album }
import ./keys { clear, ctrl_c, down }
import ./main
import ./samples { placed_names }
import ./scenes {
  frames_after, launch, names_in_folder, placed_in, press, printed, printed_album, quit, rename,
  save_after, screen, tamper, with_wedding,
}

type Closing = quit | ctrl_c | end_of_input | hang_up | terminate | interrupt | quit_signal

fn close(program: HostProcess, closing: Closing) {
  match closing {
    :quit => program.type_text("q")
    :ctrl_c => program.type_text(ctrl_c)
    :end_of_input => program.close_input()
    :hang_up => program.signal(:hup)
    :terminate => program.signal(:term)
    :interrupt => program.signal(:int)
    :quit_signal => program.signal(:quit)
  }
}

// Ways of closing

test "q quits, and the terminal is put back" with fake_machine {
  // If the q were lost, the program would rightly keep running.
  run_as_written()
  Stdin.after(2s, "q")
  expect main.main() == 0 and Terminal.mode is :normal
  expect Stdout.out.contains("vows")
}

test "Ctrl-C isn't a success" with fake_machine {
  run_as_written()
  Stdin.after(1s, ctrl_c)
  expect main.main() == 130
}

test "the terminal is put back after SIGTERM" with fake_machine {
  run_as_written()  // If the signal were lost, the program would rightly keep running.
  Signals.after(1s, :term)
  _ = main.main()
  expect Terminal.mode is :normal and Signals.exit_signal == :term
}

test "Ctrl-C keeps the album, and drops a setup or a swap that wasn't accepted" with scenarios {
  (keys, shown, placed) = each(
    (copy "rp{clear}250", "250", "dress.jpg"),
    ("{down.repeat(8)}rrrs", "Swaps:", "vows.jpg kiss.jpg confetti.jpg"),
  )

  with_wedding(() => {
    program = launch()
    press(program, keys, shown)
    close(program, :ctrl_c)
    expect program.wait_for_exit(1s) == 130 and placed_in("album.json") == placed
    press(launch(), "", "300 × 300 mm pages")
  })
}

// The last save

test "the last key is saved, however the program is ended" with fake_machine {
  run_as_written()
  Stdin.after(1s, "r" + each("q", ctrl_c))
  _ = main.main()
  expect placed_names(saved_album()) == "vows"
}

test "the last key before SIGTERM or SIGHUP is saved" with fake_machine {
  run_as_written()
  Stdin.after(1s, "r")
  Signals.after(1010ms, each(:term, :hup))
  _ = main.main()
  expect placed_names(saved_album()) == "vows"
}

test "a save that succeeds at closing writes nothing else" with scenarios {
  with_wedding(() => {
    program = launch()
    program.type_text("r")
    expect quit(program) == 0 and names_in_folder() == ["album.json"]
  })
}

test "an album that's deleted after its last edit is saved again on quitting" with scenarios {
  with_wedding(() => {
    program = launch()
    contents = save_after(program, "rrr", "Unused: 14")
    remove_file("album/album.json")
    expect quit(program) == 0 and read_file("album/album.json") == contents

    reopened = launch()
    for label in ["#1 dress", "#2 rings", "#3 bride"] { press(reopened, "", label) }
  })
}

test "a signal doesn't cut short the save at closing" with scenarios {
  is_tampered = each(false, true)
  signal: Closing = each(:hang_up, :terminate, :interrupt, :quit_signal)
  with_wedding(() => {
    program = launch()
    _ = save_after(program, "r", "Unused: 16")
    if is_tampered { _ = tamper() }

    scenarios.set_disk_fault(:slow(500ms))
    program.type_text("r{ctrl_c}")
    wait(100ms)
    close(program, signal)
    expect program.wait_for_exit(4s) is not none
    expect placed_in(if is_tampered { "album-unsaved-1.json" } else { "album.json" })
      == "dress.jpg rings.jpg"
  })
}

// If the last save fails

test "an album that can't be saved is reported, and printed at the end" with fake_machine {
  run_as_written()
  Fs.free_bytes = 0
  Stdin.after(1s, "r")
  Stdin.after(2s, "q")
  expect main.main() == 1
  expect Stdout.out.contains("Not saved") and Stdout.out.contains(`"picture": "vows"`)
}

test "what's printed is the album as it is, even if no save of it was tried until the end"
    with fake_machine {
  run_as_written()
  Fs.free_bytes = 0
  Stdin.after(1s, "rq")
  expect main.main() == 1 and Stdout.out.contains(`"picture": "vows"`)
}

test "an album whose folder is deleted is printed on quitting" with scenarios {
  with_wedding(() => {
    program = launch()
    contents = save_after(program, "rrr", "Unused: 14")
    scenarios.main_host().run_function(() => {
      io.remove_tree("album") catch _ { panic("the folder can be deleted") }
    })

    expect quit(program) == 1 and printed_album(program) == contents
  })
}

test "an album whose file can't be read on quitting is printed" with scenarios {
  with_wedding(() => {
    program = launch()
    contents = save_after(program, "r", "Unused: 16")
    remove_file("album/album.json")
    write_file("album/album.json/inside", "")
    expect quit(program) == 1 and printed_album(program) == contents
  })
}

test "an older copy that's put back is left alone, and the open album is printed" with scenarios {
  with_wedding(() => {
    program = launch()
    older = save_after(program, "r", "Unused: 16")
    newer = save_after(program, "rr", "Unused: 14")
    write_file("album/album.json", older)
    expect quit(program) == 1 and read_file("album/album.json") == older
    expect printed_album(program) == newer
    expect (printed(program) + program.stderr()).contains("something else changed album.json")
  })
}

test "closing the window while it says Not saved keeps the album in another file" with scenarios {
  with_wedding(() => {
    program = launch()
    press(program, "r", "Unused: 16")
    tampered = tamper()
    press(program, "rrr", "Not saved")
    program.signal(:hup)
    expect program.wait_for_exit(1s) is not none
    expect names_in_folder() == ["album-unsaved-1.json", "album.json"]
    expect read_file("album/album.json") == tampered

    reopened = launch()
    press(reopened, "", "Unsaved work was kept in album-unsaved-1.json.")
    expect screen(reopened).contains("Unused: 16") and quit(reopened) == 0

    rename("album/album-unsaved-1.json", "album/album.json")
    restored = launch()
    press(restored, "", "Unused: 13")
    expect not screen(restored).contains("Unsaved")
    expect frames_after(restored, "")[3] == "bridesmaids.jpg 391.9 85.6 193.1 128.8"
    press(restored, "", "Exported 4 frames. 13 unused.")
  })
}

test "an album that's kept in another file outlasts a power failure" with fake_machine {
  run_as_written()
  io.make_folders("album")
  Fs.failing_changes = [2]
  Stdin.after(1s, "rq")
  expect main.main() == 1 and Log.lines.any(line => line.contains("kept in album-unsaved-1.json"))
  Disk.restart(each(0..10))
  io.rename("album/album-unsaved-1.json", "album/album.json")
  expect placed_names(saved_album()) == "vows"
}

test "an album that can't be kept in another file either is just printed" with fake_machine {
  run_as_written()
  Fs.free_bytes = 0
  Stdin.after(1s, "rq")
  expect main.main() == 1 and Stdout.out.contains(`"picture": "vows"`)
  expect Log.lines.size == 1
  expect Log.lines[0].starts_with("spreads: can't save the album, so it's printed above: ")
  expect io.list_names("album").is_empty()
}

type Obstacle = nothing | removed | changed | folder

type SmallNumber = Int where 1 <= it <= 11

test "however it's closed, the album is in a file, and earlier unsaved work is left alone" (
  obstacle: Obstacle,
  taken: List<SmallNumber>,
  edits_again: Bool,
  closing: Closing,
) with scenarios {
  with_wedding(() => {
    for number in taken { write_file("album/album-unsaved-{number}.json", "{number}") }
    program = launch()
    _ = save_after(program, "r", "Unused: 16")
    match obstacle {
      :nothing => {}
      :removed => remove_file("album/album.json")
      :changed => _ = tamper()
      :folder => {
        remove_file("album/album.json")
        write_file("album/album.json/inside", "")
      }
    }

    if edits_again { press(program, "r", "Unused: 15") }
    close(program, closing)
    expect program.wait_for_exit(1s) is not none

    var free = 1
    while taken.any(number => number == free) { free += 1 }
    name = if obstacle is :nothing | :removed { "album.json" } else { "album-unsaved-{free}.json" }
    expect placed_in(name) == if edits_again { "dress.jpg rings.jpg" } else { "dress.jpg" }

    earlier = taken.map(number => "album-unsaved-{number}.json")
    expect Set.of(names_in_folder()) == Set.of(earlier + ["album.json", name])
    for number in taken {
      expect read_file("album/album-unsaved-{number}.json") == "{number}"
    }
  })
}
