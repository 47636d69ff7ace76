// Starting up: the arguments, the list, the folder and the terminal, and a first run.
import server/scenarios { read_file, run_command, start_command, write_file }
import ./fake_machine
import ./keys { down }
import ./samples { three_pictures }
import ./scenes { exported_frames, launch, press, quit, screen, with_list, with_wedding }

test "both arguments are needed, and --help names them" with scenarios {
  with_wedding(() => {
    for arguments in ["", "pictures.csv"] {
      refused = run_command(arguments)
      expect refused.exit_code == 2 and refused.stderr.contains("too few arguments")
    }

    help = run_command("--help")
    expect help.exit_code == 0 and help.stdout.contains("usage: spreads PICTURES FOLDER")
  })
}

test "a list that doesn't exist is reported, and the folder isn't made" with scenarios {
  with_wedding(() => {
    refused = run_command("missing.csv album")
    expect refused.exit_code == 1 and refused.stderr.contains("can't read the list of pictures")
    expect not scenarios.main_host().run_function(() => io.exists("album"))
  })
}

test "a mistake in the list is reported with its line" with fake_machine {
  run_as_written()
  Fs.files["pictures.csv"] = copy "name,width,height,time,faces\nvows,3,2,noon,".bytes
  expect main() == 1 and Log.lines.any(line => line.contains("line 2: the time should look like"))
}

test "a plain file can't be the album's folder" with scenarios {
  with_wedding(() => {
    write_file("album", "")
    refused = run_command("pictures.csv album")
    expect refused.exit_code == 1 and refused.stderr.contains("can't use the album's folder")
  })
}

test "the album's folder is made, along with those above it" with scenarios {
  with_wedding(() => {
    program = start_command("pictures.csv deep/er/a", has_terminal: true)
    program.type_text("r")
    expect quit(program) == 0
    expect (read_file("deep/er/a/album.json") else "").contains("dress.jpg")
  })
}

test "a second copy can't open the album until the first has quit" with scenarios {
  with_list(three_pictures, () => {
    first = launch()
    press(first, "r", "Unused: 2")
    second = launch()
    expect second.wait_for_exit(1s) == 1
    expect (second.terminal_output() + second.stderr()).contains("already open")

    first.type_text("bq")
    expect first.wait_for_exit(1s) == 0
    press(launch(), "", "Unused: 1")
  })
}

test "it says so if there's no terminal" with fake_machine {
  Terminal.attached = false
  expect main() == 1 and Log.lines.any(line => line.contains("can't use the terminal"))
}

const readme: [u8] = embed "../README.md"

test "the example in README.md runs as shown" with scenarios {
  with_wedding(() => {
    program = launch()
    press(program, "{down.repeat(8)}rrr", "Unused: 14")
    lines = screen(program).lines().map(line => "{line.trim_end()}\n")
    expect readme.contains("```\n{lines.join("")}```")

    program.type_text("s\re")
    expect quit(program) == 0 and exported_frames()[0].starts_with("kiss.jpg 15.0 ")
  })
}
