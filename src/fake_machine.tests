// Reads what main left on the machine that fake_machine.fakes sets up.
import io
import ./album { Album }
import ./album_file
import ./main
import ./pictures
import ./samples { terminal_text, wedding }

with fake_machine

// Runs the program on the sample list, and presses q a while after these keys.
pub fn run_sample(keys: Str) -> u8 {
  Fs.files["pictures.csv"] = copy wedding
  Stdin.after(1s, keys)
  Stdin.after(2s, "q")
  main.main()
}

// What was shown just before the program left the full screen.
pub fn last_screen() -> Text { terminal_text(Stdout.out.cut_bytes("\x1b[?1049l").0) }

pub fn saved_album() -> Album {
  album_file.open("album", pictures.parse(io.read_text("pictures.csv"))).0
}
