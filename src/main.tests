import ./fake_machine

with fake_machine

test "it says so if there's no terminal" {
  Terminal.attached = false
  expect main() == 1 and Log.lines.any(line => line.contains("can't use the terminal"))
}

test "a mistake in the list is reported with its line" {
  run_as_written()
  Fs.files["pictures.csv"] = copy "name,width,height,time,faces\nvows,3,2,noon,".bytes
  expect main() == 1 and Log.lines.any(line => line.contains("line 2: the time should look like"))
}
