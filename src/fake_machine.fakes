// A test that says `with fake_machine` can call the real main once, and set or read any part of
// these fakes. Time is simulated, so waiting takes no time.
import sockets { FakeSignals }
import system { FakeDisk, FakeEnv, FakeLog, FakeStdin, FakeStdout }
import unix { FakeTerminal }

fn disk_with_list() -> FakeDisk {
  var disk = FakeDisk.new()
  disk.files["pictures.csv"] = copy "name,width,height,time,faces\nvows,3,2,2026-06-20 14:03,".bytes
  disk
}

with Env = FakeEnv { vars: Map(), arguments: ["pictures.csv", "album"] },
  Fs, Disk, FileInfo, FileControl = disk_with_list(),
  Log = FakeLog.new(),
  Signals = FakeSignals.new(),
  Stdin = FakeStdin { input: [], stays_open: true },
  Stdout, Console = FakeStdout.new(),
  Terminal = FakeTerminal.new()
